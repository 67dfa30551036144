import random

type Score = Int where -4 <= it <= 4
type SmallSet = List<(Score, Bool)> where it.size <= 4
type SmallSets = List<SmallSet> where it.size <= 5

// Adds one set at a time to a tally of big numbers, with no primes and no shared shapes.
fn plain_probability(shapes: [Shape], observed_gap: Int) -> Fraction {
  var counts = Map.of_pairs([(0, Nat.from_u64(1))])
  for shape in shapes {
    var next = Map<Int, Nat>()
    for added, ways in tally.reassignments(shape.scores, shape.first_headcount) {
      for gap, count in counts {
        edit sum = next.get_or_insert(gap + added, Nat.zero())
        sum = sum.add(count.mul(ways))
      }
    }

    counts = next
  }

  var as_large = Nat.zero(), total = Nat.zero()
  for gap, count in counts {
    total = total.add(count)
    if gap * gap >= observed_gap * observed_gap { as_large = as_large.add(count) }
  }

  Fraction { numerator: as_large, denominator: total }
}

fn counts_text(found: Fraction) -> Text { "{found.numerator} of {found.denominator}" }

test "pairs of colleagues make a sign test" {
  pairs = List.filled(10, Shape { scores: [-1, 1], first_headcount: 1 })
  expect counts_text(probability(pairs, each(-10, 10))) == "2 of 1024"
  expect counts_text(probability(pairs, 6)) == "112 of 1024"
  expect counts_text(probability(pairs, 0)) == "1024 of 1024"
}

test "ties can make the two directions unequal" {
  expect counts_text(probability([Shape { scores: [-1, -1, 2], first_headcount: 1 }], 2))
    == "1 of 3"
}

test "a probability too small for a float is still exact" {
  pairs = List.filled(1200, Shape { scores: [-1, 1], first_headcount: 1 })

  // In each direction, all the pairs agree or just one doesn't.
  expect probability(pairs, 1198)
    == Fraction { numerator: Nat.from_u64(2 * (1 + 1200)), denominator: Nat.from_u64(2).pow(1200) }
}

test "matches the plain count" (drawn: SmallSets, observed_gap: Score) {
  shapes = drawn.map(set => Shape {
    scores: set.map(person => Int(person.0)),
    first_headcount: set.count(person => person.1),
  })

  expect probability(shapes, observed_gap) == plain_probability(shapes, observed_gap)
}

test "matches the plain count when that takes several primes" {
  var rng = random.new(each(1, 2, 3))
  var shapes = List<Shape>()
  for _ in 0..80 {
    size = 2 + rng.below(4)
    var scores = List<Int>()
    for _ in 0..size { scores.push(rng.below(5) - 2) }
    shapes.push(Shape { scores, first_headcount: 1 + rng.below(size - 1) })
  }

  expected = plain_probability(shapes, 17)
  expect expected.denominator.bit_length() > 2 * modular.prime_bits
  expect probability(shapes, 17) == expected
}
