// Counts reassignments across all the sets at once.
//
// A set's tally is written as a polynomial, whose exponents are gaps and whose coefficients are
// counts. Each set's labels move independently and the gaps add up, so the tally for all the sets
// is the product of their polynomials.
import big { Nat }
import parallel
import ./fraction { Fraction }
import ./labelings
import ./modular { Field, Residue }
import ./polynomials { Power }
import ./tally { Tally }

// All that counting needs to know of a set: everyone's score, and how many have the first label.
pub data Shape { scores: List<Int>, labels: Size } where labels <= scores.size

pub spec fn Shape.gaps(self) -> [Int] { labelings.gaps(@scores, @labels) }

// The tally of one shape, and how many sets have that shape.
data Factor { tally: Tally, copies: Size }

// Returns the number of reassignments whose gap is at least as far from zero as `observed_gap`,
// over the number of all reassignments.
pub fn probability(shapes: [Shape], observed_gap: Int) -> Fraction {
  factors = tally_shapes(shapes)
  var total = Nat.from_u64(1)
  for factor in factors {
    total = total.mul(tally.total(factor.tally).pow(factor.copies))
  }

  // There's one more prime than the count can need. So a wrong residue would almost surely rebuild
  // to far more than the total, rather than to a count that looks right.
  fields = modular.fields(total.bit_length() + modular.prime_bits)
  residues = parallel.map(fields, field => count_as_large(field, factors, observed_gap))
  as_large = modular.rebuild(fields, residues)
  if as_large.compare(total) > 0 { panic("the count's residues disagree") }
  Fraction { numerator: as_large, denominator: total }
}

// Small sets have few shapes between them, so each shape is tallied just once.
fn tally_shapes(shapes: [Shape]) -> List<Factor> {
  var copies = Map<Shape, Int>()
  for shape in shapes {
    copies.increment(Shape { scores: shape.scores.sorted(), labels: shape.labels })
  }

  parallel.map(copies.entry_list(), entry => Factor {
    tally: tally.reassignments(entry.key.scores, entry.key.labels),
    copies: entry.value,
  })
}

fn Factor.lowest_gap(self) -> Int {
  @tally.keys().min() else panic("labels can be given out somehow")
}

// Returns the largest step that leads from each factor's lowest gap to all its others. That's 2 if
// there are no ties, which halves the size of the polynomials.
fn common_step(factors: [Factor]) -> Int {
  var step = 0
  for factor in factors {
    lowest = factor.lowest_gap()
    for gap, _ in factor.tally { step = step.gcd(gap - lowest) }
  }

  if step == 0 { 1 } else { step }  // Any step will do if no factor has two gaps.
}

// Coefficient k counts the gap that's k steps above the lowest.
fn Factor.power(self, field: Field, step: Int) -> Power {
  lowest = @lowest_gap()
  var base = List<Residue>()
  for gap, count in @tally {
    at = (gap - lowest) / step
    base.grow_to(at + 1, 0)
    base[at] = field.of_nat(count)
  }

  Power { base, exponent: @copies }
}

fn count_as_large(field: Field, factors: [Factor], observed_gap: Int) -> Residue {
  step = common_step(factors)
  lowest = factors.sum(factor => factor.lowest_gap() * factor.copies)
  var sum: Residue = 0
  for at, count in polynomials.expand(field, factors.map(factor => factor.power(field, step))) {
    if (lowest + at * step).abs() >= observed_gap.abs() { sum = field.add(sum, count) }
  }

  sum
}
