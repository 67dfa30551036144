// Counts reassignments across all the sets at once.
//
// A set's tally is written as a polynomial, whose exponents are gaps and whose coefficients are
// counts. Each set's labels move independently and the gaps add up, so the tally for all the sets
// is the product of their polynomials.
//
// Most gaps can't arise, and two kinds of spacing save the work of multiplying their zeros.
// - The step is in half ranks, and all the sets share it, so that their exponents can be added.
//   Exponent k stands for the gap that's k steps above the set's lowest.
// - A stride is in exponents, and each polynomial has its own. It's the spacing that's left in one
//   set's gaps once they're divided by the step.
// With weights, say, a pair's gaps are 80 apart and a trio's are 60 apart. Together they have a
// step of 20, and strides of 4 and 3.
part proofs/combined

import big { Nat }
import parallel
import ./fraction { Fraction }
import ./labelings
import ./modular { Field, Residue }
import ./outcomes { Outcomes, all_sums, repeated, sums }
import ./polynomials { Polynomial, Power }
import ./tally { Tally }

// All that counting needs to know of a set: everyone's score, and how many have the first label.
pub data Shape { scores: List<Int>, first_headcount: Size } where first_headcount <= scores.size

pub spec fn Shape.gaps(self) -> [Int] { labelings.gaps(@scores, @first_headcount) }

// The tally of one shape, and how many sets have that shape.
type Factor { shape: ProofOnly<Shape>, tally: Tally, copies: Size }
  claim tally.counts(@tally, @shape.gaps())

// The overall gap under each way to reassign the labels of all the sets.
pub spec fn overall_gaps(shapes: [Shape]) -> [Int] { all_sums(shapes.map(shape => shape.gaps())) }

// Returns the number of reassignments whose gap is at least as far from zero as `observed_gap`,
// over the number of all reassignments.
pub fn probability(shapes: [Shape], observed_gap: Int) -> Fraction {
  spec wanted = outcomes.as_large(overall_gaps(shapes), observed_gap)
  claim result.numerator.value() == wanted
  claim result.denominator.value() == overall_gaps(shapes).size

  factors = tally_shapes(shapes)
  total = count_all(factors)

  // There's one more prime than the count can need. So a wrong residue would almost surely rebuild
  // to far more than the total, rather than to a count that looks right.
  fields = modular.fields(total.bit_length() + modular.prime_bits)
  residues = parallel.map(fields, field => count_as_large(field, factors, observed_gap))
  proof {
    prove outcomes.as_large(gaps_of_factors(factors), observed_gap) == wanted
    modular.primes_have_room(fields, total.bit_length())
    prove modular.pin_down(fields, residues, modular.Number { value: wanted })
  }

  as_large = modular.rebuild(fields, residues)
  if as_large.compare(total) > 0 { panic("the count's residues disagree") }
  Fraction { numerator: as_large, denominator: total }
}

// Small sets have few shapes between them, so each shape is tallied just once.
fn tally_shapes(shapes: [Shape]) -> List<Factor> {
  claim is_permutation(gaps_of_factors(result), overall_gaps(shapes))

  var copies = Map<Shape, Int>()
  for done, shape in shapes {
    invariant every entry in copies.entry_list() { 0 <= entry.value <= done }
    invariant is_permutation(gaps_of_entries(copies.entry_list()), overall_gaps(shapes[..done]))

    sorted = Shape { scores: shape.scores.sorted(), first_headcount: shape.first_headcount }
    spec before = copies
    copies.increment(sorted)
    proof {
      labelings.order_of_people_is_ignored(sorted.scores, shape.scores, shape.first_headcount)
      one_more_copy(before, sorted, copies)
      outcomes.sums_ignore_order(
        gaps_of_entries(before.entry_list()),
        sorted.gaps(),
        overall_gaps(shapes[..done]),
        shape.gaps(),
      )
      prove overall_gaps(shapes[..done + 1]) == sums(overall_gaps(shapes[..done]), shape.gaps())
    }
  }

  entries = copies.entry_list()
  factors = parallel.map(entries, entry => Factor.new(entry.key, entry.value))
  prove every at, factor in factors {
    factor.shape == entries[at].key and factor.copies == entries[at].value
  }

  prove factors.map(factor => repeated(factor.shape.gaps(), factor.copies))
    == entries.map(entry => repeated(entry.key.gaps(), entry.value))
  factors
}

fn Factor.new(shape: Shape, copies: Size) -> Factor {
  claim result.shape == shape, result.copies == copies

  Factor {
    shape: proof_only(shape),
    tally: tally.reassignments(shape.scores, shape.first_headcount),
    copies,
  }
}

fn count_all(factors: [Factor]) -> Nat {
  claim result.value() == gaps_of_factors(factors).size

  var total = Nat.from_u64(1)
  for done, factor in factors {
    invariant total.value() == gaps_of_factors(factors[..done]).size

    total = total.mul(tally.total(factor.tally).pow(factor.copies))
    proof {
      tally.total_is_the_number_of_gaps(factor.tally, factor.shape.gaps())
      outcomes.size_of_repeated(factor.shape.gaps(), factor.copies)
      prove gaps_of_factors(factors[..done + 1])
        == sums(gaps_of_factors(factors[..done]), repeated(factor.shape.gaps(), factor.copies))
    }
  }

  total
}

fn Factor.lowest_gap(self) -> Int {
  claim result == @lowest(), @tally.has(result), every gap, _ in @tally { result <= gap }

  @tally.keys().min() else panic("labels can be given out somehow")
}

// Returns the largest step that leads from each factor's lowest gap to all its others. That's 2 if
// there are no ties or weights, which halves the size of the polynomials.
fn common_step(factors: [Factor]) -> Int {
  claim result > 0, every factor in factors { factor.moves_by(result) }

  var step = 0
  for done, factor in factors {
    invariant every divisor: Int {
      if divides(divisor, step) {
        every earlier in factors[..done] { earlier.moves_by(divisor) }
      }
    }

    lowest = factor.lowest_gap()
    spec before = step
    for gap, _ in factor.tally {
      invariant step >= 0,
        every divisor: Int {
          if divides(divisor, step) { divides(divisor, before) }
        }

      invariant every divisor: Int {
        if divides(divisor, step) {
          every seen, _ in factor.tally { _rest.has(seen) or divides(divisor, seen - lowest) }
        }
      }

      step = common_divisor(step, gap - lowest)
    }
  }

  if step == 0 { 1 } else { step }  // Any step will do if no factor has two gaps.
}

fn common_divisor(a: Int, b: Int) -> Int {
  claim result >= 0
  claim every divisor: Int {
    if divides(divisor, result) { divides(divisor, a) and divides(divisor, b) }
  } by {
    divides_in_turn(divisor, result, a)
  }

  a.gcd(b)
}

// Coefficient k counts the gap that's k steps above the lowest.
fn Factor.power(self, field: Field, step: Int) -> Power {
  proved require step > 0, @moves_by(step)
  claim result.base.counts_terms(field), result.base.keeps_stride(), @is_written_as(result, step)

  lowest = @lowest_gap()

  // The stride is the greatest common divisor of the exponents so far. It starts at 0, since every
  // number divides that, and only stays 0 if the tally has a single gap.
  var base = List<Residue>(), stride = 0
  proof modular.zero_is_zero(field)
  for gap, count in @tally {
    invariant every seen, _ in @tally {
      _rest.has(seen) or steps_up(seen, lowest, step) < base.size
    }

    invariant every k in 0..base.size {
      seen = gap_at(k, lowest, step)
      field.stands_for(base[k], if _rest.has(seen) { 0 } else { tally.count_at(@tally, seen) })
    }

    invariant every divisor: Int {
      if divides(divisor, stride) {
        every seen, _ in @tally {
          _rest.has(seen) or divides(divisor, steps_up(seen, lowest, step))
        }
      }
    }

    at = (gap - lowest) / step
    prove at == steps_up(gap, lowest, step)
    base.grow_to(at + 1, 0)
    base[at] = field.of_nat(count)
    stride = common_divisor(stride, at)
  }

  proof {
    prove every gap in @shape.gaps() { gap >= lowest and divides(step, gap - lowest) }
    prove stride <= 1 or divides(stride, stride)
    prove stride <= 1 or every gap in @shape.gaps() { divides(stride, steps_up(gap, lowest, step)) }
    prove every k in 0..base.size {
      tally.count_at(@tally, gap_at(k, lowest, step))
        == @shape.gaps().map(gap => steps_up(gap, lowest, step)).count_of(k)
    } by {
      count_by_steps(@shape.gaps(), lowest, step, k)
      count_of_positive(@shape.gaps(), gap_at(k, lowest, step))
    }
  }

  terms: ProofOnly<Outcomes> =
    proof_only(Outcomes { list: @shape.gaps().map(gap => steps_up(gap, lowest, step)) })
  Power { base: Polynomial { coefficients: base, terms, stride }, exponent: @copies }
}

fn count_as_large(field: Field, factors: [Factor], observed_gap: Int) -> Residue {
  proved require field.has_roots()
  claim field.stands_for(result, outcomes.as_large(gaps_of_factors(factors), observed_gap))

  step = common_step(factors)
  lowest = factors.sum(factor => factor.lowest_gap() * factor.copies)
  powers = factors.map(factor => factor.power(field, step))
  product = polynomials.expand(field, powers)
  spec terms = product.terms.list
  proof {
    prove lowest == factors.sum(factor => factor.lowest() * factor.copies)
    product_has_the_gaps(factors, powers, step)
    all_terms_are_counted(
      terms,
      polynomials.terms_of_product(powers),
      product.coefficients.size,
      lowest,
      step,
      observed_gap,
    )
  }

  var sum: Residue = 0
  for at, count in product.coefficients {
    spec so_far = as_large_below(terms, at, lowest, step, observed_gap)

    invariant field.stands_for(sum, so_far)

    proof one_more_degree(terms, at, lowest, step, observed_gap)
    proof modular.adds(field, sum, count, so_far, terms.count_of(at))
    if (lowest + at * step).abs() >= observed_gap.abs() { sum = field.add(sum, count) }
  }

  sum
}
