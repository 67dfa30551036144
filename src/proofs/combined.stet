part of combined

spec fn gaps_of_factors(factors: [Factor]) -> [Int] {
  all_sums(factors.map(factor => repeated(factor.shape.gaps(), factor.copies)))
}

spec fn gaps_of_entries(entries: [MapEntry<Shape, Int>]) -> [Int] {
  all_sums(entries.map(entry => repeated(entry.key.gaps(), entry.value)))
}

proof fn one_more_copy(before: Map<Shape, Int>, shape: Shape, after: Map<Shape, Int>) {
  spec entries = before.entry_list()

  require 0 <= (before.get(shape) else 0) < Int.max_value()
  require after.entry_list() == map_with_entry(entries, shape, (before.get(shape) else 0) + 1)

  claim is_permutation(
    gaps_of_entries(after.entry_list()),
    sums(gaps_of_entries(entries), shape.gaps()),
  )

  at = map_index(entries, shape)
  choices = entries.map(entry => repeated(entry.key.gaps(), entry.value))
  changed = after.entry_list().map(entry => repeated(entry.key.gaps(), entry.value))
  if at < 0 {
    outcomes.zero_adds_nothing(shape.gaps())
    prove changed == choices + [shape.gaps()]
  } else {
    prove changed == choices.with_item_at(at, sums(choices[at], shape.gaps()))
    outcomes.added_to_one_choice(choices, at, shape.gaps())
  }
}

// ## Gaps as exponents

spec fn divides(divisor: Int, number: Int) -> Bool {
  opaque

  divisor > 0 and number % divisor == 0
}

spec fn steps_up(gap: Int, lowest: Int, step: Int) -> Int {
  opaque

  claim if gap >= lowest { result >= 0 }
  claim if divides(step, gap - lowest) { gap == lowest + result * step }

  if step > 0 { (gap - lowest) / step } else { 0 }
}

spec fn gap_at(steps: Int, lowest: Int, step: Int) -> Int {
  claim if step > 0 { steps_up(result, lowest, step) == steps }

  lowest + steps * step
}

spec fn Factor.lowest(self) -> Int { @tally.keys().min() else 0 }

// Each of the factor's gaps is a whole number of steps above its lowest.
spec fn Factor.moves_by(self, step: Int) -> Bool {
  every gap, _ in @tally { divides(step, gap - @lowest()) }
}

spec fn Factor.is_written_as(self, power: Power, step: Int) -> Bool {
  power.exponent == @copies and @shape.gaps() == as_gaps(power.base.terms.list, @lowest(), step)
}

spec fn as_gaps(terms: [Int], lowest: Int, step: Int) -> [Int] {
  terms.map(term => lowest + term * step)
}

proof fn divides_in_turn(a: Int, b: Int, c: Int) {
  claim if divides(a, b) and divides(b, c) { divides(a, c) }
}

proof fn count_by_steps(gaps: [Int], lowest: Int, step: Int, steps: Int) {
  require step > 0, every gap in gaps { divides(step, gap - lowest) }

  claim gaps.map(gap => steps_up(gap, lowest, step)).count_of(steps)
    == gaps.count_of(gap_at(steps, lowest, step))

  if gaps.size > 0 { count_by_steps(gaps[..gaps.size - 1], lowest, step, steps) }
}

proof fn gaps_of_sums(a: [Int], b: [Int], a_lowest: Int, b_lowest: Int, step: Int) {
  claim as_gaps(sums(a, b), a_lowest + b_lowest, step)
    == sums(as_gaps(a, a_lowest, step), as_gaps(b, b_lowest, step))

  if b.last() is some(last) {
    gaps_of_sums(a, b[..b.size - 1], a_lowest, b_lowest, step)
    shift = b_lowest + last * step
    prove as_gaps(a.map(term => term + last), a_lowest + b_lowest, step)
      == as_gaps(a, a_lowest, step).map(gap => gap + shift)
  }
}

proof fn gaps_of_repeated(terms: [Int], times: Int, lowest: Int, step: Int) {
  require times >= 0

  claim as_gaps(repeated(terms, times), lowest * times, step)
    == repeated(as_gaps(terms, lowest, step), times)

  if times > 0 {
    gaps_of_repeated(terms, times - 1, lowest, step)
    gaps_of_sums(repeated(terms, times - 1), terms, lowest * (times - 1), lowest, step)
  }
}

proof fn product_has_the_gaps(factors: [Factor], powers: [Power], step: Int) {
  require factors.size == powers.size
  require every at, factor in factors { factor.is_written_as(powers[at], step) }

  spec lowest = factors.sum(factor => factor.lowest() * factor.copies)
  claim gaps_of_factors(factors) == as_gaps(polynomials.terms_of_product(powers), lowest, step)

  if factors.last() is some(last) {
    at = factors.size - 1
    (earlier, terms) = (polynomials.terms_of_product(powers[..at]), powers[at].base.terms.list)
    product_has_the_gaps(factors[..at], powers[..at], step)
    prove polynomials.terms_of_product(powers) == sums(earlier, repeated(terms, last.copies))
    prove gaps_of_factors(factors)
      == sums(gaps_of_factors(factors[..at]), repeated(last.shape.gaps(), last.copies))
    gaps_of_repeated(terms, last.copies, last.lowest(), step)
    added = last.lowest() * last.copies
    gaps_of_sums(earlier, repeated(terms, last.copies), lowest - added, added, step)
  }
}

// ## Adding up the coefficients

spec fn as_large_below(terms: [Int], end: Int, lowest: Int, step: Int, observed: Int) -> Int {
  terms.count(term => term < end and outcomes.is_as_large(lowest + term * step, observed))
}

proof fn one_more_degree(terms: [Int], degree: Int, lowest: Int, step: Int, observed: Int) {
  spec is_counted = outcomes.is_as_large(lowest + degree * step, observed)
  claim as_large_below(terms, degree + 1, lowest, step, observed)
    == as_large_below(terms, degree, lowest, step, observed)
      + if is_counted { terms.count_of(degree) } else { 0 }

  if terms.size > 0 {
    one_more_degree(terms[..terms.size - 1], degree, lowest, step, observed)
  }
}

proof fn all_terms_are_counted(
  terms: [Int],
  reordered: [Int],
  end: Int,
  lowest: Int,
  step: Int,
  observed: Int,
) {
  require is_permutation(terms, reordered), every term in terms { 0 <= term < end }

  claim as_large_below(terms, 0, lowest, step, observed) == 0
  claim as_large_below(terms, end, lowest, step, observed)
    == outcomes.as_large(as_gaps(reordered, lowest, step), observed)

  prove as_large_below(terms, end, lowest, step, observed)
    == outcomes.as_large(as_gaps(terms, lowest, step), observed)
}
