part of combined

spec fn gaps_of_factors(factors: [Factor]) -> [Int] {
  all_sums(factors.map(factor => repeated(factor.shape.gaps(), factor.copies)))
}

spec fn gaps_of_entries(entries: [MapEntry<Shape, Int>]) -> [Int] {
  all_sums(entries.map(entry => repeated(entry.key.gaps(), entry.value)))
}

proof fn one_more_copy(before: Map<Shape, Int>, shape: Shape, after: Map<Shape, Int>) {
  spec entries = before.entry_list()

  require 0 <= (before.get(shape) else 0) < Int.max_value()
  require after.entry_list() == map_with_entry(entries, shape, (before.get(shape) else 0) + 1)

  claim is_permutation(
    gaps_of_entries(after.entry_list()),
    sums(gaps_of_entries(entries), shape.gaps()),
  )

  at = map_index(entries, shape)
  choices = entries.map(entry => repeated(entry.key.gaps(), entry.value))
  changed = after.entry_list().map(entry => repeated(entry.key.gaps(), entry.value))
  if at < 0 {
    outcomes.zero_adds_nothing(shape.gaps())
    prove changed == choices + [shape.gaps()]
  } else {
    prove changed == choices.with_item_at(at, sums(choices[at], shape.gaps()))
    outcomes.added_to_one_choice(choices, at, shape.gaps())
  }
}

// ## Gaps as exponents

spec fn divides(divisor: Int, number: Int) -> Bool {
  opaque

  divisor > 0 and number % divisor == 0
}

spec fn steps_up(gap: Int, lowest: Int, step: Int) -> Int {
  opaque

  claim if gap >= lowest { result >= 0 }
  claim if divides(step, gap - lowest) { gap == lowest + result * step }

  if step > 0 { (gap - lowest) / step } else { 0 }
}

spec fn gap_at(steps: Int, lowest: Int, step: Int) -> Int {
  claim if step > 0 { steps_up(result, lowest, step) == steps }

  lowest + steps * step
}

spec fn Factor.lowest(self) -> Int { @tally.keys().min() else 0 }

// Each of the factor's gaps is a whole number of steps above its lowest.
spec fn Factor.moves_by(self, step: Int) -> Bool {
  every gap, _ in @tally { divides(step, gap - @lowest()) }
}

spec fn Factor.is_written_as(self, power: Power, step: Int) -> Bool {
  power.exponent == @copies and @shape.gaps() == as_gaps(power.base.terms.list, @lowest(), step)
}

spec fn as_gaps(terms: [Int], lowest: Int, step: Int) -> [Int] {
  terms.map(term => lowest + term * step)
}

proof fn divides_in_turn(a: Int, b: Int, c: Int) {
  claim if divides(a, b) and divides(b, c) { divides(a, c) }

  if divides(a, b) and divides(b, c) { big.congruent_by_multiple(c, 0, (c / b) * (b / a), a) }
}

proof fn count_by_steps(gaps: [Int], lowest: Int, step: Int, steps: Int) {
  require step > 0, every gap in gaps { divides(step, gap - lowest) }

  claim gaps.map(gap => steps_up(gap, lowest, step)).count_of(steps)
    == gaps.count_of(gap_at(steps, lowest, step))

  if gaps.size > 0 { count_by_steps(gaps[..gaps.size - 1], lowest, step, steps) }
}
