part of combined

spec fn gaps_of_factors(factors: [Factor]) -> [Int] {
  all_sums(factors.map(factor => repeated(factor.shape.gaps(), factor.copies)))
}

spec fn gaps_of_entries(entries: [MapEntry<Shape, Int>]) -> [Int] {
  all_sums(entries.map(entry => repeated(entry.key.gaps(), entry.value)))
}

proof fn one_more_copy(before: Map<Shape, Int>, shape: Shape, after: Map<Shape, Int>) {
  spec entries = before.entry_list()

  require 0 <= (before.get(shape) else 0) < Int.max_value()
  require after.entry_list() == map_with_entry(entries, shape, (before.get(shape) else 0) + 1)

  claim is_permutation(
    gaps_of_entries(after.entry_list()),
    sums(gaps_of_entries(entries), shape.gaps()),
  )

  at = map_index(entries, shape)
  choices = entries.map(entry => repeated(entry.key.gaps(), entry.value))
  changed = after.entry_list().map(entry => repeated(entry.key.gaps(), entry.value))
  if at < 0 {
    outcomes.zero_adds_nothing(shape.gaps())
    prove changed == choices + [shape.gaps()]
  } else {
    prove changed == choices.with_item_at(at, sums(choices[at], shape.gaps()))
    outcomes.added_to_one_choice(choices, at, shape.gaps())
  }
}
