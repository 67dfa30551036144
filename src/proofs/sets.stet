part of sets

// No reassignment of such a set has any gap.
spec fn PaySet.is_inert(self) -> Bool {
  every gap in @possible_gaps() { gap == 0 }
}

proof fn actual_labels_are_listed(these: [Person], people: [Person]) {
  spec scores = these.map(person => ranks.score_of(person.pay, people))
  spec firsts = ranks.members(these, :first)
  claim labelings.gaps(scores, firsts.size).has(ranks.net_pairs(firsts, people))

  if these.size > 0 {
    others = these[..these.size - 1]
    actual_labels_are_listed(others, people)
    labelings.split_on_last(scores, firsts.size)
  }
}

// The labels that people really have are one of the reassignments.
pub proof fn actual_gap_is_possible(method: Method, all_sets: [PaySet]) {
  claim possible_gaps(all_sets, method).has(all_sets.sum(set => set.weighted_gap(method)))

  if all_sets.last() is some(last) {
    others = all_sets[..all_sets.size - 1]
    actual_gap_is_possible(method, others)
    actual_labels_are_listed(last.people, last.people)
    outcomes.sums_has_each_pair(
      possible_gaps(others, method),
      last.possible_weighted_gaps(method),
      others.sum(set => set.weighted_gap(method)),
      last.weighted_gap(method),
    )
  }
}

proof fn one_more_set(method: Method, others: [PaySet], last: PaySet) {
  claim possible_gaps(others + [last], method)
    == outcomes.sums(possible_gaps(others, method), last.possible_weighted_gaps(method))
}

proof fn one_group_is_inert(set: PaySet, group: Group) {
  require every person in set.people { person.group == group }

  claim set.is_inert()

  firsts = ranks.members(set.people, :first)
  prove firsts == if group == :first { set.people } else { [] }
  labelings.one_way_to_label_all_alike(set.scores(), firsts.size)
  actual_labels_are_listed(set.people, set.people)
  ranks.pairs_are_opposite(set.people, set.people)
}

proof fn equal_pay_is_inert(set: PaySet, someone: Person) {
  require every person in set.people {
    not person.pay.is_below(someone.pay) and not someone.pay.is_below(person.pay)
  }

  claim set.is_inert()

  prove every person in set.people { ranks.score_of(person.pay, set.people) == 0 }

  labelings.zero_scores_have_no_gap(set.scores(), ranks.members(set.people, :first).size)
}

// Whether the reassignments of `all_sets` are those of `kept` and of `dropped`, in every
// combination.
spec fn is_split_into(
  method: Method,
  all_sets: [PaySet],
  kept: [PaySet],
  dropped: [PaySet],
) -> Bool {
  is_permutation(
    possible_gaps(all_sets, method),
    outcomes.sums(possible_gaps(kept, method), possible_gaps(dropped, method)),
  )
}

proof fn any_test_splits(method: Method, all_sets: [PaySet], keeps: fn(PaySet) -> Bool) {
  claim is_split_into(
    method,
    all_sets,
    all_sets.filter(keeps),
    all_sets.filter(set => not keeps(set)),
  )

  if all_sets.last() is some(last) {
    others = all_sets[..all_sets.size - 1]
    (kept, dropped) = (others.filter(keeps), others.filter(set => not keeps(set)))
    (a, b, c) = (
      possible_gaps(kept, method),
      possible_gaps(dropped, method),
      last.possible_weighted_gaps(method),
    )
    any_test_splits(method, others, keeps)
    one_more_set(method, others, last)
    outcomes.sums_ignore_order(possible_gaps(others, method), c, outcomes.sums(a, b), c)
    if keeps(last) {
      outcomes.last_two_swap(a, b, c)
    } else {
      one_more_set(method, dropped, last)
      outcomes.sums_associate(a, b, c)
    }
  }
}

proof fn inert_sets_have_no_gap(method: Method, inert: [PaySet]) {
  require every set in inert { set.is_inert() }

  claim every gap in possible_gaps(inert, method) { gap == 0 }

  if inert.last() is some(last) {
    others = inert[..inert.size - 1]
    inert_sets_have_no_gap(method, others)
    outcomes.zeros_only_repeat(
      possible_gaps(others, method),
      last.possible_weighted_gaps(method),
      0,
    )
  }
}

// Leaving out the sets that offer no comparison changes neither the gap nor any probability.
pub proof fn only_comparisons_matter(method: Method, all_sets: [PaySet], gap: Int) {
  spec compared = all_sets.filter(set => set.offers_comparison())
  claim compared.sum(set => set.weighted_gap(method))
    == all_sets.sum(set => set.weighted_gap(method))
  claim outcomes.as_large(possible_gaps(compared, method), gap)
      * possible_gaps(all_sets, method).size
    == outcomes.as_large(possible_gaps(all_sets, method), gap)
      * possible_gaps(compared, method).size

  rest = all_sets.filter(set => not set.offers_comparison())
  prove every set in rest { set.is_inert() } by { no_comparison_is_inert(set) }
  any_test_splits(method, all_sets, set => set.offers_comparison())
  inert_sets_have_no_gap(method, rest)
  actual_gap_is_possible(method, rest)

  // Their actual gap is one of their possible ones, and those are all zero.
  prove rest.sum(set => set.weighted_gap(method)) == 0
  filter_sum(all_sets, set => set.offers_comparison(), set => set.weighted_gap(method))
  outcomes.zeros_only_repeat(possible_gaps(compared, method), possible_gaps(rest, method), gap)
  prove outcomes.as_large(possible_gaps(all_sets, method), gap)
    == outcomes.as_large(possible_gaps(compared, method), gap) * possible_gaps(rest, method).size
  prove possible_gaps(all_sets, method).size
    == possible_gaps(compared, method).size * possible_gaps(rest, method).size
}

proof fn no_comparison_is_inert(set: PaySet) {
  require not set.offers_comparison()

  claim set.is_inert()

  someone = set.people[0]
  if every person in set.people { person.group == someone.group } {
    one_group_is_inert(set, someone.group)
  } else {
    equal_pay_is_inert(set, someone)
  }
}
