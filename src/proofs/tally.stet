part of tally

proof fn ways_are_labelings(scores: [Int], first_headcount: Int, gap: Int) {
  claim ways(scores, first_headcount, gap) == labelings.gaps(scores, first_headcount).count_of(gap)

  if scores.last() is some(last) {
    labelings.count_by_last(scores, first_headcount, gap)
    ways_are_labelings(scores[..scores.size - 1], first_headcount, gap)
    ways_are_labelings(scores[..scores.size - 1], first_headcount - 1, gap - last)
  } else {
    labelings.nobody_has_no_gap(first_headcount)
  }
}

proof fn counts_every_labeling(tally: Tally, scores: [Int], first_headcount: Int) {
  require reach(scores) <= Int.max_value(), is_tally_of(tally, scores, first_headcount)

  spec gaps = labelings.gaps(scores, first_headcount)
  claim counts(tally, gaps)

  prove every gap in gaps { tally.has(gap) } by { ways_are_labelings(scores, first_headcount, gap) }
}

proof fn last_has_label_or_not(
  scores: [Int],
  first_headcount: Int,
  without: Tally,
  one_fewer: Tally,
  sum: Tally,
) {
  require scores.size > 0, reach(scores) <= Int.max_value()
  require is_tally_of(without, scores[..scores.size - 1], first_headcount)
  require is_tally_of(one_fewer, scores[..scores.size - 1], first_headcount - 1)
  require every gap: Int {
    count_at(sum, gap)
      == count_at(without, gap) + count_at(one_fewer, gap - scores[scores.size - 1])
  }

  claim is_tally_of(sum, scores, first_headcount)
}

pub proof fn total_is_the_number_of_gaps(tally: Tally, gaps: [Int]) {
  require counts(tally, gaps)

  claim total_of(tally) == gaps.size

  entries = tally.entry_list()

  sum_by_rows_or_columns(
    entries,
    gaps,
    (entry, gap) => if entry.key == gap { 1 } else { 0 },
    entry => entry.value.value(),
    _ => 1,
  )
}
