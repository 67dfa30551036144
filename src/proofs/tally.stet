part of tally

proof fn ways_are_labelings(scores: [Int], labels: Int, gap: Int) {
  claim ways(scores, labels, gap) == labelings.gaps(scores, labels).count_of(gap)

  if scores.last() is some(last) {
    labelings.count_by_last(scores, labels, gap)
    ways_are_labelings(scores[..scores.size - 1], labels, gap)
    ways_are_labelings(scores[..scores.size - 1], labels - 1, gap - last)
  } else {
    labelings.nobody_has_no_gap(labels)
  }
}

proof fn counts_every_labeling(tally: Tally, scores: [Int], labels: Int) {
  require reach(scores) <= Int.max_value(), is_tally_of(tally, scores, labels)

  spec gaps = labelings.gaps(scores, labels)
  claim counts(tally, gaps)

  prove every gap in gaps { tally.has(gap) } by { ways_are_labelings(scores, labels, gap) }
}

proof fn last_has_label_or_not(
  scores: [Int],
  labels: Int,
  without: Tally,
  one_fewer: Tally,
  sum: Tally,
) {
  require scores.size > 0, reach(scores) <= Int.max_value()
  require is_tally_of(without, scores[..scores.size - 1], labels)
  require is_tally_of(one_fewer, scores[..scores.size - 1], labels - 1)
  require every gap: Int {
    count_at(sum, gap)
      == count_at(without, gap) + count_at(one_fewer, gap - scores[scores.size - 1])
  }

  claim is_tally_of(sum, scores, labels)
}

pub proof fn total_is_the_number_of_gaps(tally: Tally, gaps: [Int]) {
  require counts(tally, gaps)

  claim total_of(tally) == gaps.size

  entries = tally.entry_list()

  sum_by_rows_or_columns(
    entries,
    gaps,
    (entry, gap) => if entry.key == gap { 1 } else { 0 },
    entry => entry.value.value(),
    _ => 1,
  )
}
