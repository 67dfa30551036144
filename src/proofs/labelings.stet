part of labelings

pub proof fn each_is_listed_once(labeling: [Group]) {
  claim all(labeling.size).count(listed => listed == labeling) == 1

  if labeling.size > 0 {
    each_is_listed_once(labeling[..labeling.size - 1])
    count_extended(all(labeling.size - 1), :first, labeling)
    count_extended(all(labeling.size - 1), :second, labeling)
  }
}

proof fn count_extended(listed: [List<Group>], group: Group, labeling: [Group]) {
  require labeling.size > 0
  claim listed.map(others => others + [group]).count(each => each == labeling)
    == if labeling.last() == group {
      listed.count(others => others == labeling[..labeling.size - 1])
    } else {
      0
    }
}

pub proof fn nobody_has_no_gap(labels: Int) {
  claim gaps([], labels) == if labels == 0 { [0] } else { [] }
}

// The last person either has the first label or doesn't.
pub proof fn split_on_last(scores: [Int], labels: Int) {
  require scores.size > 0

  spec others = scores[..scores.size - 1]
  claim gaps(scores, labels)
    == gaps(others, labels) + gaps(others, labels - 1).map(gap => gap + scores[scores.size - 1])

  extend_each(scores, all(others.size), :second, labels)
  extend_each(scores, all(others.size), :first, labels)
  unfold gaps(scores, labels)
  unfold gaps(others, labels)
}

proof fn extend_one(scores: [Int], labeling: [Group], group: Group) {
  require scores.size == labeling.size + 1
  claim gap_under(scores, labeling + [group])
    == gap_under(scores[..scores.size - 1], labeling)
      + if group == :first { scores[scores.size - 1] } else { 0 }
}

proof fn extend_each(scores: [Int], listed: [List<Group>], last: Group, labels: Int) {
  require scores.size > 0, every labeling in listed { labeling.size == scores.size - 1 }

  spec used = if last == :first { 1 } else { 0 }
  spec shift = if last == :first { scores[scores.size - 1] } else { 0 }
  claim listed
      .map(others => others + [last])
      .filter(labeling => labeling.count(group => group == :first) == labels)
      .map(labeling => gap_under(scores, labeling))
    == listed
      .filter(labeling => labeling.count(group => group == :first) == labels - used)
      .map(labeling => gap_under(scores[..scores.size - 1], labeling))
      .map(gap => gap + shift)

  if listed.last() is some(labeling) {
    extend_each(scores, listed[..listed.size - 1], last, labels)
    extend_one(scores, labeling, last)
  }
}

pub proof fn count_by_last(scores: [Int], labels: Int, gap: Int) {
  require scores.size > 0

  spec others = scores[..scores.size - 1]
  claim gaps(scores, labels).count_of(gap)
    == gaps(others, labels).count_of(gap)
      + gaps(others, labels - 1).count_of(gap - scores[scores.size - 1])

  split_on_last(scores, labels)
}

proof fn count_by_anyone(scores: [Int], at: Int, labels: Int, gap: Int) {
  require 0 <= at < scores.size

  spec rest = scores.without(at)
  claim gaps(scores, labels).count_of(gap)
    == gaps(rest, labels).count_of(gap) + gaps(rest, labels - 1).count_of(gap - scores[at])

  (others, last) = (scores[..scores.size - 1], scores[scores.size - 1])
  count_by_last(scores, labels, gap)
  if at < others.size {
    count_by_anyone(others, at, labels, gap)
    count_by_anyone(others, at, labels - 1, gap - last)
    count_by_last(rest, labels, gap)
    count_by_last(rest, labels - 1, gap - scores[at])
  }
}

proof fn count_ignores_order(a: [Int], b: [Int], labels: Int, gap: Int) {
  require is_permutation(a, b)

  claim gaps(a, labels).count_of(gap) == gaps(b, labels).count_of(gap)

  if a.last() is some(last) {
    if b.find_where(score => score == last) is some(at) {
      others = a[..a.size - 1]
      count_by_last(a, labels, gap)
      count_by_anyone(b, at, labels, gap)
      count_ignores_order(others, b.without(at), labels, gap)
      count_ignores_order(others, b.without(at), labels - 1, gap - last)
    }
  }
}

pub proof fn order_of_people_is_ignored(a: [Int], b: [Int], labels: Int) {
  require is_permutation(a, b)

  claim is_permutation(gaps(a, labels), gaps(b, labels))

  prove every gap in gaps(a, labels) + gaps(b, labels) {
    gaps(a, labels).count_of(gap) == gaps(b, labels).count_of(gap)
  } by {
    count_ignores_order(a, b, labels, gap)
  }
}

pub proof fn one_way_to_label_all_alike(scores: [Int], labels: Int) {
  claim if labels < 0 or labels > scores.size { gaps(scores, labels).size == 0 }
  claim if labels == 0 or labels == scores.size { gaps(scores, labels).size == 1 }

  if scores.size > 0 {
    split_on_last(scores, labels)
    one_way_to_label_all_alike(scores[..scores.size - 1], labels)
    one_way_to_label_all_alike(scores[..scores.size - 1], labels - 1)
  }
}

pub proof fn zero_scores_have_no_gap(scores: [Int], labels: Int) {
  require every score in scores { score == 0 }

  claim every gap in gaps(scores, labels) { gap == 0 }

  if scores.size > 0 {
    zero_scores_have_no_gap(scores[..scores.size - 1], labels)
    zero_scores_have_no_gap(scores[..scores.size - 1], labels - 1)
  }
}

pub proof fn gaps_scale_with_scores(scores: [Int], labels: Int, weight: Int) {
  claim gaps(scaled(scores, weight), labels) == scaled(gaps(scores, labels), weight)

  if scores.last() is some(last) {
    others = scores[..scores.size - 1]
    split_on_last(scores, labels)
    split_on_last(scaled(scores, weight), labels)
    gaps_scale_with_scores(others, labels, weight)
    gaps_scale_with_scores(others, labels - 1, weight)
  }
}
