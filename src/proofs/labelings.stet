part of labelings

pub proof fn each_is_listed_once(labeling: [Group]) {
  claim all(labeling.size).count(listed => listed == labeling) == 1

  if labeling.size > 0 {
    each_is_listed_once(labeling[..labeling.size - 1])
    count_extended(all(labeling.size - 1), :first, labeling)
    count_extended(all(labeling.size - 1), :second, labeling)
  }
}

proof fn count_extended(listed: [List<Group>], group: Group, labeling: [Group]) {
  require labeling.size > 0
  claim listed.map(others => others + [group]).count(each => each == labeling)
    == if labeling.last() == group {
      listed.count(others => others == labeling[..labeling.size - 1])
    } else {
      0
    }
}

pub proof fn nobody_has_no_gap(labels: Int) {
  claim gaps([], labels) == if labels == 0 { [0] } else { [] }
}

// The last person either has the first label or doesn't.
pub proof fn split_on_last(scores: [Int], labels: Int) {
  require scores.size > 0

  spec others = scores[..scores.size - 1]
  claim gaps(scores, labels)
    == gaps(others, labels) + gaps(others, labels - 1).map(gap => gap + scores[scores.size - 1])

  extend_each(scores, all(others.size), :second, labels)
  extend_each(scores, all(others.size), :first, labels)
  unfold gaps(scores, labels)
  unfold gaps(others, labels)
  unfold gaps(others, labels - 1)
}

proof fn extend_one(scores: [Int], labeling: [Group], group: Group) {
  require scores.size == labeling.size + 1
  claim gap_under(scores, labeling + [group])
    == gap_under(scores[..scores.size - 1], labeling)
      + if group == :first { scores[scores.size - 1] } else { 0 }
}

proof fn extend_each(scores: [Int], listed: [List<Group>], last: Group, labels: Int) {
  require scores.size > 0, every labeling in listed { labeling.size == scores.size - 1 }

  spec used = if last == :first { 1 } else { 0 }
  spec shift = if last == :first { scores[scores.size - 1] } else { 0 }
  claim listed
      .map(others => others + [last])
      .filter(labeling => labeling.count(group => group == :first) == labels)
      .map(labeling => gap_under(scores, labeling))
    == listed
      .filter(labeling => labeling.count(group => group == :first) == labels - used)
      .map(labeling => gap_under(scores[..scores.size - 1], labeling))
      .map(gap => gap + shift)

  if listed.last() is some(labeling) {
    extend_each(scores, listed[..listed.size - 1], last, labels)
    extend_one(scores, labeling, last)
  }
}

proof fn count_after_shift(a: [Int], shift: Int, x: Int) {
  claim a.map(gap => gap + shift).count_of(x) == a.count_of(x - shift)
}

pub proof fn count_by_last(scores: [Int], labels: Int, gap: Int) {
  require scores.size > 0

  spec others = scores[..scores.size - 1]
  claim gaps(scores, labels).count_of(gap)
    == gaps(others, labels).count_of(gap)
      + gaps(others, labels - 1).count_of(gap - scores[scores.size - 1])

  split_on_last(scores, labels)
  count_after_shift(gaps(others, labels - 1), scores[scores.size - 1], gap)
}
