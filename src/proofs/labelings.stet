part of labelings

pub proof fn each_is_listed_once(labeling: [Group]) {
  claim all(labeling.size).count(listed => listed == labeling) == 1

  if labeling.size > 0 {
    each_is_listed_once(labeling[..labeling.size - 1])
    count_extended(all(labeling.size - 1), :first, labeling)
    count_extended(all(labeling.size - 1), :second, labeling)
  }
}

proof fn count_extended(listed: [List<Group>], group: Group, labeling: [Group]) {
  require labeling.size > 0
  claim listed.map(others => others + [group]).count(each => each == labeling)
    == if labeling.last() == group {
      listed.count(others => others == labeling[..labeling.size - 1])
    } else {
      0
    }
}

pub proof fn nobody_has_no_gap(first_headcount: Int) {
  claim gaps([], first_headcount) == if first_headcount == 0 { [0] } else { [] }
}

// The last person either has the first label or doesn't.
pub proof fn split_on_last(scores: [Int], first_headcount: Int) {
  require scores.size > 0

  spec others = scores[..scores.size - 1]
  claim gaps(scores, first_headcount)
    == gaps(others, first_headcount)
      + gaps(others, first_headcount - 1).map(gap => gap + scores[scores.size - 1])

  extend_each(scores, all(others.size), :second, first_headcount)
  extend_each(scores, all(others.size), :first, first_headcount)
  unfold gaps(scores, first_headcount)
  unfold gaps(others, first_headcount)
}

proof fn extend_one(scores: [Int], labeling: [Group], group: Group) {
  require scores.size == labeling.size + 1
  claim gap_under(scores, labeling + [group])
    == gap_under(scores[..scores.size - 1], labeling)
      + if group == :first { scores[scores.size - 1] } else { 0 }
}

proof fn extend_each(scores: [Int], listed: [List<Group>], last: Group, first_headcount: Int) {
  require scores.size > 0, every labeling in listed { labeling.size == scores.size - 1 }

  spec used = if last == :first { 1 } else { 0 }
  spec shift = if last == :first { scores[scores.size - 1] } else { 0 }
  claim listed
      .map(others => others + [last])
      .filter(labeling => labeling.count(group => group == :first) == first_headcount)
      .map(labeling => gap_under(scores, labeling))
    == listed
      .filter(labeling => labeling.count(group => group == :first) == first_headcount - used)
      .map(labeling => gap_under(scores[..scores.size - 1], labeling))
      .map(gap => gap + shift)

  if listed.last() is some(labeling) {
    extend_each(scores, listed[..listed.size - 1], last, first_headcount)
    extend_one(scores, labeling, last)
  }
}

pub proof fn count_by_last(scores: [Int], first_headcount: Int, gap: Int) {
  require scores.size > 0

  spec others = scores[..scores.size - 1]
  claim gaps(scores, first_headcount).count_of(gap)
    == gaps(others, first_headcount).count_of(gap)
      + gaps(others, first_headcount - 1).count_of(gap - scores[scores.size - 1])

  split_on_last(scores, first_headcount)
}

proof fn count_by_anyone(scores: [Int], at: Int, first_headcount: Int, gap: Int) {
  require 0 <= at < scores.size

  spec rest = scores.without(at)
  claim gaps(scores, first_headcount).count_of(gap)
    == gaps(rest, first_headcount).count_of(gap)
      + gaps(rest, first_headcount - 1).count_of(gap - scores[at])

  (others, last) = (scores[..scores.size - 1], scores[scores.size - 1])
  count_by_last(scores, first_headcount, gap)
  if at < others.size {
    count_by_anyone(others, at, first_headcount, gap)
    count_by_anyone(others, at, first_headcount - 1, gap - last)
    count_by_last(rest, first_headcount, gap)
    count_by_last(rest, first_headcount - 1, gap - scores[at])
  }
}

proof fn count_ignores_order(a: [Int], b: [Int], first_headcount: Int, gap: Int) {
  require is_permutation(a, b)

  claim gaps(a, first_headcount).count_of(gap) == gaps(b, first_headcount).count_of(gap)

  if a.last() is some(last) {
    if b.find_where(score => score == last) is some(at) {
      others = a[..a.size - 1]
      count_by_last(a, first_headcount, gap)
      count_by_anyone(b, at, first_headcount, gap)
      count_ignores_order(others, b.without(at), first_headcount, gap)
      count_ignores_order(others, b.without(at), first_headcount - 1, gap - last)
    }
  }
}

pub proof fn order_of_people_is_ignored(a: [Int], b: [Int], first_headcount: Int) {
  require is_permutation(a, b)

  claim is_permutation(gaps(a, first_headcount), gaps(b, first_headcount))

  prove every gap in gaps(a, first_headcount) + gaps(b, first_headcount) {
    gaps(a, first_headcount).count_of(gap) == gaps(b, first_headcount).count_of(gap)
  } by {
    count_ignores_order(a, b, first_headcount, gap)
  }
}

pub proof fn one_way_to_label_all_alike(scores: [Int], first_headcount: Int) {
  claim if first_headcount < 0 or first_headcount > scores.size {
    gaps(scores, first_headcount).size == 0
  }

  claim if first_headcount == 0 or first_headcount == scores.size {
    gaps(scores, first_headcount).size == 1
  }

  if scores.size > 0 {
    split_on_last(scores, first_headcount)
    one_way_to_label_all_alike(scores[..scores.size - 1], first_headcount)
    one_way_to_label_all_alike(scores[..scores.size - 1], first_headcount - 1)
  }
}

pub proof fn zero_scores_have_no_gap(scores: [Int], first_headcount: Int) {
  require every score in scores { score == 0 }

  claim every gap in gaps(scores, first_headcount) { gap == 0 }

  if scores.size > 0 {
    zero_scores_have_no_gap(scores[..scores.size - 1], first_headcount)
    zero_scores_have_no_gap(scores[..scores.size - 1], first_headcount - 1)
  }
}

pub proof fn gaps_scale_with_scores(scores: [Int], first_headcount: Int, weight: Int) {
  claim gaps(scaled(scores, weight), first_headcount)
    == scaled(gaps(scores, first_headcount), weight)

  if scores.last() is some(last) {
    others = scores[..scores.size - 1]
    split_on_last(scores, first_headcount)
    split_on_last(scaled(scores, weight), first_headcount)
    gaps_scale_with_scores(others, first_headcount, weight)
    gaps_scale_with_scores(others, first_headcount - 1, weight)
  }
}
