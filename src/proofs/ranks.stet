part of ranks

// ## Sorting and searching

spec fn can_follow(by_pay: [Person], next: Person) -> Bool {
  by_pay.size == 0 or not next.pay.is_below(by_pay[by_pay.size - 1].pay)
}

proof fn stays_sorted(by_pay: [Person], next: Person) {
  require is_sorted_by_pay(by_pay), can_follow(by_pay, next)

  claim is_sorted_by_pay(by_pay + [next])

  prove every at in 0..by_pay.size { not next.pay.is_below(by_pay[at].pay) }
}

proof fn takes_either(merged: [Person], left: [Person], right: [Person], i: Size, j: Size) {
  require i <= left.size, j <= right.size, is_permutation(merged, left[..i] + right[..j])

  claim if i < left.size {
    is_permutation(merged + [left[i]], left[..i + 1] + right[..j])
  }

  claim if j < right.size {
    is_permutation(merged + [right[j]], left[..i] + right[..j + 1])
  }
}

// In a sorted list, the people on either side of a position say how many are paid less, or more.
proof fn count_paid_less(pay: Fraction, by_pay: [Person], end: Int) {
  require is_sorted_by_pay(by_pay), 0 <= end <= by_pay.size
  require end == 0 or by_pay[end - 1].pay.is_below(pay)
  require end == by_pay.size or not by_pay[end].pay.is_below(pay)

  claim by_pay.count(other => other.pay.is_below(pay)) == end

  prove every at in 0..by_pay.size { by_pay[at].pay.is_below(pay) == (at < end) }

  count_of_run(by_pay, other => other.pay.is_below(pay), 0, end)
}

proof fn count_paid_more(pay: Fraction, by_pay: [Person], start: Int) {
  require is_sorted_by_pay(by_pay), 0 <= start <= by_pay.size
  require start == 0 or not pay.is_below(by_pay[start - 1].pay)
  require start == by_pay.size or pay.is_below(by_pay[start].pay)

  claim by_pay.count(other => pay.is_below(other.pay)) == by_pay.size - start

  prove every at in 0..by_pay.size { pay.is_below(by_pay[at].pay) == (at >= start) }

  count_of_run(by_pay, other => pay.is_below(other.pay), start, by_pay.size)
}

proof fn count_of_run(people: [Person], passes: fn(Person) -> Bool, start: Int, end: Int) {
  require 0 <= start <= end <= people.size
  require every at, person in people { passes(person) == (start <= at < end) }

  claim people.count(passes) == end - start

  last = people.size - 1
  if last >= 0 {
    count_of_run(people[..last], passes, min(start, last), min(end, last))
  }
}

// ## Pairs of colleagues

pub proof fn gap_counts_pairs(people: [Person]) {
  spec firsts = members(people, :first)
  spec seconds = members(people, :second)
  claim net_pairs(firsts, people) == net_pairs(firsts, seconds)
  claim net_pairs(firsts, people) == -net_pairs(seconds, firsts)

  pairs_split_by_group(firsts, people)
  pairs_are_opposite(firsts, firsts)
}

proof fn pairs_split_by_group(these: [Person], people: [Person]) {
  claim net_pairs(these, people)
    == net_pairs(these, members(people, :first)) + net_pairs(these, members(people, :second))
}

pub proof fn pairs_are_opposite(these: [Person], those: [Person]) {
  claim net_pairs(these, those) == -net_pairs(those, these)

  sum_by_rows_or_columns(
    these,
    those,
    (a, b) => outcome(a.pay, b.pay),
    a => score_of(a.pay, those),
    b => -score_of(b.pay, these),
  )
}

pub proof fn equal_pay_has_no_gap(pay: Fraction, these: [Person], those: [Person]) {
  require every person in these {
    not person.pay.is_below(pay) and not pay.is_below(person.pay)
  }

  require every person in those {
    not person.pay.is_below(pay) and not pay.is_below(person.pay)
  }

  claim net_pairs(these, those) == 0

  prove every person in these { score_of(person.pay, those) == 0 }
}
