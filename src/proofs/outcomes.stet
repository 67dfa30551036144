part of outcomes

proof fn count_in_sums(a: [Int], b: [Int], x: Int) {
  claim sums(a, b).count_of(x) == b.sum(y => a.count_of(x - y))

  if b.last() is some(last) { count_in_sums(a, b[..b.size - 1], x) }
}

pub proof fn zero_adds_nothing(a: [Int]) {
  claim sums(a, [0]) == a
  claim sums([0], a) == a
}

proof fn count_commutes(a: [Int], b: [Int], total: Int) {
  claim sums(a, b).count_of(total) == sums(b, a).count_of(total)

  count_in_sums(a, b, total)

  sum_by_rows_or_columns(
    a,
    b,
    (x, y) => if x + y == total { 1 } else { 0 },
    x => b.count_of(total - x),
    y => a.count_of(total - y),
  )
}

proof fn count_ignores_order(a: [Int], other: [Int], b: [Int], x: Int) {
  require is_permutation(a, other)
  claim sums(a, b).count_of(x) == sums(other, b).count_of(x)
}

pub proof fn sums_ignore_order(a: [Int], b: [Int], c: [Int], d: [Int]) {
  require is_permutation(a, c), is_permutation(b, d)
  claim is_permutation(sums(a, b), sums(c, d))

  prove every x in sums(a, b) + sums(c, d) { sums(a, b).count_of(x) == sums(c, d).count_of(x) } by {
    count_ignores_order(a, c, b, x)
    count_commutes(c, b, x)
    count_ignores_order(b, d, c, x)
  }
}

proof fn sums_of_joined(a: [Int], b: [Int], c: [Int]) {
  claim sums(a, b + c) == sums(a, b) + sums(a, c)

  if c.size > 0 { sums_of_joined(a, b, c[..c.size - 1]) }
}

proof fn sums_of_shifted(a: [Int], b: [Int], shift: Int) {
  claim sums(a, b.map(x => x + shift)) == sums(a, b).map(x => x + shift)

  if b.size > 0 { sums_of_shifted(a, b[..b.size - 1], shift) }
}

pub proof fn sums_associate(a: [Int], b: [Int], c: [Int]) {
  claim sums(sums(a, b), c) == sums(a, sums(b, c))

  if c.last() is some(last) {
    sums_associate(a, b, c[..c.size - 1])
    sums_of_joined(a, sums(b, c[..c.size - 1]), b.map(x => x + last))
    sums_of_shifted(a, b, last)
  }
}

pub proof fn last_two_swap(a: [Int], b: [Int], c: [Int]) {
  claim is_permutation(sums(sums(a, b), c), sums(sums(a, c), b))

  sums_associate(a, b, c)
  sums_associate(a, c, b)
  sums_ignore_order(a, sums(b, c), a, sums(c, b))
}

pub proof fn added_to_one_choice(choices: [List<Int>], at: Int, added: [Int]) {
  require 0 <= at < choices.size

  claim is_permutation(
    all_sums(choices.with_item_at(at, sums(choices[at], added))),
    sums(all_sums(choices), added),
  )

  (others, last) = (choices[..choices.size - 1], choices[choices.size - 1])
  changed = choices.with_item_at(at, sums(choices[at], added))
  if at == others.size {
    sums_associate(all_sums(others), last, added)
  } else {
    added_to_one_choice(others, at, added)
    sums_ignore_order(all_sums(changed[..others.size]), last, sums(all_sums(others), added), last)
    last_two_swap(all_sums(others), added, last)
  }
}

pub proof fn size_of_repeated(choice: [Int], times: Int) {
  claim repeated(choice, times).size == big.power(choice.size, times)
}

pub proof fn bounds_add_up(a: [Int], b: [Int], a_end: Int, b_end: Int) {
  require every x in a { 0 <= x < a_end }, every x in b { 0 <= x < b_end }

  claim every x in sums(a, b) { 0 <= x < a_end + b_end - 1 }

  if b.size > 0 { bounds_add_up(a, b[..b.size - 1], a_end, b_end) }
}

pub proof fn all_sums_of_joined(a: [List<Int>], b: [List<Int>]) {
  claim all_sums(a + b) == sums(all_sums(a), all_sums(b))

  if b.last() is some(last) {
    all_sums_of_joined(a, b[..b.size - 1])
    sums_associate(all_sums(a), all_sums(b[..b.size - 1]), last)
  }
}

// This is (a b)(c d) = (a c)(b d), for lists `ab` and `cd` that may be in any order.
pub proof fn sums_regroup(ab: [Int], cd: [Int], a: [Int], b: [Int], c: [Int], d: [Int]) {
  require is_permutation(ab, sums(a, b)), is_permutation(cd, sums(c, d))

  claim is_permutation(sums(ab, cd), sums(sums(a, c), sums(b, d)))

  sums_ignore_order(ab, cd, sums(a, b), sums(c, d))
  sums_associate(sums(a, b), c, d)
  last_two_swap(a, b, c)
  sums_ignore_order(sums(sums(a, b), c), d, sums(sums(a, c), b), d)
  sums_associate(sums(a, c), b, d)
}

pub proof fn repeats_add_up(choice: [Int], times: Int, more: Int) {
  require times >= 0, more >= 0

  claim repeated(choice, times + more) == sums(repeated(choice, times), repeated(choice, more))

  if more > 0 {
    repeats_add_up(choice, times, more - 1)
    sums_associate(repeated(choice, times), repeated(choice, more - 1), choice)
  }
}

pub proof fn sums_has_each_pair(a: [Int], b: [Int], x: Int, y: Int) {
  require a.has(x), b.has(y)

  claim sums(a, b).has(x + y)

  if b[b.size - 1] != y { sums_has_each_pair(a, b[..b.size - 1], x, y) }
}

pub proof fn zeros_only_repeat(a: [Int], zeros: [Int], observed: Int) {
  require every zero in zeros { zero == 0 }

  claim as_large(sums(a, zeros), observed) == as_large(a, observed) * zeros.size
  claim every x in sums(a, zeros) { a.has(x) }

  if zeros.size > 0 { zeros_only_repeat(a, zeros[..zeros.size - 1], observed) }
}

pub proof fn observed_is_counted(list: [Int], observed: Int) {
  require list.has(observed)

  claim 0 < as_large(list, observed) <= list.size
  claim if observed == 0 { as_large(list, observed) == list.size }
}

pub proof fn sums_of_scaled(a: [Int], b: [Int], factor: Int) {
  claim sums(scaled(a, factor), scaled(b, factor)) == scaled(sums(a, b), factor)

  if b.last() is some(last) { sums_of_scaled(a, b[..b.size - 1], factor) }
}

proof fn any_choice_can_be_last(choices: [List<Int>], at: Int) {
  require 0 <= at < choices.size

  claim is_permutation(all_sums(choices), sums(all_sums(choices.without(at)), choices[at]))

  (before, after) = (choices[..at], choices[at + 1..])
  all_sums_of_joined(choices[..at + 1], after)
  last_two_swap(all_sums(before), choices[at], all_sums(after))
}

pub proof fn all_sums_ignore_order(a: [List<Int>], b: [List<Int>]) {
  require is_permutation(a, b)

  claim is_permutation(all_sums(a), all_sums(b))

  if a.last() is some(last) {
    if b.find_where(choice => choice == last) is some(at) {
      others = a[..a.size - 1]
      any_choice_can_be_last(b, at)
      all_sums_ignore_order(others, b.without(at))
      sums_ignore_order(all_sums(others), last, all_sums(b.without(at)), last)
    }
  }
}
