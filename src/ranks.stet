// Ranks pay within one set of people, from 1 for the lowest. People with equal pay share the mean
// of the ranks that they cover. That may end in a half, so everything here is counted in half
// ranks.
part proofs/ranks

import ./fraction { Fraction }
import ./people { Group, Person }

// Returns 1 if `pay` is above `other`, -1 if it's below, and 0 if they're equal.
spec fn outcome(pay: Fraction, other: Fraction) -> Int {
  if other.is_below(pay) { 1 } else if pay.is_below(other) { -1 } else { 0 }
}

// A score is how many half ranks someone is above the middle rank of their set. That's the number
// of people who are paid less, minus the number who are paid more.
pub spec fn score_of(pay: Fraction, people: [Person]) -> Int {
  people.sum(other => outcome(pay, other.pay))
}

pub proof fn score_is_the_mean_rank(pay: Fraction, people: [Person]) {
  spec lowest_rank = people.count(other => other.pay.is_below(pay)) + 1
  spec highest_rank = people.size - people.count(other => pay.is_below(other.pay))
  claim score_of(pay, people) == (lowest_rank + highest_rank) - (people.size + 1)
}

pub proof fn equal_pay_gets_equal_rank(a: Fraction, b: Fraction, people: [Person]) {
  require not a.is_below(b), not b.is_below(a)

  claim score_of(a, people) == score_of(b, people)
}

pub proof fn higher_pay_gets_higher_rank(lower: Person, higher: Fraction, people: [Person]) {
  require people.has(lower), lower.pay.is_below(higher)

  claim score_of(lower.pay, people) < score_of(higher, people)
}

pub spec fn members(people: [Person], group: Group) -> [Person] {
  people.filter(person => person.group == group)
}

// Over every pair of one person from `these` and one from `those`, this is how many more times the
// first is paid more than less.
pub spec fn net_pairs(these: [Person], those: [Person]) -> Int {
  these.sum(person => score_of(person.pay, those))
}

// Returns each person's score, in the order that they're given.
pub fn scores(people: [Person]) -> List<Int> {
  claim result == people.map(person => score_of(person.pay, people))

  by_pay = sorted_by_pay(people)
  people.map(person => score(person.pay, by_pay))
}

// The gap is the sum of the first group's scores, so it's negative if that group ranks lower.
pub fn gap(people: [Person]) -> Int {
  claim result == members(people, :first).sum(person => score_of(person.pay, people))

  // The gap never points at the wrong group, and pay differences within a group don't add to it.
  claim result == net_pairs(members(people, :first), members(people, :second)) by {
    gap_counts_pairs(people)
  }

  by_pay = sorted_by_pay(people)
  var total = 0
  for done, person in people {
    invariant total == net_pairs(members(people[..done], :first), people)

    if person.group == :first { total += score(person.pay, by_pay) }
  }

  total
}

spec fn is_sorted_by_pay(people: [Person]) -> Bool {
  people.sorted((a, b) => a.pay.is_below(b.pay))
}

// This is a merge sort. `sort_with` isn't proved to sort by a comparison that could run out of
// memory, as one that multiplies numbers of any size could.
fn sorted_by_pay(people: [Person]) -> List<Person> {
  claim is_permutation(result, people), is_sorted_by_pay(result)

  if people.size < 2 { return people }
  half = people.size / 2
  merge_by_pay(sorted_by_pay(people[..half]), sorted_by_pay(people[half..]))
}

fn merge_by_pay(left: [Person], right: [Person]) -> List<Person> {
  proved require is_sorted_by_pay(left), is_sorted_by_pay(right)
  claim is_permutation(result, left + right), is_sorted_by_pay(result)

  var merged = List<Person>(), i = 0, j = 0
  while i < left.size or j < right.size {
    invariant is_permutation(merged, left[..i] + right[..j]), is_sorted_by_pay(merged)
    invariant i == left.size or can_follow(merged, left[i])
    invariant j == right.size or can_follow(merged, right[j])

    proof takes_either(merged, left, right, i, j)
    if j == right.size or (i < left.size and left[i].pay.compare(right[j].pay) <= 0) {
      proof stays_sorted(merged, left[i])
      merged.push(left[i])
      i += 1
    } else {
      proof stays_sorted(merged, right[j])  // The reason is the same on either side.
      merged.push(right[j])
      j += 1
    }
  }

  merged
}

// This searches, since comparing every pair, as `score_of` does, would be too slow for a set that's
// set aside, which can be of any size.
fn score(pay: Fraction, by_pay: [Person]) -> Int {
  proved require is_sorted_by_pay(by_pay)
  claim result == score_of(pay, by_pay)

  ties_start = by_pay.partition_point(other => other.pay.compare(pay) < 0)
  ties_end = by_pay.partition_point(other => other.pay.compare(pay) <= 0)
  proof {
    count_paid_less(pay, by_pay, ties_start)
    count_paid_more(pay, by_pay, ties_end)
    score_is_the_mean_rank(pay, by_pay)
  }

  ties_start - (by_pay.size - ties_end)
}
