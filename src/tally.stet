// Counts the reassignments of labels within one set, by the gap that each would produce.
part proofs/tally

import big { Nat }
import ./labelings

// For each gap, this has the number of reassignments that produce it.
pub type Tally = Map<Int, Nat>

pub spec fn count_at(tally: Tally, gap: Int) -> Int {
  if tally.get(gap) is some(count) { count.value() } else { 0 }
}

// The tally says how often each gap is in the list, and leaves none of them out.
pub spec fn counts(tally: Tally, gaps: [Int]) -> Bool {
  (every gap, count in tally { count.value() == gaps.count_of(gap) })
    and every gap in gaps { tally.has(gap) }
}

// No gap can be further from zero than this. While it fits an Int, a tally has a key for every gap.
spec fn reach(scores: [Int]) -> Int { scores.sum(score => max(score, -score)) }

// This is the number of ways to give the first label to `first_headcount` of the people, so that
// their scores add up to `gap`. The last person either has that label or doesn't.
spec fn ways(scores: [Int], first_headcount: Int, gap: Int) -> Int {
  claim if first_headcount < 0 or first_headcount > scores.size { result == 0 }
  claim if max(gap, -gap) > reach(scores) { result == 0 }

  last = scores.last() else return if first_headcount == 0 and gap == 0 { 1 } else { 0 }
  others = scores[..scores.size - 1]
  ways(others, first_headcount, gap) + ways(others, first_headcount - 1, gap - last)
}

spec fn is_tally_of(tally: Tally, scores: [Int], first_headcount: Int) -> Bool {
  every gap: Int { count_at(tally, gap) == ways(scores, first_headcount, gap) }
}

// Tallies every way to give the first label to `first_headcount` of the people who have these
// scores.
pub fn reassignments(scores: [Int], first_headcount: Size) -> Tally {
  require scores.sum(score => max(score, -score)) <= Int.max_value()

  claim is_tally_of(result, scores, first_headcount)
  claim counts(result, labelings.gaps(scores, first_headcount))

  // tallies[k] covers the ways to give the first label to k of the people so far.
  var tallies = List.filled(first_headcount + 1, Tally())
  tallies[0][0] = Nat.from_u64(1)
  for done in 0..scores.size {
    invariant every k in max(first_headcount - (scores.size - done), 0)..=first_headcount {
      is_tally_of(tallies[k], scores[..done], k)
    }

    // If fewer than this have the first label so far, too few people are left to make up the rest.
    fewest = max(first_headcount - (scores.size - done - 1), 0)
    add_last_person(edit tallies, scores[..done + 1], fewest)
    if fewest > 0 { tallies[fewest - 1] = Tally() }
  }

  proof counts_every_labeling(tallies[first_headcount], scores, first_headcount)
  tallies[first_headcount]
}

// Extends the tallies from `fewest` on to cover the last of these people too.
fn add_last_person(edit tallies: [Tally], scores: [Int], fewest: Size) {
  proved require scores.size > 0, reach(scores) <= Int.max_value()
  proved require every k in max(fewest - 1, 0)..tallies.size {
    is_tally_of(tallies[k], scores[..scores.size - 1], k)
  }

  claim every k in fewest..tallies.size { is_tally_of(tallies[k], scores, k) }

  for first_headcount in reverse max(fewest, 1)..tallies.size {
    // Going downward means that the tally that's read doesn't include the last person yet.
    invariant every k in 0..min(first_headcount, tallies.size) {
      identical(tallies[k], old tallies[k])
    }

    add_shifted(
      edit tallies[first_headcount],
      tallies[first_headcount - 1],
      scores[scores.size - 1],
    )
    proof last_has_label_or_not(
      scores,
      first_headcount,
      old tallies[first_headcount],
      old tallies[first_headcount - 1],
      tallies[first_headcount],
    )
  }
}

fn add_shifted(edit target: Tally, source: Tally, shift: Int) {
  claim every gap: Int {
    count_at(target, gap) == count_at(old target, gap) + count_at(source, gap - shift)
  }

  for gap, count in source {
    invariant every at: Int {
      count_at(target, at)
        == count_at(old target, at)
          + if _rest.has(at - shift) { 0 } else { count_at(source, at - shift) }
    }

    edit sum = target.get_or_insert(gap + shift, Nat.zero())
    sum = sum.add(count)
  }
}

// Returns the number of reassignments, whatever their gap.
pub fn total(tally: Tally) -> Nat {
  claim result.value() == total_of(tally)

  var sum = Nat.zero()
  for _, count in tally { sum = sum.add(count) }
  sum
}

pub spec fn total_of(tally: Tally) -> Int { tally.entry_list().sum(entry => entry.value.value()) }
