// Says what one set's reassignments are, by listing them all. Only claims use this, and it shares
// nothing with the code that counts them.
part proofs/labelings

import ./outcomes { scaled }
import ./people { Group }

// All the ways to give one of the two labels to each of `size` people.
spec fn all(size: Int) -> [List<Group>] {
  claim every labeling in result { labeling.size == max(size, 0) }

  if size <= 0 { return [[]] }
  all(size - 1).map(others => others + [Group.second])
    + all(size - 1).map(others => others + [Group.first])
}

// The sum of the scores of those who are given the first label.
spec fn gap_under(scores: [Int], labeling: [Group]) -> Int {
  range_list(0, min(scores.size, labeling.size))
    .sum(at => if labeling[at] == :first { scores[at] } else { 0 })
}

// The gap under each labeling that gives the first label to `first_headcount` of the people.
pub spec fn gaps(scores: [Int], first_headcount: Int) -> [Int] {
  opaque

  all(scores.size)
    .filter(labeling => labeling.count(group => group == :first) == first_headcount)
    .map(labeling => gap_under(scores, labeling))
}
