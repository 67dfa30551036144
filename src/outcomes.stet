// Lists of outcomes, for claims. A list has one number for each way that a choice can go, so a
// number may be in it many times. These lists are never built, and can be of any size.
part proofs/outcomes

import big

// This lets code carry such a list for its proofs, as a ProofOnly value.
pub spec data Outcomes { list: List<Int> }

// The outcomes of two independent choices whose numbers add up: one sum for each pair.
pub spec fn sums(these: [Int], those: [Int]) -> [Int] {
  opaque

  claim result.size == these.size * those.size

  last = those.last() else return []
  sums(these, those[..those.size - 1]) + these.map(outcome => outcome + last)
}

// The same, for any number of independent choices.
pub spec fn all_sums(choices: [List<Int>]) -> [Int] {
  last = choices.last() else return [0]
  sums(all_sums(choices[..choices.size - 1]), last)
}

// The same, for one choice that's made several times.
pub spec fn repeated(choice: [Int], times: Int) -> [Int] {
  if times <= 0 { [0] } else { sums(repeated(choice, times - 1), choice) }
}

pub spec fn scaled(list: [Int], factor: Int) -> [Int] { list.map(outcome => outcome * factor) }

// How many of the outcomes are at least as far from zero as `observed`, on either side.
pub spec fn as_large(list: [Int], observed: Int) -> Int {
  list.count(outcome => is_as_large(outcome, observed))
}

pub spec fn is_as_large(outcome: Int, observed: Int) -> Bool {
  max(outcome, -outcome) >= max(observed, -observed)
}
