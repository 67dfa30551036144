// Finds sets that may be slow to count. This is only for a warning, and they're still counted.
import ./method { Method }
import ./sets { PaySet }

// Tallying a set with more pairs of people from different groups than this can take seconds, and
// the time grows as the square of that number.
const max_quick_pairs = 10_000

pub fn is_slow(set: PaySet, method: Method) -> Bool {
  not method.is_too_large(set.people.size)
    and set.headcount(:first) * set.headcount(:second) > max_quick_pairs
    and set.obstacle() is none
}
