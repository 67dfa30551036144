// Finds pay that may be on the wrong scale, such as an hourly rate among salaries. The file can't
// say what was meant, so this is only for a warning, and changes no rank.
import big { Nat }
import ./fraction { Fraction }
import ./people { Person }
import ./sets { PaySet }

spec fn is_over_twenty_times(high: Fraction, low: Fraction) -> Bool {
  high.numerator.value() * low.denominator.value()
    > 20 * low.numerator.value() * high.denominator.value()
}

spec fn is_first_highest(people: [Person], at: Int) -> Bool {
  0 <= at < people.size
    and (every other in people { not people[at].pay.is_below(other.pay) })
    and every earlier in people[..at] { earlier.pay.is_below(people[at].pay) }
}

spec fn is_first_lowest(people: [Person], at: Int) -> Bool {
  0 <= at < people.size
    and (every other in people { not other.pay.is_below(people[at].pay) })
    and every earlier in people[..at] { people[at].pay.is_below(earlier.pay) }
}

// Returns the positions in the set of its highest and its lowest pay, if they call for a warning.
pub fn find_mismatch(set: PaySet) -> (Int, Int)? {
  claim (result is not none)
    == (set.offers_comparison() and any a in set.people {
      any b in set.people { is_over_twenty_times(a.pay, b.pay) }
    })

  claim if result is some((highest, lowest)) {
    is_first_highest(set.people, highest) and is_first_lowest(set.people, lowest)
  }

  if set.obstacle() is not none { return none }
  var highest = 0, lowest = 0
  for at in 1..set.people.size {
    invariant is_first_highest(set.people[..at], highest), is_first_lowest(set.people[..at], lowest)

    pay = set.people[at].pay
    if pay.compare(set.people[highest].pay) > 0 { highest = at }
    if pay.compare(set.people[lowest].pay) < 0 { lowest = at }
  }

  least = set.people[lowest].pay
  limit = Fraction { ..least, numerator: least.numerator.mul(Nat.from_u64(20)) }
  if set.people[highest].pay.compare(limit) > 0 { (highest, lowest) } else { none }
}
