// Nothing is converted, so amounts in two currencies can't say who is paid more.
import ./people { Group, Person }

spec fn are_colleagues(a: Person, b: Person) -> Bool { a.job == b.job and a.location == b.location }

// Their pay has different signs, and they're in one set. A set with only one group is never ranked,
// so its signs may differ.
spec fn is_clash(a: Person, b: Person, people: [Person]) -> Bool {
  a.currency is not none
    and b.currency is not none
    and a.currency != b.currency
    and are_colleagues(a, b)
    and any other in people { are_colleagues(a, other) and other.group != a.group }
}

pub spec fn has_no_clash(people: [Person]) -> Bool {
  every a in people {
    every b in people { not is_clash(a, b, people) }
  }
}

// Returns the positions of two people whose currencies clash, the earlier first.
pub fn find_clash(people: [Person]) -> (Int, Int)? {
  claim match result {
    some((earlier, later)) =>
      0 <= earlier < later < people.size and is_clash(people[earlier], people[later], people)
    none => has_no_clash(people)
  }

  var groups = Set<(Text, Text, Group)>()
  for person in people {
    invariant every (job, location, group) in groups {
      any other in people {
        other.job == job and other.location == location and other.group == group
      }
    }

    groups.add((person.job, person.location, person.group))
  }

  var first_with_sign = Map<(Text, Text), Int>()
  for at, person in people {
    invariant every (job, location), first in first_with_sign {
      0 <= first < at
        and people[first].currency is not none
        and people[first].job == job
        and people[first].location == location
    }

    invariant every done in people[..at] {
      if done.currency is not none and groups.has((done.job, done.location, done.group.other())) {
        first_with_sign.get((done.job, done.location)) is some(first)
          and people[first].currency == done.currency
      }
    }

    if person.currency is none { continue }
    if not groups.has((person.job, person.location, person.group.other())) { continue }
    earlier = first_with_sign.get_or_insert((person.job, person.location), at)
    if people[earlier].currency != person.currency { return (earlier, at) }
  }

  none
}
