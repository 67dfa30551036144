// Nothing is converted, so amounts in two currencies can't say who is paid more.
import ./people { Group, Person }

// Returns the positions of two people in one set whose pay has different signs, the earlier first.
// A set with only one group is never ranked, so its signs may differ.
pub fn find_clash(people: [Person]) -> (Int, Int)? {
  var groups = Set<(Text, Text, Group)>()
  for person in people { groups.add((person.job, person.location, person.group)) }

  var first_with_sign = Map<(Text, Text), Int>()
  for at, person in people {
    if person.currency is none { continue }
    if not groups.has((person.job, person.location, person.group.other())) { continue }
    earlier = first_with_sign.get_or_insert((person.job, person.location), at)
    if people[earlier].currency != person.currency { return (earlier, at) }
  }

  none
}
