// People for the tests of several modules.
import ./fraction
import ./people { Group, Person }

pub fn person(job: Str, location: Str, group: Group, pay: Str, line: Int = 2) -> Person {
  amount = fraction.read_decimal(pay) else panic("a sample's pay is a decimal")
  Person { line, job, location, group, pay: amount }
}

// Returns one set of people. Each text has one group's pay, separated by spaces.
pub fn team(first: Str, second: Str) -> List<Person> {
  first.words().map(pay => person("Nurse", "Oslo", :first, pay))
    + second.words().map(pay => person("Nurse", "Oslo", :second, pay))
}
