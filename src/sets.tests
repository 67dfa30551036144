import ./samples { person, team }

test "a set needs the same job and the same location" {
  sets = split([
    person("Nurse", "Rio", :first, "1"),
    person("Nurse", "Oslo", :first, "2"),
    person("Cook", "Rio", :second, "3"),
    person("Nurse", "Rio", :second, "4"),
  ])
  expect sets.map(set => "{set.job} {set.location} {set.people.size}")
    == ["Cook Rio 1", "Nurse Oslo 1", "Nurse Rio 2"]
}

test "a job can't run into its location" {
  expect split([person("ab", "c", :first, "1"), person("a", "bc", :second, "2")]).size == 2
}

test "a comparison needs both groups and some difference in pay" {
  expect split(team("1 2", ""))[0].obstacle() == :only(:first)
  expect split(team("", "5"))[0].obstacle() == :only(:second)
  expect split(team("5 5.0", "5"))[0].obstacle() == :equal_pay
  expect split(team("5 5.01", "5"))[0].obstacle() is none
}
