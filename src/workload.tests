import ./samples { team }

fn is_team_slow(first: Str, second: Str) -> Bool {
  is_slow(sets.split(team(first, second))[0], Method {})
}

test "a set is slow if it has more than 10,000 pairs from different groups" {
  expect not is_team_slow("1 ".repeat(100), "2 ".repeat(100))
  expect is_team_slow("1 ".repeat(73), "2 ".repeat(137))
}

test "a set that offers no comparison is never counted, so it isn't slow" {
  expect not is_team_slow("1 ".repeat(73), "1 ".repeat(137))
}
