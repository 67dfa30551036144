import ./samples { team }
import ./sets

fn mismatch(first: Str, second: Str) -> (Int, Int)? {
  find_mismatch(sets.split(team(first, second))[0])
}

test "twenty times is measured exactly" {
  expect mismatch("0.07", "1.4") is none
  expect mismatch("0.07", "1.400000000000000000000000001") == (1, 0)
  expect mismatch("0.000000000000000000000000001", "0") == (0, 1)
}

test "the highest and the lowest pay may be in one group" {
  expect mismatch("10 201", "100") == (1, 0)
}

test "a set that offers no comparison has no mismatch" {
  expect mismatch("52 52000", "") is none
  expect mismatch("0", "0.0") is none
}
