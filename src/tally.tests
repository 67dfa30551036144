type Score = Int where -6 <= it <= 6
type Scores = List<Score> where it.size <= 9

test "two labels among four people with different pay" {
  counts = reassignments([-3, -1, 1, 3], 2).map((gap, count) => "{gap}:{count}")
  expect counts.sorted() == ["-2:1", "-4:1", "0:2", "2:1", "4:1"]
}

test "people with equal pay are still different people" {
  counts = reassignments([-1, -1, -1, 3], 1).map((gap, count) => "{gap}:{count}")
  expect counts.sorted() == ["-1:3", "3:1"]
}

test "matches trying every reassignment" (drawn: Scores) {
  scores = drawn.map(score => Int(score))
  first_headcount = each(0..=scores.size)
  var expected = Map<Int, Int>()
  for chosen in 0..1 << scores.size {
    if chosen.count_ones() != first_headcount { continue }
    var gap = 0
    for at, score in scores { gap += ((chosen >> at) & 1) * score }
    expected.increment(gap)
  }

  expect reassignments(scores, first_headcount).map((gap, count) => "{gap}:{count}").sorted()
    == expected.map((gap, count) => "{gap}:{count}").sorted()
}

test "counts go beyond 64 bits" {
  scores = List.filled_by(100, at => if at < 50 { -50 } else { 50 })
  expect "{total(reassignments(scores, 50))}" == "100891344545564193334812497256"  // 100 choose 50
}
