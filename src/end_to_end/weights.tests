// Reports with --weighted.
import server/scenarios { CommandResult, run_command }
import ../main { caution, csv_rows, expect_report, with_tool }

test "the example, with weights" with scenarios {
  expected = """
    Compared       4 sets, 16 people
    No comparison  2 sets, 4 people
    Weights        120 / (people in the set + 1), rounded, and at least 1
    Gap            F ranks lower overall, with a weighted rank sum 118 below what's expected
    Reassignments  64 of 1200 give a gap at least as large, in either direction
    Probability    0.0533334 (rounded up)
    Threshold      0.05
    Result         Not flagged: the exact probability is above the threshold

    Sets where F ranks lower, largest contribution first
    Job       Location  F  M  F rank sum  Expected  Gap  Weight  Weighted gap
    Engineer  Berlin    3  3         6.5      10.5    4      17            68
    Engineer  Lisbon    2  3           4         6    2      20            40
    Analyst   Tokyo     1  2           1         2    1      30            30

    Sets where M ranks lower, largest contribution first
    Job       Location  F  M  M rank sum  Expected  Gap  Weight  Weighted gap
    Designer  Berlin    1  1           1       1.5  0.5      40            20

    Sets that offer no comparison
    Job      Location  F  M  Reason
    Counsel  Lisbon    2  0  everyone is in group F
    Support  Lisbon    1  1  everyone has the same pay

    {caution}
    """
  with_tool(() => {
    expect run_command("--threshold 0.05 --weighted pay.csv") == CommandResult { stdout: expected }
  })
}

test "contributors are ordered and cut by weighted gap" with scenarios {
  rows = [
    csv_rows("Agent,Cork", "44", "30 31 32 33 34 35 36 37 38 39 40 41 42 43"),
    csv_rows("Buyer,Oslo", "50", "52"),
    csv_rows("Clerk,Oslo", "20", "21 22"),
    csv_rows("Driver,Oslo", "25 27", "26 28"),
    csv_rows("Editor,Oslo", "31", "30 32 33 34"),
  ]
  expect_report(
    rows,
    "--threshold 0.05 --weighted --top 3",
    """
      Compared       5 sets, 29 people
      No comparison  0 sets, 0 people
      Weights        120 / (people in the set + 1), rounded, and at least 1
      Gap            F ranks lower overall, with a weighted rank sum 38 below what's expected
      Reassignments  1542 of 2700 give a gap at least as large, in either direction
      Probability    0.571112 (rounded up)
      Threshold      0.05
      Result         Not flagged: the exact probability is above the threshold

      Sets where F ranks lower, largest contribution first
      Job     Location  F  M  F rank sum  Expected  Gap  Weight  Weighted gap
      Clerk   Oslo      1  2           1         2    1      30            30
      Driver  Oslo      2  2           4         5    1      24            24
      Buyer   Oslo      1  1           1       1.5  0.5      40            20
      and 1 more, with a total weighted gap of 20

      Sets where M ranks lower, largest contribution first
      Job    Location  F   M  M rank sum  Expected  Gap  Weight  Weighted gap
      Agent  Cork      1  14         105       112    7       8            56

      {caution}
      """,
  )
}

test "weighted gaps can cancel" with scenarios {
  rows = [csv_rows("Buyer,Oslo", "52", "50"), csv_rows("Editor,Oslo", "31", "30 32 33 34")]
  expect_report(
    rows,
    "--threshold 0.05 --weighted",
    """
      Compared       2 sets, 7 people
      No comparison  0 sets, 0 people
      Weights        120 / (people in the set + 1), rounded, and at least 1
      Gap            neither group ranks lower overall
      Reassignments  10 of 10 give a gap at least as large, in either direction
      Probability    1
      Threshold      0.05
      Result         Not flagged: the exact probability is above the threshold

      Sets where F ranks lower, largest contribution first
      Job     Location  F  M  F rank sum  Expected  Gap  Weight  Weighted gap
      Editor  Oslo      1  4           2         3    1      20            20

      Sets where M ranks lower, largest contribution first
      Job    Location  F  M  M rank sum  Expected  Gap  Weight  Weighted gap
      Buyer  Oslo      1  1           1       1.5  0.5      40            20

      {caution}
      """,
  )
}

test "a weight that ends in a half is rounded up" with scenarios {
  rows = [
    csv_rows("Agent,Cork", "10", "11 ".repeat(46)),
    csv_rows("Packer,Leeds", "10", "11 ".repeat(239)),
  ]
  expect_report(
    rows,
    "--threshold 1/11280 --weighted",
    """
      Compared       2 sets, 287 people
      No comparison  0 sets, 0 people
      Weights        120 / (people in the set + 1), rounded, and at least 1
      Gap            F ranks lower overall, with a weighted rank sum 188.5 below what's expected
      Reassignments  1 of 11280 give a gap at least as large, in either direction
      Probability    0.0000886525 (rounded up)
      Threshold      1/11280
      Result         Flagged: the exact probability is at or below the threshold

      Sets where F ranks lower, largest contribution first
      Job     Location  F    M  F rank sum  Expected    Gap  Weight  Weighted gap
      Packer  Leeds     1  239           1     120.5  119.5       1         119.5
      Agent   Cork      1   46           1        24     23       3            69

      {caution}
      """,
  )
}

test "--weighted and --max-set work together" with scenarios {
  rows = [
    csv_rows("Agent,Cork", "33 34 35", "30 31 33"),
    csv_rows("Buyer,Oslo", "50 51", "52 53"),
    csv_rows("Clerk,Oslo", "20", "21 22"),
    csv_rows("Driver,Oslo", "25 29", "26 27 28"),
    csv_rows("Nurse,Cork", "40 41 42 43 44", ""),
    csv_rows("Packer,Leeds", "12 12", "12 12 12"),
    csv_rows("Tutor,Cork", "30", "31"),
  ]
  expect_report(
    rows,
    "--threshold 1/18 --weighted --max-set 4",
    """
      Compared       3 sets, 9 people
      No comparison  2 sets, 10 people
      Set aside      2 sets, 11 people
      Weights        120 / (people in the set + 1), rounded, and at least 1
      Gap            F ranks lower overall, with a weighted rank sum 98 below what's expected
      Reassignments  2 of 36 give a gap at least as large, in either direction
      Probability    0.0555556 (rounded up)
      Threshold      1/18
      Result         Flagged: the exact probability is at or below the threshold

      Sets where F ranks lower, largest contribution first
      Job    Location  F  M  F rank sum  Expected  Gap  Weight  Weighted gap
      Buyer  Oslo      2  2           3         5    2      24            48
      Clerk  Oslo      1  2           1         2    1      30            30
      Tutor  Cork      1  1           1       1.5  0.5      40            20

      Sets of more than 4 people, set aside and not tested
      Job     Location  F  M  Gap  Ranks lower
      Agent   Cork      3  3    4  M
      Driver  Oslo      2  3    0  neither

      Sets that offer no comparison
      Job     Location  F  M  Reason
      Nurse   Cork      5  0  everyone is in group F
      Packer  Leeds     2  3  everyone has the same pay

      {caution}
      """,
  )
}
