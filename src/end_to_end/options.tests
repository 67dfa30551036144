// What each option accepts and does, apart from --weighted.
import server/scenarios { CommandResult, run_command }
import ../main { caution, csv_rows, example_report, expect_report, run_on, with_tool }

fn usage_error(message: Str) -> CommandResult {
  CommandResult { exit_code: 2, stderr: "paygap: {message} (see --help)\n" }
}

test "nothing is reported without exactly one threshold" with scenarios {
  with_tool(() => {
    expect run_command("pay.csv") == usage_error("--threshold is needed")
    expect run_on([csv_rows("Nurse,Leeds", "51000", "52000")], "")
      == usage_error("--threshold is needed")
    expect run_command("--threshold 5 pay.csv")
      == usage_error("--threshold must be above 0 and below 1, such as 0.05 or 1/60")
    twice = run_command("--threshold 0.01 --threshold 0.05 pay.csv")
    expect twice.exit_code == 2 and twice.stdout == ""
  })
}

test "--top shortens the lists" with scenarios {
  with_tool(() => {
    expect run_command("--threshold 0.05 --top 1 pay.csv").stdout
      .contains("and 2 more, with a total gap of 3\n")
    expect run_command("--threshold 0.05 --top 0 pay.csv").exit_code == 2
  })
}

test "counts of 31 digits are only printed with --all-digits" with scenarios {
  rows = List.filled_by(
    100,
    at => csv_rows("Job {at.zero_pad(3)},Oslo", if at == 0 { "42" } else { "40" }, "41"),
  )
  (option, counts) = each(
    ("", "counted exactly, to 31 digits, which --all-digits prints"),
    (
      "--all-digits",
      "202 of 1267650600228229401496703205376 give a gap at least as large, in either direction",
    ),
  )
  expect_report(
    rows,
    "--threshold 0.05 --top 1 {option}",
    """
      Compared       100 sets, 200 people
      No comparison  0 sets, 0 people
      Gap            F ranks lower overall, with a rank sum 49 below what's expected
      Reassignments  {counts}
      Probability    1.5935e-28 (rounded up)
      Threshold      0.05
      Result         Flagged: the exact probability is at or below the threshold

      Sets where F ranks lower, largest contribution first
      Job      Location  F  M  F rank sum  Expected  Gap
      Job 001  Oslo      1  1           1       1.5  0.5
      and 98 more, with a total gap of 49

      Sets where M ranks lower, largest contribution first
      Job      Location  F  M  M rank sum  Expected  Gap
      Job 000  Oslo      1  1           1       1.5  0.5

      {caution}
      """,
  )
}

test "--max-set takes one whole number, from 2 up" with scenarios {
  with_tool(() => {
    for wrong in ["1", "0", "-2", "2.5", "many", "", "6 --max-set 6"] {
      result = run_command("--threshold 0.05 pay.csv --max-set {wrong}")
      expect result.exit_code == 2 and result.stdout == "" and result.stderr.contains("--max-set")
    }
  })
}

test "--max-set only adds a line if no set is larger" with scenarios {
  with_tool(() => {
    expected =
      example_report.utf8_lossy().replace("\nGap ", "\nSet aside      0 sets, 0 people\nGap ")
    expect run_command("--threshold 0.05 --max-set 6 pay.csv") == CommandResult { stdout: expected }
  })
}

test "there's no probability if every comparison is set aside" with scenarios {
  rows = [csv_rows("Agent,Cork", "30", "31 32"), csv_rows("Nurse,Cork", "40", "")]
  expect_report(
    rows,
    "--threshold 0.05 --max-set 2{each("", " --weighted")}",
    """
      Compared       0 sets, 0 people
      No comparison  1 set, 1 person
      Set aside      1 set, 3 people
      Threshold      0.05
      Result         Not flagged: every set that offers a comparison was set aside

      Sets of more than 2 people, set aside and not tested
      Job    Location  F  M  Gap  Ranks lower
      Agent  Cork      1  2    1  F

      Sets that offer no comparison
      Job    Location  F  M  Reason
      Nurse  Cork      1  0  everyone is in group F

      """,
  )
}
