// These tests run the real main on a simulated machine.
import server/scenarios { CommandResult, run_command }

const example: [u8] = embed "../examples/pay.csv"
const example_report: [u8] = embed "../examples/report.txt"

const usual_header = "job,location,group,pay"

const caution = """
  The probability is how often a gap this large would arise if labels were dealt at random within
  each set. It doesn't show what caused a gap or how much money is involved, and a result that
  isn't flagged doesn't show that pay is equal.

  """

fn with_tool(scene: fn()) {
  scenarios.run(main, autostart: false, () => {
    scenarios.write_file("pay.csv", example)
    scene()
  })
}

fn usage_error(message: Str) -> CommandResult {
  CommandResult { exit_code: 2, stderr: "paygap: {message} (see --help)\n" }
}

// Returns one set's rows. Each text has one group's pay, separated by spaces.
fn csv_rows(job_and_location: Str, women: Str, men: Str) -> Text {
  women.words().map(pay => "{job_and_location},F,{pay}\n").join("")
    + men.words().map(pay => "{job_and_location},M,{pay}\n").join("")
}

fn run_on(rows: [Text], arguments: Str, header: Str = usual_header) -> CommandResult {
  run_command(arguments, input: "{header}\n{rows.join("")}")
}

fn expect_report(
  rows: [Text],
  arguments: Str,
  expected: Str,
  warnings: Str = "",
  header: Str = usual_header,
) {
  with_tool(() => {
    expect run_on(rows, arguments, header) == CommandResult { stdout: expected, stderr: warnings }
  })
}

fn expect_refusal(rows: Str, message: Str, header: Str = usual_header) {
  with_tool(() => {
    expect run_on([rows], "--threshold 0.05", header)
      == CommandResult { exit_code: 1, stderr: "paygap: {message}\n" }
  })
}

fn pay_warning(highest_line: Int, lowest_line: Int) -> Text {
  "paygap: line {highest_line} has more than twenty times the pay of line {lowest_line}, in the same job and location\n"
}

test "the example, from a file or standard input" with scenarios {
  with_tool(() => {
    expected = CommandResult { stdout: example_report.utf8_lossy() }
    expect run_command("--threshold 0.05 pay.csv") == expected
    expect run_command("--threshold 0.05", input: example.utf8_lossy()) == expected
    expect run_command("--threshold 0.05 -", input: example.utf8_lossy()) == expected
  })
}

test "the example's probability is exactly 44/1200" with scenarios {
  with_tool(() => {
    expect run_command("--threshold 11/300 pay.csv").stdout.contains("Result         Flagged")
    expect run_command("--threshold 0.036666666666666666666666 pay.csv").stdout
      .contains("Not flagged")
  })
}

test "nothing is reported without exactly one threshold" with scenarios {
  with_tool(() => {
    expect run_command("pay.csv") == usage_error("--threshold is needed")
    expect run_command("--threshold 5 pay.csv")
      == usage_error("--threshold must be above 0 and below 1, such as 0.05 or 1/60")
    twice = run_command("--threshold 0.01 --threshold 0.05 pay.csv")
    expect twice.exit_code == 2 and twice.stdout == ""
  })
}

test "--top shortens the lists" with scenarios {
  with_tool(() => {
    expect run_command("--threshold 0.05 --top 1 pay.csv").stdout
      .contains("and 2 more, with a total gap of 3\n")
    expect run_command("--threshold 0.05 --top 0 pay.csv").exit_code == 2
  })
}

test "input that can't be used gives no report" with scenarios {
  with_tool(() => {
    expect run_command("--threshold 0.05", input: "job,location,group,pay\na,b,F,\n")
      == CommandResult { exit_code: 1, stderr: "paygap: line 2: pay is blank\n" }
    expect run_command("--threshold 0.05 x")
      == CommandResult { exit_code: 2, stderr: "paygap: \"x\": no such file or folder\n" }
  })
}

test "a large set gets a warning, and is still counted exactly" with scenarios {
  with_tool(() => {
    rows = "Agent,Rio,F,1\n".repeat(101) + "Agent,Rio,M,1\n".repeat(100) + "Agent,Rio,M,2\n"
    result = run_on([rows], "--threshold 0.05")
    expect result.stderr
      == "paygap: Agent in Rio has 202 people, so an exact count may take much time and memory (--max-set can set it aside)\n"
    expect result.exit_code == 0 and result.stdout.contains("Probability    1\n")
  })
}

test "a large set gets no warning once it's set aside" with scenarios {
  with_tool(() => {
    rows = [csv_rows("Agent,Rio", "1 ".repeat(101), "1 ".repeat(100) + "2")]
    expect run_on(rows, "--threshold 0.05 --max-set 202").stderr.contains("has 202 people")
    result = run_on(rows, "--threshold 0.05 --max-set 201")
    expect result.stderr == "" and result.stdout.contains("Set aside      1 set, 202 people\n")
  })
}

test "--max-set takes one whole number, from 2 up" with scenarios {
  with_tool(() => {
    for wrong in ["1", "0", "-2", "2.5", "many", "", "6 --max-set 6"] {
      result = run_command("--threshold 0.05 pay.csv --max-set {wrong}")
      expect result.exit_code == 2 and result.stdout == "" and result.stderr.contains("--max-set")
    }
  })
}

test "--max-set only adds a line if no set is larger" with scenarios {
  with_tool(() => {
    expected =
      example_report.utf8_lossy().replace("\nGap ", "\nSet aside      0 sets, 0 people\nGap ")
    expect run_command("--threshold 0.05 --max-set 6 pay.csv") == CommandResult { stdout: expected }
  })
}

test "there's no probability if every comparison is set aside" with scenarios {
  rows = [csv_rows("Agent,Cork", "30", "31 32"), csv_rows("Nurse,Cork", "40", "")]
  expect_report(
    rows,
    "--threshold 0.05 --max-set 2{each("", " --weighted")}",
    """
      Compared       0 sets, 0 people
      No comparison  1 set, 1 person
      Set aside      1 set, 3 people
      Threshold      0.05
      Result         Not flagged: every set that offers a comparison was set aside

      Sets of more than 2 people, set aside and not tested
      Job    Location  F  M  Gap  Ranks lower
      Agent  Cork      1  2    1  F

      Sets that offer no comparison
      Job    Location  F  M  Reason
      Nurse  Cork      1  0  everyone is in group F

      """,
  )
}

test "the example, with weights" with scenarios {
  expected = """
    Compared       4 sets, 16 people
    No comparison  2 sets, 4 people
    Weights        120 / (people in the set + 1), rounded, and at least 1
    Gap            F ranks lower overall, with a weighted rank sum 118 below what's expected
    Reassignments  64 of 1200 give a gap at least as large, in either direction
    Probability    0.0533334 (rounded up)
    Threshold      0.05
    Result         Not flagged: the exact probability is above the threshold

    Sets where F ranks lower, largest contribution first
    Job       Location  F  M  F rank sum  Expected  Gap  Weight  Weighted gap
    Engineer  Berlin    3  3         6.5      10.5    4      17            68
    Engineer  Lisbon    2  3           4         6    2      20            40
    Analyst   Tokyo     1  2           1         2    1      30            30

    Sets where M ranks lower, largest contribution first
    Job       Location  F  M  M rank sum  Expected  Gap  Weight  Weighted gap
    Designer  Berlin    1  1           1       1.5  0.5      40            20

    Sets that offer no comparison
    Job      Location  F  M  Reason
    Counsel  Lisbon    2  0  everyone is in group F
    Support  Lisbon    1  1  everyone has the same pay

    {caution}
    """
  with_tool(() => {
    expect run_command("--threshold 0.05 --weighted pay.csv") == CommandResult { stdout: expected }
  })
}

test "contributors are ordered and cut by weighted gap" with scenarios {
  rows = [
    csv_rows("Agent,Cork", "44", "30 31 32 33 34 35 36 37 38 39 40 41 42 43"),
    csv_rows("Buyer,Oslo", "50", "52"),
    csv_rows("Clerk,Oslo", "20", "21 22"),
    csv_rows("Driver,Oslo", "25 27", "26 28"),
    csv_rows("Editor,Oslo", "31", "30 32 33 34"),
  ]
  expect_report(
    rows,
    "--threshold 0.05 --weighted --top 3",
    """
      Compared       5 sets, 29 people
      No comparison  0 sets, 0 people
      Weights        120 / (people in the set + 1), rounded, and at least 1
      Gap            F ranks lower overall, with a weighted rank sum 38 below what's expected
      Reassignments  1542 of 2700 give a gap at least as large, in either direction
      Probability    0.571112 (rounded up)
      Threshold      0.05
      Result         Not flagged: the exact probability is above the threshold

      Sets where F ranks lower, largest contribution first
      Job     Location  F  M  F rank sum  Expected  Gap  Weight  Weighted gap
      Clerk   Oslo      1  2           1         2    1      30            30
      Driver  Oslo      2  2           4         5    1      24            24
      Buyer   Oslo      1  1           1       1.5  0.5      40            20
      and 1 more, with a total weighted gap of 20

      Sets where M ranks lower, largest contribution first
      Job    Location  F   M  M rank sum  Expected  Gap  Weight  Weighted gap
      Agent  Cork      1  14         105       112    7       8            56

      {caution}
      """,
  )
}

test "weighted gaps can cancel" with scenarios {
  rows = [csv_rows("Buyer,Oslo", "52", "50"), csv_rows("Editor,Oslo", "31", "30 32 33 34")]
  expect_report(
    rows,
    "--threshold 0.05 --weighted",
    """
      Compared       2 sets, 7 people
      No comparison  0 sets, 0 people
      Weights        120 / (people in the set + 1), rounded, and at least 1
      Gap            neither group ranks lower overall
      Reassignments  10 of 10 give a gap at least as large, in either direction
      Probability    1
      Threshold      0.05
      Result         Not flagged: the exact probability is above the threshold

      Sets where F ranks lower, largest contribution first
      Job     Location  F  M  F rank sum  Expected  Gap  Weight  Weighted gap
      Editor  Oslo      1  4           2         3    1      20            20

      Sets where M ranks lower, largest contribution first
      Job    Location  F  M  M rank sum  Expected  Gap  Weight  Weighted gap
      Buyer  Oslo      1  1           1       1.5  0.5      40            20

      {caution}
      """,
  )
}

test "a weight that ends in a half is rounded up" with scenarios {
  rows = [
    csv_rows("Agent,Cork", "10", "11 ".repeat(46)),
    csv_rows("Packer,Leeds", "10", "11 ".repeat(239)),
  ]
  expect_report(
    rows,
    "--threshold 1/11280 --weighted",
    """
      Compared       2 sets, 287 people
      No comparison  0 sets, 0 people
      Weights        120 / (people in the set + 1), rounded, and at least 1
      Gap            F ranks lower overall, with a weighted rank sum 188.5 below what's expected
      Reassignments  1 of 11280 give a gap at least as large, in either direction
      Probability    0.0000886525 (rounded up)
      Threshold      1/11280
      Result         Flagged: the exact probability is at or below the threshold

      Sets where F ranks lower, largest contribution first
      Job     Location  F    M  F rank sum  Expected    Gap  Weight  Weighted gap
      Packer  Leeds     1  239           1     120.5  119.5       1         119.5
      Agent   Cork      1   46           1        24     23       3            69

      {caution}
      """,
  )
}

test "--weighted and --max-set work together" with scenarios {
  rows = [
    csv_rows("Agent,Cork", "33 34 35", "30 31 33"),
    csv_rows("Buyer,Oslo", "50 51", "52 53"),
    csv_rows("Clerk,Oslo", "20", "21 22"),
    csv_rows("Driver,Oslo", "25 29", "26 27 28"),
    csv_rows("Nurse,Cork", "40 41 42 43 44", ""),
    csv_rows("Packer,Leeds", "12 12", "12 12 12"),
    csv_rows("Tutor,Cork", "30", "31"),
  ]
  expect_report(
    rows,
    "--threshold 1/18 --weighted --max-set 4",
    """
      Compared       3 sets, 9 people
      No comparison  2 sets, 10 people
      Set aside      2 sets, 11 people
      Weights        120 / (people in the set + 1), rounded, and at least 1
      Gap            F ranks lower overall, with a weighted rank sum 98 below what's expected
      Reassignments  2 of 36 give a gap at least as large, in either direction
      Probability    0.0555556 (rounded up)
      Threshold      1/18
      Result         Flagged: the exact probability is at or below the threshold

      Sets where F ranks lower, largest contribution first
      Job    Location  F  M  F rank sum  Expected  Gap  Weight  Weighted gap
      Buyer  Oslo      2  2           3         5    2      24            48
      Clerk  Oslo      1  2           1         2    1      30            30
      Tutor  Cork      1  1           1       1.5  0.5      40            20

      Sets of more than 4 people, set aside and not tested
      Job     Location  F  M  Gap  Ranks lower
      Agent   Cork      3  3    4  M
      Driver  Oslo      2  3    0  neither

      Sets that offer no comparison
      Job     Location  F  M  Reason
      Nurse   Cork      5  0  everyone is in group F
      Packer  Leeds     2  3  everyone has the same pay

      {caution}
      """,
  )
}

test "pay is read as a spreadsheet formats it, in several currencies" with scenarios {
  rows = """
    Engineer,Austin,F,"$98,500.00"
    Engineer,Austin,F,"$99,999.99"
    Engineer,Austin,M,"$100,000.00"
    Engineer,Austin,M,"$112,250.00"
    Engineer,Berlin,F,"€68,000"
    Engineer,Berlin,M,"€71,500"
    Engineer,Berlin,M,"€74,000"
    Engineer,Tokyo,F,"¥9,800,000"
    Engineer,Tokyo,M,"¥10,200,000"
    Support,Leeds,F,£ 18.75
    Support,Leeds,M,£ 19.10
    Support,Leeds,M,£ 18.80

    """
  expect_report(
    [rows],
    "--threshold 0.05",
    """
      Compared       4 sets, 12 people
      No comparison  0 sets, 0 people
      Gap            F ranks lower overall, with a rank sum 4.5 below what's expected
      Reassignments  2 of 108 give a gap at least as large, in either direction
      Probability    0.0185186 (rounded up)
      Threshold      0.05
      Result         Flagged: the exact probability is at or below the threshold

      Sets where F ranks lower, largest contribution first
      Job       Location  F  M  F rank sum  Expected  Gap
      Engineer  Austin    2  2           3         5    2
      Engineer  Berlin    1  2           1         2    1
      Support   Leeds     1  2           1         2    1
      Engineer  Tokyo     1  1           1       1.5  0.5

      {caution}
      """,
  )
}

test "formatted and plain pay may be mixed" with scenarios {
  rows = """
    Analyst,Austin,F,"$52,000.00"
    Analyst,Austin,M,$ 52000
    Analyst,Austin,M,52000
    Analyst,Austin,F,"52,000"
    Buyer,Berlin,F,€1.200
    Buyer,Berlin,M,"€1,200"
    Buyer,Berlin,F,€950
    Buyer,Berlin,M,1200.0

    """
  expect_report(
    [rows],
    "--threshold 1/3",
    """
      Compared       1 set, 4 people
      No comparison  1 set, 4 people
      Gap            F ranks lower overall, with a rank sum 2 below what's expected
      Reassignments  2 of 6 give a gap at least as large, in either direction
      Probability    0.333334 (rounded up)
      Threshold      1/3
      Result         Flagged: the exact probability is at or below the threshold

      Sets where F ranks lower, largest contribution first
      Job    Location  F  M  F rank sum  Expected  Gap
      Buyer  Berlin    2  2           3         5    2

      Sets that offer no comparison
      Job      Location  F  M  Reason
      Analyst  Austin    2  2  everyone has the same pay

      {caution}
      """,
    warnings: pay_warning(7, 6),
  )
}

test "formatted pay keeps its last digit, with both options" with scenarios {
  rows = """
    Counsel,Leeds,F,"£1,250,000.5"
    Counsel,Leeds,M,"£1,250,000.500000000000000000001"
    Driver,Austin,F,$.50
    Driver,Austin,M,$0
    Driver,Austin,M,"$1,000"
    Packer,Tokyo,F,"¥1,100"
    Packer,Tokyo,F,¥990
    Packer,Tokyo,M,"¥1,100"
    Packer,Tokyo,M,"¥1,250"

    """
  expect_report(
    [rows],
    "--threshold 0.05 --weighted --max-set 3",
    """
      Compared       2 sets, 5 people
      No comparison  0 sets, 0 people
      Set aside      1 set, 4 people
      Weights        120 / (people in the set + 1), rounded, and at least 1
      Gap            F ranks lower overall, with a weighted rank sum 20 below what's expected
      Reassignments  4 of 6 give a gap at least as large, in either direction
      Probability    0.666667 (rounded up)
      Threshold      0.05
      Result         Not flagged: the exact probability is above the threshold

      Sets where F ranks lower, largest contribution first
      Job      Location  F  M  F rank sum  Expected  Gap  Weight  Weighted gap
      Counsel  Leeds     1  1           1       1.5  0.5      40            20

      Sets of more than 3 people, set aside and not tested
      Job     Location  F  M  Gap  Ranks lower
      Packer  Tokyo     2  2  1.5  F

      {caution}
      """,
    warnings: pay_warning(6, 5),
  )
}

test "bad pay is refused by its line, with the forms that are accepted" with scenarios {
  (line, rows) = each(
    (3, "Analyst,Berlin,F,€19.50\nAnalyst,Berlin,M,\"€18,75\"\n"),
    (4, "Analyst,Berlin,F,\"10,500\"\nAnalyst,Berlin,M,0.5\nAnalyst,Berlin,M,\"0,500\"\n"),
    (3, "Analyst,Berlin,F,\"€52,000.50\"\nAnalyst,Berlin,M,\"€52.000,50\"\n"),
    (4, "Analyst,Austin,F,$500\nAnalyst,Austin,M,$600\nAnalyst,Austin,M,$\n"),
  )
  expect_refusal(
    rows,
    "line {line}: pay has to be a number. It may begin with one currency sign ($, €, £ or ¥) and spaces, and may have commas between thousands and a point before decimals",
  )
}

test "pay with a comma needs its quotes" with scenarios {
  expect_refusal(
    "Analyst,Austin,F,\"$51,000\"\nAnalyst,Austin,M,$52,000\n",
    "a row has a different number of cells than the header, on line 3",
  )
}

// By the bare numbers, F would rank lower, although she's paid more.
test "two currencies are never ranked together" with scenarios {
  expect_refusal(
    "Engineer,Remote,F,\"$100,000\"\nEngineer,Remote,M,\"¥9,800,000\"\n",
    "line 3: pay has a different currency sign from line 2, in the same job and location. Nothing is converted, so they can't be ranked together",
  )
}

test "two stray quotes never lose the people between them" with scenarios {
  in_note = """
    Nurse,Leeds,F,55000,nights
    Nurse,Leeds,M,51000,"
    Nurse,Leeds,F,40000,
    Nurse,Leeds,M,60000,"
    Nurse,Leeds,F,52000,

    """
  in_job = """
    Nurse,Leeds,F,51000
    Nurse,Leeds,M,54000
    ",Leeds,F,52000
    ",Leeds,M,53000

    """
  (line, header, rows) =
    each((3, "job,location,group,pay,note", in_note), (4, usual_header, in_job))
  expect_refusal(
    rows,
    "line {line}: a stray quote may have joined rows, since there's a line break between quotes, with enough commas for a whole row",
    header,
  )
}

test "a note may have several lines, many commas or a quote" with scenarios {
  rows: List<Text> = [
    "Nurse,Leeds,F,55000,\"nights, weekends,\nand on call, by rota\"\n",
    "Nurse,Leeds,M,51000,\"Mon, Tue, Wed, Thu, Fri\"\n",
    "Nurse,Leeds,F,40000,\"\"\"\"\n",
    "Nurse,Leeds,M,60000,\n",
    "Nurse,Leeds,F,52000,\n",
  ]
  expected = """
    Compared       1 set, 5 people
    No comparison  0 sets, 0 people
    Gap            F ranks lower overall, with a rank sum 1 below what's expected
    Reassignments  8 of 10 give a gap at least as large, in either direction
    Probability    0.8
    Threshold      0.05
    Result         Not flagged: the exact probability is above the threshold

    Sets where F ranks lower, largest contribution first
    Job    Location  F  M  F rank sum  Expected  Gap
    Nurse  Leeds     3  2           8         9    1

    {caution}
    """
  expect_report(rows, "--threshold 0.05", expected, header: "job,location,group,pay,note")
}

test "a row that has lost its group cell is refused without its pay" with scenarios {
  rows = """
    Nurse,Leeds,F,"$51,000.00",500
    Nurse,Leeds,f,"$51,500.00",500
    Nurse,Leeds,M,"$52,000.00",500
    Nurse,Leeds,M,"$52,500.00",500
    Nurse,Leeds,"$53,250.75",500,

    """
  expect_refusal(
    rows,
    "line 6: this is a third group label, after those on lines 2 and 4",
    header: "job,location,group,pay,bonus",
  )
}

test "swapped columns are refused without anyone's pay" with scenarios {
  expect_refusal(
    "Nurse,Leeds,51000,1\nNurse,Leeds,51000,2\n",
    "there have to be two group labels, but every row has the same one",
  )
}

test "names that look the same don't split a team" with scenarios {
  rows = [
    csv_rows("Nurse - ICU,St John's", "50000", ""),
    csv_rows("Nurse - ICU\u{1f},St John's", "51000", ""),
    csv_rows("Nurse – ICU,St John’s", "52000", ""),
    csv_rows("Nur\u{7f}se\t- ICU,St John‘s", "53000", ""),
    csv_rows("Nurse - ICU,St John’s", "", "54000"),
    csv_rows("Nurse - ICU\u{1f},St John’s", "", "55000"),
    csv_rows("Nurse – ICU,St John's", "", "56000"),
    csv_rows("Nur\u{7f}se\t- ICU,St John's", "", "57000"),
  ]
  expect_report(
    rows,
    "--threshold 0.05",
    """
      Compared       1 set, 8 people
      No comparison  0 sets, 0 people
      Gap            F ranks lower overall, with a rank sum 8 below what's expected
      Reassignments  2 of 70 give a gap at least as large, in either direction
      Probability    0.0285715 (rounded up)
      Threshold      0.05
      Result         Flagged: the exact probability is at or below the threshold

      Sets where F ranks lower, largest contribution first
      Job          Location   F  M  F rank sum  Expected  Gap
      Nurse - ICU  St John's  4  4          10        18    8

      {caution}
      """,
  )
}

test "capitals don't decide the order of sets" with scenarios {
  rows = [
    csv_rows("Zoo keeper,Leeds", "30000", "31000"),
    csv_rows("analyst,Leeds", "40000", ""),
    csv_rows("Analyst,Leeds", "", "41000"),
    csv_rows("Cook,York", "25000", ""),
    csv_rows("Cook,oslo", "", "26000"),
    csv_rows("buyer,York", "35000", ""),
  ]
  expect_report(
    rows,
    "--threshold 0.05 --top 1",
    """
      Compared       2 sets, 4 people
      No comparison  3 sets, 3 people
      Gap            F ranks lower overall, with a rank sum 1 below what's expected
      Reassignments  2 of 4 give a gap at least as large, in either direction
      Probability    0.5
      Threshold      0.05
      Result         Not flagged: the exact probability is above the threshold

      Sets where F ranks lower, largest contribution first
      Job      Location  F  M  F rank sum  Expected  Gap
      analyst  Leeds     1  1           1       1.5  0.5
      and 1 more, with a total gap of 0.5

      Sets that offer no comparison
      Job    Location  F  M  Reason
      buyer  York      1  0  everyone is in group F
      Cook   oslo      0  1  everyone is in group M
      Cook   York      1  0  everyone is in group F

      {caution}
      """,
  )
}

test "pay on the wrong scale gets a warning, and is still ranked as it's written" with scenarios {
  expect_report(
    [csv_rows("Packer,Berlin", "€950 €951 €952 €953", "€1.200 €1.201 €1.202 €1.203")],
    "--threshold 0.05",
    """
      Compared       1 set, 8 people
      No comparison  0 sets, 0 people
      Gap            M ranks lower overall, with a rank sum 8 below what's expected
      Reassignments  2 of 70 give a gap at least as large, in either direction
      Probability    0.0285715 (rounded up)
      Threshold      0.05
      Result         Flagged: the exact probability is at or below the threshold

      Sets where M ranks lower, largest contribution first
      Job     Location  F  M  M rank sum  Expected  Gap
      Packer  Berlin    4  4          10        18    8

      {caution}
      """,
    warnings: pay_warning(5, 6),
  )
}

test "a zero gets a warning even if it's set aside, and exactly twenty times doesn't"
    with scenarios {
  rows = """
    Cook,Oslo,F,2000
    Cook,Oslo,M,40000
    ,,,
    Nurse,Leeds,F,51000
    Nurse,Leeds,M,0
    Nurse,Leeds,M,54000
    Nurse,Leeds,M,0.00
    Nurse,Leeds,F,"£54,000"

    """
  expect_report(
    [rows],
    "--threshold 0.05 --max-set 4",
    """
      Compared       1 set, 2 people
      No comparison  0 sets, 0 people
      Set aside      1 set, 5 people
      Gap            F ranks lower overall, with a rank sum 0.5 below what's expected
      Reassignments  2 of 2 give a gap at least as large, in either direction
      Probability    1
      Threshold      0.05
      Result         Not flagged: the exact probability is above the threshold

      Sets where F ranks lower, largest contribution first
      Job   Location  F  M  F rank sum  Expected  Gap
      Cook  Oslo      1  1           1       1.5  0.5

      Sets of more than 4 people, set aside and not tested
      Job    Location  F  M  Gap  Ranks lower
      Nurse  Leeds     2  3  1.5  M

      {caution}
      """,
    warnings: pay_warning(7, 6),
  )
}

// These are on both sides of twenty times each other, and some are one amount written in two ways.
table Amount   | written: Str | cents: Int {
  nothing      | "0"          | 0
  no_cents     | "0.00"       | 0
  under_one    | ".99"        | 99
  one          | "€1"         | 100
  twenty       | "20"         | 2000
  twenty_again | "20.0"       | 2000
  over_twenty  | "20.01"      | 2001
  salary       | "\"52,000\"" | 5_200_000
}

// These are in the order to be listed.
table Workplace    | cells: Str {
  analysts_in_oslo | "analyst,oslo"
  analysts_in_york | "analyst,York"
  keepers_in_oslo  | "Zoo keeper,oslo"
}

data Entry { workplace: Workplace, is_woman: Bool, amount: Amount }
type Entries = List<Entry> where 2 <= it.size <= 16

// The model follows "Pay on the wrong scale" in README.md, and calls nothing of the program's.
fn expected_warning(entries: [Entry], workplace: Workplace) -> Text? {
  set = entries.filter(entry => entry.workplace == workplace)
  if set.all(entry => entry.is_woman) or set.all(entry => not entry.is_woman) { return none }
  cents =
    entries.map(entry => if entry.workplace == workplace { some(entry.amount.cents) } else { none })
  highest = try set.map(entry => entry.amount.cents).max()
  lowest = try set.map(entry => entry.amount.cents).min()
  if highest <= 20 * lowest { return none }
  pay_warning(2 + try cents.find(highest), 2 + try cents.find(lowest))
}

test "just the sets whose pay is far apart get warnings, in order" (entries: Entries)
    with scenarios {
  if entries.all(entry => entry.is_woman == entries[0].is_woman) { return }  // That's refused.
  rows = entries.map(
    entry => "{entry.workplace.cells},{if entry.is_woman { "F" } else { "M" }},{entry.amount.written}\n"
  )
  expected = Workplace.all.filter_map(workplace => expected_warning(entries, workplace)).join("")
  with_tool(() => {
    for options in ["", "--weighted --max-set 2 --top 1"] {
      result = run_on(rows, "--threshold 0.05 {options}")
      expect result.exit_code == 0 and result.stderr == expected
    }
  })
}
