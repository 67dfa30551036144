// The warnings about pay on the wrong scale and about time.
import server/scenarios
import ../main { caution, csv_rows, expect_report, pay_warning, run_on, with_tool }

test "a large set gets a warning, and is still counted exactly" with scenarios {
  with_tool(() => {
    rows = "Agent,Rio,F,1\n".repeat(101) + "Agent,Rio,M,1\n".repeat(100) + "Agent,Rio,M,2\n"
    result = run_on([rows], "--threshold 0.05")
    expect result.stderr
      == "paygap: Agent in Rio has 202 people, so an exact count may take much time and memory (--max-set can set it aside)\n"
    expect result.exit_code == 0 and result.stdout.contains("Probability    1\n")
  })
}

test "a large set gets no warning once it's set aside" with scenarios {
  with_tool(() => {
    rows = [csv_rows("Agent,Rio", "1 ".repeat(101), "1 ".repeat(100) + "2")]
    expect run_on(rows, "--threshold 0.05 --max-set 202").stderr.contains("has 202 people")
    result = run_on(rows, "--threshold 0.05 --max-set 201")
    expect result.stderr == "" and result.stdout.contains("Set aside      1 set, 202 people\n")
  })
}

test "every warning about pay comes before any about time" with scenarios {
  with_tool(() => {
    rows = [
      csv_rows("Agent,Rio", "1 ".repeat(101), "1 ".repeat(100) + "2"),
      csv_rows("Cook,Rio", "0", "1"),
    ]
    expect run_on(rows, "--threshold 0.05").stderr
      .starts_with("{pay_warning(205, 204)}paygap: Agent in Rio has 202 people")
  })
}

test "pay on the wrong scale gets a warning, and is still ranked as it's written" with scenarios {
  expect_report(
    [csv_rows("Packer,Berlin", "€950 €951 €952 €953", "€1.200 €1.201 €1.202 €1.203")],
    "--threshold 0.05",
    """
      Compared       1 set, 8 people
      No comparison  0 sets, 0 people
      Gap            M ranks lower overall, with a rank sum 8 below what's expected
      Reassignments  2 of 70 give a gap at least as large, in either direction
      Probability    0.0285715 (rounded up)
      Threshold      0.05
      Result         Flagged: the exact probability is at or below the threshold

      Sets where M ranks lower, largest contribution first
      Job     Location  F  M  M rank sum  Expected  Gap
      Packer  Berlin    4  4          10        18    8

      {caution}
      """,
    warnings: pay_warning(5, 6),
  )
}

test "a zero gets a warning even if it's set aside, and exactly twenty times doesn't"
    with scenarios {
  rows = """
    Cook,Oslo,F,2000
    Cook,Oslo,M,40000
    ,,,
    Nurse,Leeds,F,51000
    Nurse,Leeds,M,0
    Nurse,Leeds,M,54000
    Nurse,Leeds,M,0.00
    Nurse,Leeds,F,"£54,000"

    """
  expect_report(
    [rows],
    "--threshold 0.05 --max-set 4",
    """
      Compared       1 set, 2 people
      No comparison  0 sets, 0 people
      Set aside      1 set, 5 people
      Gap            F ranks lower overall, with a rank sum 0.5 below what's expected
      Reassignments  2 of 2 give a gap at least as large, in either direction
      Probability    1
      Threshold      0.05
      Result         Not flagged: the exact probability is above the threshold

      Sets where F ranks lower, largest contribution first
      Job   Location  F  M  F rank sum  Expected  Gap
      Cook  Oslo      1  1           1       1.5  0.5

      Sets of more than 4 people, set aside and not tested
      Job    Location  F  M  Gap  Ranks lower
      Nurse  Leeds     2  3  1.5  M

      {caution}
      """,
    warnings: pay_warning(7, 6),
  )
}

// These are on both sides of twenty times each other, and some are one amount written in two ways.
table Amount   | written: Str | cents: Int {
  nothing      | "0"          | 0
  no_cents     | "0.00"       | 0
  under_one    | ".99"        | 99
  one          | "€1"         | 100
  twenty       | "20"         | 2000
  twenty_again | "20.0"       | 2000
  over_twenty  | "20.01"      | 2001
  salary       | "\"52,000\"" | 5_200_000
}

// These are in the order to be listed.
table Workplace    | cells: Str {
  analysts_in_oslo | "analyst,oslo"
  analysts_in_york | "analyst,York"
  keepers_in_oslo  | "Zoo keeper,oslo"
}

data Entry { workplace: Workplace, is_woman: Bool, amount: Amount }
type Entries = List<Entry> where 2 <= it.size <= 16

// The model follows "Pay on the wrong scale" in README.md, and calls nothing of the program's.
fn expected_warning(entries: [Entry], workplace: Workplace) -> Text? {
  set = entries.filter(entry => entry.workplace == workplace)
  if set.all(entry => entry.is_woman) or set.all(entry => not entry.is_woman) { return none }
  cents =
    entries.map(entry => if entry.workplace == workplace { some(entry.amount.cents) } else { none })
  highest = try set.map(entry => entry.amount.cents).max()
  lowest = try set.map(entry => entry.amount.cents).min()
  if highest <= 20 * lowest { return none }
  pay_warning(2 + try cents.find(highest), 2 + try cents.find(lowest))
}

test "just the sets whose pay is far apart get warnings, in order" (entries: Entries)
    with scenarios {
  if entries.all(entry => entry.is_woman == entries[0].is_woman) { return }  // That's refused.
  rows = entries.map(
    entry => "{entry.workplace.cells},{if entry.is_woman { "F" } else { "M" }},{entry.amount.written}\n"
  )
  expected = Workplace.all.filter_map(workplace => expected_warning(entries, workplace)).join("")
  with_tool(() => {
    for options in ["", "--weighted --max-set 2 --top 1"] {
      result = run_on(rows, "--threshold 0.05 {options}")
      expect result.exit_code == 0 and result.stderr == expected
    }
  })
}
