// Files with stray quotes, cells in the wrong column or several spellings of a name.
import server/scenarios
import ../main { caution, csv_rows, expect_refusal, expect_report, usual_header }

fn joined_rows(line: Int) -> Text {
  "line {line}: a stray quote may have joined rows, since there's a line break between quotes, with enough commas for a whole row"
}

test "two stray quotes never lose the people between them" with scenarios {
  in_note = """
    Nurse,Leeds,F,55000,nights
    Nurse,Leeds,M,51000,"
    Nurse,Leeds,F,40000,
    Nurse,Leeds,M,60000,"
    Nurse,Leeds,F,52000,

    """
  in_job = """
    Nurse,Leeds,F,51000
    Nurse,Leeds,M,54000
    ",Leeds,F,52000
    ",Leeds,M,53000

    """
  (line, header, rows) =
    each((3, "job,location,group,pay,note", in_note), (4, usual_header, in_job))
  expect_refusal(rows, joined_rows(line), header)
}

test "four ditto marks don't make one person of two" with scenarios {
  rows = """
    Nurse,Leeds,F,51000
    ",",",52000
    Nurse,",M,53000
    Nurse,Leeds,M,54000

    """
  expect_refusal(rows, joined_rows(3))
}

test "a note may have several lines, many commas or a quote" with scenarios {
  rows: List<Text> = [
    "Nurse,Leeds,F,55000,\"nights, weekends,\nand on call, by rota\"\n",
    "Nurse,Leeds,M,51000,\"Mon, Tue, Wed, Thu, Fri\"\n",
    "Nurse,Leeds,F,40000,\"\"\"\"\n",
    "Nurse,Leeds,M,60000,\n",
    "Nurse,Leeds,F,52000,\n",
  ]
  expected = """
    Compared       1 set, 5 people
    No comparison  0 sets, 0 people
    Gap            F ranks lower overall, with a rank sum 1 below what's expected
    Reassignments  8 of 10 give a gap at least as large, in either direction
    Probability    0.8
    Threshold      0.05
    Result         Not flagged: the exact probability is above the threshold

    Sets where F ranks lower, largest contribution first
    Job    Location  F  M  F rank sum  Expected  Gap
    Nurse  Leeds     3  2           8         9    1

    {caution}
    """
  expect_report(rows, "--threshold 0.05", expected, header: "job,location,group,pay,note")
}

test "a row that has lost its group cell is refused without its pay" with scenarios {
  rows = """
    Nurse,Leeds,F,"$51,000.00",500
    Nurse,Leeds,f,"$51,500.00",500
    Nurse,Leeds,M,"$52,000.00",500
    Nurse,Leeds,M,"$52,500.00",500
    Nurse,Leeds,"$53,250.75",500,

    """
  expect_refusal(
    rows,
    "line 6: this is a third group label, after those on lines 2 and 4",
    header: "job,location,group,pay,bonus",
  )
}

test "swapped columns are refused without anyone's pay" with scenarios {
  expect_refusal(
    "Nurse,Leeds,51000,1\nNurse,Leeds,51000,2\n",
    "there have to be two group labels, but every row has the same one",
  )
}

test "an export may have a byte-order mark, CR LF, and columns in any case and order"
    with scenarios {
  rows: List<Text> = [
    "31,1,Women,Leeds,\"Nurse, night\"\r\n",
    "32,2,men,Leeds,\"Nurse, night\"\r\n",
    "33,3,men,Leeds,\"Nurse, night\"\r\n",
    "23,4,Women,Oslo,\"Cook\"\r\n",
    "22,5,Women,Oslo,\"Cook\"\r\n",
    "21,6,men,Oslo,\"Cook\"\r\n",
  ]
  expect_report(
    rows,
    "--threshold 0.05 -",
    """
      Compared       2 sets, 6 people
      No comparison  0 sets, 0 people
      Gap            neither group ranks lower overall
      Reassignments  9 of 9 give a gap at least as large, in either direction
      Probability    1
      Threshold      0.05
      Result         Not flagged: the exact probability is above the threshold

      Sets where men ranks lower, largest contribution first
      Job   Location  men  Women  men rank sum  Expected  Gap
      Cook  Oslo        1      2             1         2    1

      Sets where Women ranks lower, largest contribution first
      Job           Location  men  Women  Women rank sum  Expected  Gap
      Nurse, night  Leeds       2      1               1         2    1

      {caution}
      """,
    header: "\u{feff}Pay,id, Group ,LOCATION,job\r",
  )
}

test "two spellings of one label aren't two groups" with scenarios {
  expect_refusal(
    "Nurse,Leeds,F,51000\nNurse,Leeds,f,52000\n",
    "there have to be two group labels, but every row has the same one",
  )
}

test "names that look the same don't split a team" with scenarios {
  rows = [
    csv_rows("Nurse - ICU,St John's", "50000", ""),
    csv_rows("Nurse - ICU\u{1f},St John's", "51000", ""),
    csv_rows("Nurse – ICU,St John’s", "52000", ""),
    csv_rows("Nur\u{7f}se\t- ICU,St John‘s", "53000", ""),
    csv_rows("Nurse - ICU,St John’s", "", "54000"),
    csv_rows("Nurse - ICU\u{1f},St John’s", "", "55000"),
    csv_rows("Nurse – ICU,St John's", "", "56000"),
    csv_rows("Nur\u{7f}se\t- ICU,St John's", "", "57000"),
  ]
  expect_report(
    rows,
    "--threshold 0.05",
    """
      Compared       1 set, 8 people
      No comparison  0 sets, 0 people
      Gap            F ranks lower overall, with a rank sum 8 below what's expected
      Reassignments  2 of 70 give a gap at least as large, in either direction
      Probability    0.0285715 (rounded up)
      Threshold      0.05
      Result         Flagged: the exact probability is at or below the threshold

      Sets where F ranks lower, largest contribution first
      Job          Location   F  M  F rank sum  Expected  Gap
      Nurse - ICU  St John's  4  4          10        18    8

      {caution}
      """,
  )
}

test "capitals don't decide the order of sets" with scenarios {
  rows = [
    csv_rows("Zoo keeper,Leeds", "30000", "31000"),
    csv_rows("analyst,Leeds", "40000", ""),
    csv_rows("Analyst,Leeds", "", "41000"),
    csv_rows("Cook,York", "25000", ""),
    csv_rows("Cook,oslo", "", "26000"),
    csv_rows("buyer,York", "35000", ""),
  ]
  expect_report(
    rows,
    "--threshold 0.05 --top 1",
    """
      Compared       2 sets, 4 people
      No comparison  3 sets, 3 people
      Gap            F ranks lower overall, with a rank sum 1 below what's expected
      Reassignments  2 of 4 give a gap at least as large, in either direction
      Probability    0.5
      Threshold      0.05
      Result         Not flagged: the exact probability is above the threshold

      Sets where F ranks lower, largest contribution first
      Job      Location  F  M  F rank sum  Expected  Gap
      analyst  Leeds     1  1           1       1.5  0.5
      and 1 more, with a total gap of 0.5

      Sets that offer no comparison
      Job    Location  F  M  Reason
      buyer  York      1  0  everyone is in group F
      Cook   oslo      0  1  everyone is in group M
      Cook   York      1  0  everyone is in group F

      {caution}
      """,
  )
}
