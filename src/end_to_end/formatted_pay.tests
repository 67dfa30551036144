// Pay with currency signs and commas.
import server/scenarios
import ../main { caution, expect_refusal, expect_report, pay_warning }

test "pay is read as a spreadsheet formats it, in several currencies" with scenarios {
  rows = """
    Engineer,Austin,F,"$98,500.00"
    Engineer,Austin,F,"$99,999.99"
    Engineer,Austin,M,"$100,000.00"
    Engineer,Austin,M,"$112,250.00"
    Engineer,Berlin,F,"€68,000"
    Engineer,Berlin,M,"€71,500"
    Engineer,Berlin,M,"€74,000"
    Engineer,Tokyo,F,"¥9,800,000"
    Engineer,Tokyo,M,"¥10,200,000"
    Support,Leeds,F,£ 18.75
    Support,Leeds,M,£ 19.10
    Support,Leeds,M,£ 18.80

    """
  expect_report(
    [rows],
    "--threshold 0.05",
    """
      Compared       4 sets, 12 people
      No comparison  0 sets, 0 people
      Gap            F ranks lower overall, with a rank sum 4.5 below what's expected
      Reassignments  2 of 108 give a gap at least as large, in either direction
      Probability    0.0185186 (rounded up)
      Threshold      0.05
      Result         Flagged: the exact probability is at or below the threshold

      Sets where F ranks lower, largest contribution first
      Job       Location  F  M  F rank sum  Expected  Gap
      Engineer  Austin    2  2           3         5    2
      Engineer  Berlin    1  2           1         2    1
      Support   Leeds     1  2           1         2    1
      Engineer  Tokyo     1  1           1       1.5  0.5

      {caution}
      """,
  )
}

test "formatted and plain pay may be mixed" with scenarios {
  rows = """
    Analyst,Austin,F,"$52,000.00"
    Analyst,Austin,M,$ 52000
    Analyst,Austin,M,52000
    Analyst,Austin,F,"52,000"
    Buyer,Berlin,F,€1.200
    Buyer,Berlin,M,"€1,200"
    Buyer,Berlin,F,€950
    Buyer,Berlin,M,1200.0

    """
  expect_report(
    [rows],
    "--threshold 1/3",
    """
      Compared       1 set, 4 people
      No comparison  1 set, 4 people
      Gap            F ranks lower overall, with a rank sum 2 below what's expected
      Reassignments  2 of 6 give a gap at least as large, in either direction
      Probability    0.333334 (rounded up)
      Threshold      1/3
      Result         Flagged: the exact probability is at or below the threshold

      Sets where F ranks lower, largest contribution first
      Job    Location  F  M  F rank sum  Expected  Gap
      Buyer  Berlin    2  2           3         5    2

      Sets that offer no comparison
      Job      Location  F  M  Reason
      Analyst  Austin    2  2  everyone has the same pay

      {caution}
      """,
    warnings: pay_warning(7, 6),
  )
}

test "formatted pay keeps its last digit, with both options" with scenarios {
  rows = """
    Counsel,Leeds,F,"£1,250,000.5"
    Counsel,Leeds,M,"£1,250,000.500000000000000000001"
    Driver,Austin,F,$.50
    Driver,Austin,M,$0
    Driver,Austin,M,"$1,000"
    Packer,Tokyo,F,"¥1,100"
    Packer,Tokyo,F,¥990
    Packer,Tokyo,M,"¥1,100"
    Packer,Tokyo,M,"¥1,250"

    """
  expect_report(
    [rows],
    "--threshold 0.05 --weighted --max-set 3",
    """
      Compared       2 sets, 5 people
      No comparison  0 sets, 0 people
      Set aside      1 set, 4 people
      Weights        120 / (people in the set + 1), rounded, and at least 1
      Gap            F ranks lower overall, with a weighted rank sum 20 below what's expected
      Reassignments  4 of 6 give a gap at least as large, in either direction
      Probability    0.666667 (rounded up)
      Threshold      0.05
      Result         Not flagged: the exact probability is above the threshold

      Sets where F ranks lower, largest contribution first
      Job      Location  F  M  F rank sum  Expected  Gap  Weight  Weighted gap
      Counsel  Leeds     1  1           1       1.5  0.5      40            20

      Sets of more than 3 people, set aside and not tested
      Job     Location  F  M  Gap  Ranks lower
      Packer  Tokyo     2  2  1.5  F

      {caution}
      """,
    warnings: pay_warning(6, 5),
  )
}

test "bad pay is refused by its line, with the forms that are accepted" with scenarios {
  (line, rows) = each(
    (3, "Analyst,Berlin,F,€19.50\nAnalyst,Berlin,M,\"€18,75\"\n"),
    (4, "Analyst,Berlin,F,\"10,500\"\nAnalyst,Berlin,M,0.5\nAnalyst,Berlin,M,\"0,500\"\n"),
    (3, "Analyst,Berlin,F,\"€52,000.50\"\nAnalyst,Berlin,M,\"€52.000,50\"\n"),
    (4, "Analyst,Austin,F,$500\nAnalyst,Austin,M,$600\nAnalyst,Austin,M,$\n"),
  )
  expect_refusal(
    rows,
    "line {line}: pay has to be a number. It may begin with one currency sign ($, €, £ or ¥) and spaces, and may have commas between thousands and a point before decimals",
  )
}

test "pay with a comma needs its quotes" with scenarios {
  expect_refusal(
    "Analyst,Austin,F,\"$51,000\"\nAnalyst,Austin,M,$52,000\n",
    "a row has a different number of cells than the header, on line 3",
  )
}

// By the bare numbers, F would rank lower, although she's paid more.
test "two currencies are never ranked together" with scenarios {
  expect_refusal(
    "Engineer,Remote,F,\"$100,000\"\nEngineer,Remote,M,\"¥9,800,000\"\n",
    "line 3: pay has a different currency sign from line 2, in the same job and location. Nothing is converted, so they can't be ranked together",
  )
}

const two_currencies_in_one_group = """
  Engineer,Remote,F,"$100,000"
  Engineer,Remote,F,"¥9,800,000"
  Cook,Oslo,M,25000

  """

test "a set with only one group may have two currencies" with scenarios {
  expect_report(
    [two_currencies_in_one_group],
    "--threshold 0.05",
    """
      Compared       0 sets, 0 people
      No comparison  2 sets, 3 people
      Threshold      0.05
      Result         Not flagged: no set offers a comparison

      Sets that offer no comparison
      Job       Location  F  M  Reason
      Cook      Oslo      0  1  everyone is in group M
      Engineer  Remote    2  0  everyone is in group F

      """,
  )
}

test "two currencies in one group are refused once the other group joins the set" with scenarios {
  expect_refusal(
    "{two_currencies_in_one_group}Engineer,Remote,M,90000\n",
    "line 3: pay has a different currency sign from line 2, in the same job and location. Nothing is converted, so they can't be ranked together",
  )
}
