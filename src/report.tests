import ./method { Method }
import ./threshold { Threshold }

fn report_on(
  rows: Str,
  top: Top = 10,
  all_digits: Bool = false,
  method: Method = Method {},
) -> Text {
  read = roster.read("job,location,group,pay\n{rows}")
  limit = Threshold.read("0.05") else panic("that's a threshold")
  write(read, review.run(sets.split(read.people), limit, method), Detail { top, all_digits })
}

// Returns that many sets of two people, where F is paid less.
fn pairs(count: Size) -> Text {
  List.filled_by(count, at => "Job {at},Oslo,F,1\nJob {at},Oslo,M,2\n").join("")
}

const mixed = """
  Cook,Rio,F,9
  Cook,Rio,M,8
  Nurse,Rio,F,5
  Nurse,Rio,F,4
  Nurse,Rio,M,4
  Nurse,Rio,M,3
  Pilot,Rio,F,1
  Pilot,Rio,M,2
  Clerk,Oslo,M,7
  Guard,Oslo,F,2
  Guard,Oslo,M,2.0
  """

// The gaps are ±0.5, ±0.5 and one of -1.5, -1.5, 0, 0, 1.5 and 1.5. With ±1.5, three of the four
// ways to label the pairs keep the total at least 1.5 from zero.
test "a report shows both directions, and the sets with no comparison" {
  expect report_on(mixed) == """
    Compared       3 sets, 8 people
    No comparison  2 sets, 3 people
    Gap            M ranks lower overall, with a rank sum 1.5 below what's expected
    Reassignments  12 of 24 give a gap at least as large, in either direction
    Probability    0.5
    Threshold      0.05
    Result         Not flagged: the exact probability is above the threshold

    Sets where M ranks lower, largest contribution first
    Job    Location  F  M  M rank sum  Expected  Gap
    Nurse  Rio       2  2         3.5         5  1.5
    Cook   Rio       1  1           1       1.5  0.5

    Sets where F ranks lower, largest contribution first
    Job    Location  F  M  F rank sum  Expected  Gap
    Pilot  Rio       1  1           1       1.5  0.5

    Sets that offer no comparison
    Job    Location  F  M  Reason
    Clerk  Oslo      0  1  everyone is in group M
    Guard  Oslo      1  1  everyone has the same pay

    {caution}
    """
}

test "with nothing to compare, there's no probability" {
  expect report_on("Cook,Rio,F,1\nCook,Oslo,M,9") == """
    Compared       0 sets, 0 people
    No comparison  2 sets, 2 people
    Threshold      0.05
    Result         Not flagged: no set offers a comparison

    Sets that offer no comparison
    Job   Location  F  M  Reason
    Cook  Oslo      0  1  everyone is in group M
    Cook  Rio       1  0  everyone is in group F

    """
}

test "gaps that cancel are still listed" {
  text = report_on("{pairs(1)}Cook,Rio,F,2\nCook,Rio,M,1")
  expect text.contains("neither group ranks lower overall") and text.contains("Probability    1\n")
  expect text.contains("where F ranks lower") and text.contains("where M ranks lower")
}

test "six pairs that agree are flagged, and five aren't" {
  expect report_on(pairs(6)).contains("Result         Flagged")
  expect report_on(pairs(5)).contains("Result         Not flagged")
}

test "a character that can't be seen doesn't hide a gap" {
  location = each("New\u{a0}York", "New York\u{200e}")
  text = report_on("{pairs(5)}Cook,New York,F,1\nCook,{location},M,2")
  expect text.contains("Result         Flagged")
}

test "sets beyond the top few are added up" {
  text = report_on(pairs(5), top: 2)
  expect text.contains("Job 1") and not text.contains("Job 2")
  expect text.contains("\nand 3 more, with a total gap of 1.5\n")
}

// F is 0.5 behind in the pair, which weighs 40. M is 1 behind among the cooks, who weigh 15.
test "weights can change the group that's named, and then its table comes first" {
  rows = pairs(1) + "Cook,Rio,F,5\n" + [1, 2, 3, 4, 6, 7].map(pay => "Cook,Rio,M,{pay}\n").join("")
  (is_weighted, lower) = each((false, "M"), (true, "F"))
  text = report_on(rows, method: Method { is_weighted })
  expect text.contains(" {lower} ranks lower overall")
  expect text.cut_text("Sets where ").1 is some(rest) and rest.starts_with(lower)
}

test "every set that's set aside is listed, however few contributors are" {
  rows = ["Pilot", "Cook", "Nurse"].map(job => "{job},Rio,F,1\n{job},Rio,M,2\n{job},Rio,M,3\n")
  text = report_on(rows.join(""), top: 1, method: Method { max_set: 2 })
  expect table_under(text, "Sets of more than 2 people, set aside and not tested")[1..]
    == ["Cook Rio 1 2 1 F", "Nurse Rio 1 2 1 F", "Pilot Rio 1 2 1 F"]
}

test "a large set that offers no comparison isn't said to be set aside" {
  text = report_on("Cook,Rio,F,1\nCook,Rio,M,1\nCook,Rio,M,1", method: Method { max_set: 2 })
  expect text.contains("Set aside      0 sets, 0 people\n")
  expect text.contains("Not flagged: no set offers a comparison\n")
}

test "long counts are printed on request" {
  expect report_on(pairs(100)).contains("counted exactly, to 31 digits")
  expect report_on(pairs(100), all_digits: true).contains(" 2 of 1267650600228229401496703205376 ")
}

test "names can't add lines or terminal codes to the report" {
  text = report_on("\"a\nResult\",\u{1b}[2J,\"F\nResult\",1\n\"a\nResult\",\u{1b}[2J,M,2")
  expect text.count("\nResult") == 1 and not text.contains("\u{1b}")
}

test "a label with a direction mark is shown the same way throughout" {
  mark = each("\u{200e}", "\u{200f}", "\u{61c}")
  expect report_on("Cook,Rio,F{mark},1\nCook,Rio,M,2") == report_on("Cook,Rio,F,1\nCook,Rio,M,2")
}

// The cases aren't in alphabetical order, and there are few, so that ties and large sets are
// common.
type Job = nurse | cook | pilot
type Label = women | men
type Pay = Int where 1 <= it <= 5
data Row { job: Job, label: Label, pay: Pay }
type Rows = List<Row> where 2 <= it.size <= 24
type SmallLimit = Int where 2 <= it <= 9

// The model works from the rows alone, and calls nothing of the program's. Halves are exact floats.
fn rank_sum(set: [Row], label: Label) -> F64 {
  set
    .filter(row => row.label == label)
    .sum(
      row => F64(
        set.count(other => other.pay < row.pay) + set.count(other => other.pay <= row.pay) + 1
      ) / 2.0
    )
}

fn headcount(set: [Row], label: Label) -> Int { set.count(row => row.label == label) }

fn shortfall(set: [Row], label: Label) -> F64 {
  F64(headcount(set, label) * (set.size + 1)) / 2.0 - rank_sum(set, label)
}

fn weight(set: [Row], is_weighted: Bool) -> F64 {
  if is_weighted { max((120.0 / F64(set.size + 1)).round(), 1.0) } else { 1.0 }
}

fn is_set_aside(set: [Row], max_set: SmallLimit?) -> Bool {
  limit = max_set else return false
  set.size > limit
    and set.any(row => row.label != set[0].label)
    and set.any(row => row.pay != set[0].pay)
}

fn first_cells(set: [Row]) -> Text {
  "{set[0].job.name} Rio {headcount(set, :men)} {headcount(set, :women)}"
}

fn expected_contributors(by_job: [List<Row>], label: Label, is_weighted: Bool) -> List<Text> {
  behind = by_job.filter(set => shortfall(set, label) > 0.0)
  if behind.is_empty() { return [] }
  more_headings = if is_weighted { " Weight Weighted gap" } else { "" }
  var lines: List<Text> = [
    "Job Location men women {label.name} rank sum Expected Gap{more_headings}",
  ]
  for set in behind.sorted_by(set => -shortfall(set, label) * weight(set, is_weighted)) {
    (actual, gap) = (rank_sum(set, label), shortfall(set, label))
    more_cells = if is_weighted { " {weight(set, true)} {gap * weight(set, true)}" } else { "" }
    lines.push("{first_cells(set)} {actual} {actual + gap} {gap}{more_cells}")
  }

  lines
}

fn expected_set_aside(set_aside: [List<Row>]) -> List<Text> {
  var lines = List<Text>()
  for set in set_aside {
    lower = Label.all.first_where(label => shortfall(set, label) > 0.0)?.name else "neither"
    lines.push("{first_cells(set)} {shortfall(set, :men).abs()} {lower}")
  }

  if not lines.is_empty() { lines.insert(0, "Job Location men women Gap Ranks lower") }
  lines
}

fn expected_obstacles(by_job: [List<Row>]) -> List<Text> {
  var lines = List<Text>()
  for set in by_job {
    if set.all(row => row.label == set[0].label) {
      lines.push("{first_cells(set)} everyone is in group {set[0].label.name}")
    } else if set.all(row => row.pay == set[0].pay) {
      lines.push("{first_cells(set)} everyone has the same pay")
    }
  }

  if not lines.is_empty() { lines.insert(0, "Job Location men women Reason") }
  lines
}

// Returns the table's lines, with one space between cells.
fn table_under(text: Str, heading: Str) -> List<Text> {
  (_, some(rest)) = text.cut_text("\n{heading}\n") else return []
  rest.cut_text("\n\n").0.lines().map(line => line.words().list().join(" "))
}

test "each group that's named, and each number in a table, is what the rows give" (
  rows: Rows,
  is_weighted: Bool,
  max_set: SmallLimit?,
) {
  if rows.all(row => row.label == rows[0].label) { return }  // Such a file is refused.
  file = rows.map(row => "{row.job.name},Rio,{row.label.name},{row.pay}\n").join("")
  text =
    report_on(file, method: Method { is_weighted, max_set: max_set.map(limit => MaxSet(limit)) })
  by_job = rows.sorted_by(row => row.job.name).group_by(row => row.job).values()
  kept = by_job.filter(set => not is_set_aside(set, max_set))
  measure = if is_weighted { "weighted rank sum" } else { "rank sum" }
  for label in Label.all {
    gap = kept.sum(set => shortfall(set, label) * weight(set, is_weighted))
    expect text.contains(" {label.name} ranks lower overall") == (gap > 0.0)
    expect text.contains("neither group ranks lower") == (gap == 0.0 and text.contains("\nGap "))
    if gap > 0.0 { expect text.contains("with a {measure} {gap} below") }
    expect table_under(text, "Sets where {label.name} ranks lower, largest contribution first")
      == expected_contributors(kept, label, is_weighted)
  }

  expect table_under(text, "Sets that offer no comparison") == expected_obstacles(by_job)
  expect text.contains("\nSet aside ") == (max_set is not none)
  if max_set is some(limit) {
    expect table_under(text, "Sets of more than {limit} people, set aside and not tested")
      == expected_set_aside(by_job.filter(set => is_set_aside(set, max_set)))
  }
}

// Each name has two spellings. They're in the order to be listed, which isn't that of their bytes.
const spellings: List<[Text; 2]> = [
  ["a", "A"],
  ["a b", "A\u{a0}B"],
  ["a'b", "A’B"],
  ["a-b", "A–B"],
  ["ab", "\u{200b}AB"],
  ["z", "\u{1f}Z"],
]

type NameAt = Int where 0 <= it < 6

// Returns the job and location in each row of the report's tables, as positions in `spellings`.
fn listed_sets(text: Str) -> List<(Int, Int)> {
  text.replace("\u{fffd}", "\u{1f}").lines().filter_map(line => {
    cells =
      line.split_text("  ").filter_map(cell => spellings.find_where(both => both.has(cell.trim())))
    if cells is [job, location] { some((job, location)) } else { none }
  })
}

test "each table lists equal sets by job and then location, however they're spelled" (
  drawn: List<(NameAt, NameAt, Bool)>,
) {
  if drawn.is_empty() { return }  // Such a file is refused.

  // These sets contribute equally, are set aside, or offer no comparison.
  members = each("F,1 M,2", "F,1 M,2 M,3", "F,1 M,1")
  var rows = "", expected = Set<(Int, Int)>()
  for (job, location, is_untidy) in drawn {
    if not expected.add((job, location)) { continue }
    for member in members.words() {
      rows.add("{spellings[job][Int(is_untidy)]},{spellings[location][Int(is_untidy)]},{member}\n")
    }
  }

  text = report_on(rows, top: expected.size, method: Method { max_set: 2 })
  expect listed_sets(text) == expected.keys().sorted()
}
