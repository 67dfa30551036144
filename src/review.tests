import ./method { MaxSet }
import ./people { Person }
import ./samples { person, team }

// There are few of each, so that sets of several people and ties are common.
type Job = cook | nurse
type Location = oslo | rio
type Pay = Int where 1 <= it <= 4
data Row { job: Job, location: Location, is_first: Bool, pay: Pay }
type Rows = List<Row> where it.size <= 11
type SmallLimit = Int where 2 <= it <= 5
data Options { is_weighted: Bool, max_set: SmallLimit? }

fn run_at(people: [Person], threshold: Str, method: Method = Method {}) -> Review {
  run(
    sets.split(people),
    Threshold.read(threshold) else panic("a test's threshold is valid"),
    method,
  )
}

fn run_rows(rows: [Row], options: Options) -> Review {
  people = rows.map(
    row => person(
      row.job.name,
      row.location.name,
      if row.is_first { :first } else { :second },
      "{row.pay}",
    )
  )
  run_at(people, "1/4", Method {
    is_weighted: options.is_weighted,
    max_set: options.max_set.map(limit => MaxSet(limit)),
  })
}

// The model follows the spec's words, and calls nothing of the program's. Bit i of a labeling says
// whether row i has the first label.
fn has_label(labeling: Int, at: Int) -> Bool { (labeling >> at) & 1 == 1 }

fn colleagues(rows: [Row], row: Row) -> List<Int> {
  List
    .filled_by(rows.size, at => at)
    .filter(at => rows[at].job == row.job and rows[at].location == row.location)
}

// Returns twice the amount by which the row's mean position is above the middle of its set.
fn half_ranks_above_middle(rows: [Row], row: Row) -> Int {
  pays = colleagues(rows, row).map(at => rows[at].pay).sorted()
  positions =
    List.filled_by(pays.size, at => at + 1).filter(position => pays[position - 1] == row.pay)
  2 * positions.sum() / positions.size - (pays.size + 1)
}

// Returns how many times a set of this size counts in the overall gap.
fn times_counted(size: Int, options: Options) -> Int {
  if options.max_set is some(limit) and size > limit { return 0 }
  if not options.is_weighted { return 1 }
  max((120.0 / F64(size + 1)).round().to_int() else panic("a weight is small"), 1)
}

// Returns the gap under each labeling that keeps every set's number of first labels.
fn gaps_by_labeling(rows: [Row], options: Options) -> Map<Int, Int> {
  groups = rows.map(row => colleagues(rows, row))
  scores = rows.map(
    row => half_ranks_above_middle(rows, row) * times_counted(colleagues(rows, row).size, options)
  )
  var gaps = Map<Int, Int>()
  for labeling in 0..1 << rows.size {
    if groups.any(
      group => group.count(at => has_label(labeling, at)) != group.count(at => rows[at].is_first)
    ) {
      continue
    }

    var gap = 0
    for at, score in scores {
      if has_label(labeling, at) { gap += score }
    }

    gaps[labeling] = gap
  }

  gaps
}

test "matches trying every reassignment" (rows: Rows, options: Options) {
  var actual_labeling = 0
  for at, row in rows { actual_labeling += Int(row.is_first) << at }
  gaps = gaps_by_labeling(rows, options)
  as_large = gaps.count((_, gap) => gap.abs() >= gaps[actual_labeling].abs())
  expected = fraction.read_ratio("{as_large}/{gaps.size}") else panic("that's a ratio")

  review = run_rows(rows, options)
  expect review.gap == gaps[actual_labeling]
  expect review.probability.compare(expected) == 0
  expect review.is_flagged == (4 * as_large <= gaps.size)
}

test "swapping the labels and reversing the rows only turns the gap around" (
  rows: Rows,
  options: Options,
) {
  review = run_rows(rows, options)
  mirrored =
    run_rows(rows.reversed().map(row => Row { ..row, is_first: not row.is_first }), options)
  expect mirrored.gap == -review.gap and mirrored.probability == review.probability
}

test "when pay has no link to the labels, at most the threshold's share of outcomes is flagged" {
  method = Method { is_weighted: each(false, true) }
  pays = ["1", "2", "2", "3", "1", "1", "2", "5", "6"]
  var flagged = 0
  for labeling in 0..1 << pays.size {
    var people = List<Person>()
    for at, pay in pays {
      people.push(
        person(
          "Cook",
          if at < 4 { "Oslo" } else { "Rio" },
          if has_label(labeling, at) { :first } else { :second },
          pay,
        )
      )
    }

    flagged += Int(run_at(people, "0.1", method).is_flagged)
  }

  expect 0 < flagged <= (1 << pays.size) / 10
}

test "a difference between jobs isn't a gap within them" {
  var people = List.filled(20, person("Cook", "Oslo", :first, "10"))
  people.append(List.filled(20, person("Pilot", "Oslo", :second, "90")))
  review = run_at(people, "0.99")
  expect review.compared.is_empty() and review.uncompared.size == 2 and not review.is_flagged
}

test "three people all paid less than three others is exactly one in ten" {
  people = team("1 2 3", "4 5 6")
  expect run_at(people, "0.1").is_flagged
  expect not run_at(people, "0.0999999999999999999999").is_flagged
}
