// paygap --threshold P [FILE]
import cli
import io
import system
import ./method { MaxSet, Method }
import ./report
import ./review
import ./roster
import ./scales
import ./sets { PaySet }
import ./threshold { Threshold }
import ./workload

// Runs an exact rank test on pay within each job and location. FILE, or standard input, is CSV with
// the columns job, location, group and pay, and two labels in the group column.
data Options {
  file: cli.FileOrDash?,
  threshold: Threshold,  // flag a gap whose exact probability is at most P, such as 0.05 or 1/60
  weighted: Bool,        // give large sets less weight, by about 120 / (people in the set + 1)
  max_set: MaxSet?,      // set aside each set of more than N people, and list it untested
  top: report.Top = 10,  // list the N sets that contribute most in each direction
  all_digits: Bool,      // print the counts of reassignments, however long they are
}

Options is cli.Cli {
  file as "FILE", threshold as "--threshold P", max_set as "--max-set N", top as "--top N"
}

table Failure | exit_code: u8 {
  bad_data    | 1
  unreadable  | 2
  unwritable  | 3
}

fn stop(failure: Failure, message: Str) -> u8 {
  io.report(failure.exit_code, "paygap: {system.unquoted_line(message)}")
}

fn warn_of_wrong_scales(all_sets: [PaySet]) {
  for set in all_sets {
    (highest, lowest) = scales.find_mismatch(set) else continue
    Log.line(
      "paygap: line {set.people[highest].line} has more than twenty times the pay of line {set.people[lowest].line}, in the same job and location"
    )
  }
}

fn warn_of_slow_sets(all_sets: [PaySet], method: Method) {
  for set in all_sets {
    if not workload.is_slow(set, method) { continue }
    Log.line(
      "paygap: {set.job} in {set.location} has {set.people.size} people, so an exact count may take much time and memory (--max-set can set it aside)"
    )
  }
}

fn main() -> u8 {
  // The review is of everyone who was read, with the options that were given, and the report is of
  // that review, under the labels that were read.
  claim before review.run(reviewed, threshold, chosen) {
    (last roster.read returned staff and reviewed == sets.split(staff.people))
      and (last cli.read<Options> returned options
        and threshold == options.threshold
        and chosen.is_weighted == options.weighted
        and chosen.max_set == options.max_set)
  }

  claim before report.write(named, reported, _) {
    (last roster.read returned staff and named == staff)
      and (last review.run returned outcome and reported == outcome)
  }

  // The count can take minutes, so the warnings come first.
  claim before review.run(reviewed, _, chosen) {
    warn_of_wrong_scales(reviewed) returned _ and warn_of_slow_sets(reviewed, chosen) returned _
  }

  // All of the input is read, and the report is printed whole, with nothing else.
  claim before roster.read(given) {
    last io.Reader.read_all returned contents and given == contents
  }

  claim every report.write returned text {
    if result == 0 { io.printed() == text.bytes }
  }

  options = cli.read<Options>("paygap", reject_repeats: true) catch e { return cli.report(e) }
  contents = io.reader_or_stdin(options.file?.path()).read_all() catch e {
    return stop(:unreadable, "{e}")
  }

  staff = roster.read(contents) catch problem { return stop(:bad_data, problem.message()) }

  method = Method { is_weighted: options.weighted, max_set: options.max_set }
  all_sets = sets.split(staff.people)
  warn_of_wrong_scales(all_sets)
  warn_of_slow_sets(all_sets, method)

  outcome = review.run(all_sets, options.threshold, method)
  text =
    report.write(staff, outcome, report.Detail { top: options.top, all_digits: options.all_digits })
  io.with_stdout(add => add(text)) catch e {
    return stop(:unwritable, "the report is incomplete: {e}")
  }

  0
}
