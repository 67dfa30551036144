// These tests run the real main on a simulated machine. So do those in end_to_end/, which has a
// file for each topic, and shares these helpers.
import server/scenarios { CommandResult, run_command }

const example: [u8] = embed "../examples/pay.csv"
pub const example_report: [u8] = embed "../examples/report.txt"

pub const usual_header = "job,location,group,pay"

pub const caution = """
  The probability is how often a gap this large would arise if labels were dealt at random within
  each set. It doesn't show what caused a gap or how much money is involved, and a result that
  isn't flagged doesn't show that pay is equal.

  """

pub fn with_tool(scene: fn()) {
  scenarios.run(main, autostart: false, () => {
    scenarios.write_file("pay.csv", example)
    scene()
  })
}

// Returns one set's rows. Each text has one group's pay, separated by spaces.
pub fn csv_rows(job_and_location: Str, women: Str, men: Str) -> Text {
  women.words().map(pay => "{job_and_location},F,{pay}\n").join("")
    + men.words().map(pay => "{job_and_location},M,{pay}\n").join("")
}

pub fn run_on(rows: [Text], arguments: Str, header: Str = usual_header) -> CommandResult {
  run_command(arguments, input: "{header}\n{rows.join("")}")
}

pub fn expect_report(
  rows: [Text],
  arguments: Str,
  expected: Str,
  warnings: Str = "",
  header: Str = usual_header,
) {
  with_tool(() => {
    expect run_on(rows, arguments, header) == CommandResult { stdout: expected, stderr: warnings }
  })
}

pub fn expect_refusal(rows: Str, message: Str, header: Str = usual_header) {
  with_tool(() => {
    expect run_on([rows], "--threshold 0.05", header)
      == CommandResult { exit_code: 1, stderr: "paygap: {message}\n" }
  })
}

pub fn pay_warning(highest_line: Int, lowest_line: Int) -> Text {
  "paygap: line {highest_line} has more than twenty times the pay of line {lowest_line}, in the same job and location\n"
}

test "the example, from a file or standard input" with scenarios {
  with_tool(() => {
    expected = CommandResult { stdout: example_report.utf8_lossy() }
    expect run_command("--threshold 0.05 pay.csv") == expected
    expect run_command("--threshold 0.05", input: example.utf8_lossy()) == expected
    expect run_command("--threshold 0.05 -", input: example.utf8_lossy()) == expected
  })
}

test "the example's probability is exactly 44/1200" with scenarios {
  with_tool(() => {
    expect run_command("--threshold 11/300 pay.csv").stdout.contains("Result         Flagged")
    expect run_command("--threshold 0.036666666666666666666666 pay.csv").stdout
      .contains("Not flagged")
  })
}

test "input that can't be used gives no report" with scenarios {
  with_tool(() => {
    expect run_command("--threshold 0.05", input: "job,location,group,pay\na,b,F,\n")
      == CommandResult { exit_code: 1, stderr: "paygap: line 2: pay is blank\n" }
    expect run_command("--threshold 0.05 x")
      == CommandResult { exit_code: 2, stderr: "paygap: \"x\": no such file or folder\n" }
  })
}
