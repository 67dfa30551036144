// These tests run the real main on a simulated machine.
import server/scenarios { CommandResult, run_command }

const example: [u8] = embed "../examples/pay.csv"
const example_report: [u8] = embed "../examples/report.txt"

fn with_tool(scene: fn()) {
  scenarios.run(main, autostart: false, () => {
    scenarios.write_file("pay.csv", example)
    scene()
  })
}

fn usage_error(message: Str) -> CommandResult {
  CommandResult { exit_code: 2, stderr: "paygap: {message} (see --help)\n" }
}

// Returns one set's rows. Each text has one group's pay, separated by spaces.
fn team(job_and_location: Str, women: Str, men: Str) -> Text {
  women.words().map(pay => "{job_and_location},F,{pay}\n").join("")
    + men.words().map(pay => "{job_and_location},M,{pay}\n").join("")
}

fn run_on(teams: [Text], arguments: Str) -> CommandResult {
  run_command(arguments, input: "job,location,group,pay\n{teams.join("")}")
}

fn expect_report(teams: [Text], arguments: Str, expected: Str) {
  with_tool(() => {
    expect run_on(teams, arguments) == CommandResult { stdout: expected }
  })
}

test "the example, from a file or standard input" with scenarios {
  with_tool(() => {
    expected = CommandResult { stdout: example_report.utf8_lossy() }
    expect run_command("--threshold 0.05 pay.csv") == expected
    expect run_command("--threshold 0.05", input: example.utf8_lossy()) == expected
    expect run_command("--threshold 0.05 -", input: example.utf8_lossy()) == expected
  })
}

test "the example's probability is exactly 44/1200" with scenarios {
  with_tool(() => {
    expect run_command("--threshold 11/300 pay.csv").stdout.contains("Result         Flagged")
    expect run_command("--threshold 0.036666666666666666666666 pay.csv").stdout
      .contains("Not flagged")
  })
}

test "nothing is reported without exactly one threshold" with scenarios {
  with_tool(() => {
    expect run_command("pay.csv") == usage_error("--threshold is needed")
    expect run_command("--threshold 5 pay.csv")
      == usage_error("--threshold must be above 0 and below 1, such as 0.05 or 1/60")
    twice = run_command("--threshold 0.01 --threshold 0.05 pay.csv")
    expect twice.exit_code == 2 and twice.stdout == ""
  })
}

test "--top shortens the lists" with scenarios {
  with_tool(() => {
    expect run_command("--threshold 0.05 --top 1 pay.csv").stdout
      .contains("and 2 more, with a total gap of 3\n")
    expect run_command("--threshold 0.05 --top 0 pay.csv").exit_code == 2
  })
}

test "input that can't be used gives no report" with scenarios {
  with_tool(() => {
    expect run_command("--threshold 0.05", input: "job,location,group,pay\na,b,F,\n")
      == CommandResult { exit_code: 1, stderr: "paygap: line 2: pay is blank\n" }
    expect run_command("--threshold 0.05 x")
      == CommandResult { exit_code: 2, stderr: "paygap: \"x\": no such file or folder\n" }
  })
}

test "a large set gets a warning, and is still counted exactly" with scenarios {
  with_tool(() => {
    rows = "Agent,Rio,F,1\n".repeat(101) + "Agent,Rio,M,1\n".repeat(100) + "Agent,Rio,M,2\n"
    result = run_command("--threshold 0.05", input: "job,location,group,pay\n{rows}")
    expect result.stderr
      == "paygap: Agent in Rio has 202 people, so an exact count may take much time and memory (--max-set can set it aside)\n"
    expect result.exit_code == 0 and result.stdout.contains("Probability    1\n")
  })
}

test "a large set gets no warning once it's set aside" with scenarios {
  with_tool(() => {
    teams = [team("Agent,Rio", "1 ".repeat(101), "1 ".repeat(100) + "2")]
    expect run_on(teams, "--threshold 0.05 --max-set 202").stderr.contains("has 202 people")
    result = run_on(teams, "--threshold 0.05 --max-set 201")
    expect result.stderr == "" and result.stdout.contains("Set aside      1 set, 202 people\n")
  })
}

test "--max-set takes one whole number, from 2 up" with scenarios {
  with_tool(() => {
    for wrong in ["1", "0", "-2", "2.5", "many", "", "6 --max-set 6"] {
      result = run_command("--threshold 0.05 pay.csv --max-set {wrong}")
      expect result.exit_code == 2 and result.stdout == "" and result.stderr.contains("--max-set")
    }
  })
}

test "--max-set only adds a line if no set is larger" with scenarios {
  with_tool(() => {
    expected =
      example_report.utf8_lossy().replace("\nGap ", "\nSet aside      0 sets, 0 people\nGap ")
    expect run_command("--threshold 0.05 --max-set 6 pay.csv") == CommandResult { stdout: expected }
  })
}

test "there's no probability if every comparison is set aside" with scenarios {
  teams = [team("Agent,Cork", "30", "31 32"), team("Nurse,Cork", "40", "")]
  expect_report(
    teams,
    "--threshold 0.05 --max-set 2",
    """
      Compared       0 sets, 0 people
      No comparison  1 set, 1 person
      Set aside      1 set, 3 people
      Threshold      0.05
      Result         Not flagged: every set that offers a comparison was set aside

      Sets of more than 2 people, set aside and not tested
      Job    Location  F  M  Gap  Ranks lower
      Agent  Cork      1  2    1  F

      Sets that offer no comparison
      Job    Location  F  M  Reason
      Nurse  Cork      1  0  everyone is in group F

      """,
  )
}
