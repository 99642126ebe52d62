// These tests run the real main, and the real Python, on a simulated machine. Those of a single
// feature are in end_to_end/, and use the helpers here.
import server/scenarios { CommandResult, run_command }
import ./end_to_end/term_json { TermFile }
import ./legacy { Legacy }

const first_week: [u8] = embed "../terms/first-week.json"
const first_week_report: Str = embed "../terms/first-week.txt"

fn with_first_week(scene: fn()) {
  scenarios.run(main, autostart: false, files: [("week.json", first_week)], scene)
}

fn expect_result(command: Str, file: TermFile, expected: CommandResult) {
  scenarios.run(main, autostart: false, () => {
    scenarios.write_file("term.json", file.contents())
    expect run_command(command) == expected
  })
}

// Saves a term as term.json, and expects the command to print just this report.
pub fn expect_report(command: Str, file: TermFile, report: Str) {
  expect_result(command, file, CommandResult { stdout: report })
}

// Saves a term as term.json, and expects the command to print just this problem, and exit with 2.
pub fn expect_refusal(command: Str, file: TermFile, problem: Str) {
  expect_result(command, file, CommandResult { exit_code: 2, stderr: "fair-turns: {problem}\n" })
}

test "the calendar shows one day, with a freed studio given out again" with scenarios {
  expected = """
    Wed 2027-03-10
    Request  Hours        Members  Score  Old queue  Score  New queue
    wed-1    19:00-20:00  Sora     124.2  no: full    48.6  Moon
    wed-2    19:00-20:00  Yuna      81.0  Moon        81.0  no: full
    wed-3    20:00-21:00  Jiwoo      0.0  Moon        32.4  Moon       cancelled 2027-03-10
    wed-4    20:00-21:00  Minseo     0.0  Moon        32.4  Moon

    """
  with_first_week(() => {
    expect run_command("calendar week.json --date 2027-03-10") == CommandResult { stdout: expected }
  })
}

test "the calendar shows every day, or says that there's nothing to show" with scenarios {
  nothing = CommandResult { stdout: "There are no requests to show.\n" }
  with_first_week(() => {
    expect run_command("calendar week.json").stdout.count("Old queue") == 5
    expect run_command("calendar week.json --date 2027-03-13") == nothing
  })
}

test "the first week's report is the one in terms/first-week.txt" with scenarios {
  with_first_week(() => {
    expect run_command("compare week.json") == CommandResult { stdout: first_week_report }
  })
}

test "an empty term has nothing to compare or to show" with scenarios {
  (command, expected) = each(
    ("compare term.json", "Replayed 0 requests. The old and new queues make the same awards.\n"),
    ("calendar term.json", "There are no requests to show.\n"),
  )
  expect_report(command, TermFile { studios: [], trainees: [] }, expected)
}

test "a wrong answer from the old queue exits with 1, and prints no report" with scenarios {
  with_first_week(() => {
    Legacy.award.answer_next([])
    expect run_command(each("compare week.json", "calendar week.json")) == CommandResult {
      exit_code: 1,
      stderr: "fair-turns: the Python module's answer is wrong: request mon-1 got no answer\n",
    }
  })
}

test "a calendar that's wrongly full exits with 1, and prints no report" with scenarios {
  problem = "request mon-1 was turned away, though it could have Moon"
  with_first_week(() => {
    Legacy.book.answer_next(none)
    expect run_command(each("compare week.json", "calendar week.json")) == CommandResult {
      exit_code: 1,
      stderr: "fair-turns: the Python module's answer is wrong: {problem}\n",
    }
  })
}
