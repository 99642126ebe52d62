// These tests run the real main, and the real Python, on a simulated machine.
import server/scenarios { CommandResult, run_command }
import ./legacy { Legacy }

const first_week: [u8] = embed "../terms/first-week.json"
const first_week_report: Str = embed "../terms/first-week.txt"
const empty = `{"studios": [], "trainees": [], "requests": []}`
const twice = `{"studios": ["Moon", "Moon"], "trainees": [], "requests": []}`

fn with_tool(scene: fn()) {
  scenarios.run(
    main,
    autostart: false,
    files: [("week.json", first_week), ("empty.json", empty.bytes), ("twice.json", twice.bytes)],
    scene,
  )
}

test "a missing or invalid term is refused" with scenarios {
  with_tool(() => {
    expect run_command("calendar x")
      == CommandResult { exit_code: 2, stderr: "fair-turns: \"x\": no such file or folder\n" }
    expect run_command("calendar twice.json")
      == CommandResult { exit_code: 2, stderr: "fair-turns: studio Moon is listed twice\n" }
  })
}

test "the calendar shows one day, with a freed studio given out again" with scenarios {
  expected = """
    Wed 2027-03-10
    Request  Hours        Members  Score  Old queue  Score  New queue
    wed-1    19:00-20:00  Sora     124.2  no: full    48.6  Moon
    wed-2    19:00-20:00  Yuna      81.0  Moon        81.0  no: full
    wed-3    20:00-21:00  Jiwoo      0.0  Moon        32.4  Moon       cancelled 2027-03-10
    wed-4    20:00-21:00  Minseo     0.0  Moon        32.4  Moon

    """
  with_tool(() => {
    expect run_command("calendar week.json --date 2027-03-10") == CommandResult { stdout: expected }
  })
}

test "the calendar shows every day, or says that there's nothing to show" with scenarios {
  nothing = CommandResult { stdout: "There are no requests to show.\n" }
  with_tool(() => {
    expect run_command("calendar week.json").stdout.count("Old queue") == 5
    expect run_command("calendar week.json --date 2027-03-13") == nothing
    expect run_command("calendar empty.json") == nothing
  })
}

test "the first week's comparison" with scenarios {
  with_tool(() => {
    expect run_command("compare week.json") == CommandResult { stdout: first_week_report }
  })
}

test "an empty term has nothing to compare" with scenarios {
  expected = "Replayed 0 requests. The old and new queues make the same awards.\n"
  with_tool(() => {
    expect run_command("compare empty.json") == CommandResult { stdout: expected }
  })
}

test "a wrong answer from the old queue exits with 1, and prints no report" with scenarios {
  with_tool(() => {
    Legacy.award.answer_next([])
    expect run_command(each("compare week.json", "calendar week.json")) == CommandResult {
      exit_code: 1,
      stderr: "fair-turns: the Python module's answer is wrong: request mon-1 got no answer\n",
    }
  })
}

test "so does a calendar that's wrongly full" with scenarios {
  problem = "request mon-1 was turned away, though it could have Moon"
  with_tool(() => {
    Legacy.book.answer_next(none)
    expect run_command(each("compare week.json", "calendar week.json")) == CommandResult {
      exit_code: 1,
      stderr: "fair-turns: the Python module's answer is wrong: {problem}\n",
    }
  })
}
