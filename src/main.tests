// These tests run the real main, and the real Python, on a simulated machine.
import server/scenarios { CommandResult, run_command }
import ./end_to_end/term_json { TermFile, ask, roster, trainee }
import ./legacy { Legacy }

const first_week: [u8] = embed "../terms/first-week.json"
const first_week_report: Str = embed "../terms/first-week.txt"

fn with_first_week(scene: fn()) {
  scenarios.run(main, autostart: false, files: [("week.json", first_week)], scene)
}

fn expect_result(command: Str, file: TermFile, expected: CommandResult) {
  scenarios.run(main, autostart: false, () => {
    scenarios.write_file("term.json", file.contents())
    expect run_command(command) == expected
  })
}

// Saves a term as term.json, and expects the command to print just this report.
pub fn expect_report(command: Str, file: TermFile, report: Str) {
  expect_result(command, file, CommandResult { stdout: report })
}

// Saves a term as term.json, and expects the command to print just this problem, and exit with 2.
pub fn expect_refusal(command: Str, file: TermFile, problem: Str) {
  expect_result(command, file, CommandResult { exit_code: 2, stderr: "fair-turns: {problem}\n" })
}

test "the calendar shows one day, with a freed studio given out again" with scenarios {
  expected = """
    Wed 2027-03-10
    Request  Hours        Members  Score  Old queue  Score  New queue
    wed-1    19:00-20:00  Sora     124.2  no: full    48.6  Moon
    wed-2    19:00-20:00  Yuna      81.0  Moon        81.0  no: full
    wed-3    20:00-21:00  Jiwoo      0.0  Moon        32.4  Moon       cancelled 2027-03-10
    wed-4    20:00-21:00  Minseo     0.0  Moon        32.4  Moon

    """
  with_first_week(() => {
    expect run_command("calendar week.json --date 2027-03-10") == CommandResult { stdout: expected }
  })
}

test "the calendar shows every day, or says that there's nothing to show" with scenarios {
  nothing = CommandResult { stdout: "There are no requests to show.\n" }
  with_first_week(() => {
    expect run_command("calendar week.json").stdout.count("Old queue") == 5
    expect run_command("calendar week.json --date 2027-03-13") == nothing
  })
}

test "the first week's report is the one in terms/first-week.txt" with scenarios {
  with_first_week(() => {
    expect run_command("compare week.json") == CommandResult { stdout: first_week_report }
  })
}

test "an empty term has nothing to compare or to show" with scenarios {
  (command, expected) = each(
    ("compare term.json", "Replayed 0 requests. The old and new queues make the same awards.\n"),
    ("calendar term.json", "There are no requests to show.\n"),
  )
  expect_report(command, TermFile { studios: [], trainees: [] }, expected)
}

test "a wrong answer from the old queue exits with 1, and prints no report" with scenarios {
  with_first_week(() => {
    Legacy.award.answer_next([])
    expect run_command(each("compare week.json", "calendar week.json")) == CommandResult {
      exit_code: 1,
      stderr: "fair-turns: the Python module's answer is wrong: request mon-1 got no answer\n",
    }
  })
}

test "a calendar that's wrongly full exits with 1, and prints no report" with scenarios {
  problem = "request mon-1 was turned away, though it could have Moon"
  with_first_week(() => {
    Legacy.book.answer_next(none)
    expect run_command(each("compare week.json", "calendar week.json")) == CommandResult {
      exit_code: 1,
      stderr: "fair-turns: the Python module's answer is wrong: {problem}\n",
    }
  })
}

test "a score stops at the cap, and fades from there" with scenarios {
  requests = [
    ask("a", "2027-03-08", "18:00-20:00", ["Ara"]),
    ask("b", "2027-03-09", "18:00-19:00", ["Ara"]),
    ask("c", "2027-03-09", "20:00-20:30", ["Ara"]),
    ask("d", "2027-03-12", "18:00-18:20", ["Ara"]),
    ask("e", "2027-03-13", "18:00-19:00", ["Ara"]),
  ]
  term = TermFile { requests, score_cap: 100 }
  expected = """
    Mon 2027-03-08
    Request  Hours        Members  Score  Old queue  Score  New queue
    a        18:00-20:00  Ara        0.0  Moon         0.0  Moon

    Tue 2027-03-09
    Request  Hours        Members  Score  Old queue  Score  New queue
    b        18:00-19:00  Ara      108.0  Moon        90.0  Moon
    c        20:00-20:30  Ara      168.0  Moon       100.0  Moon

    Fri 2027-03-12
    Request  Hours        Members  Score  Old queue  Score  New queue
    d        18:00-18:20  Ara      144.3  Moon        72.9  Moon

    Sat 2027-03-13
    Request  Hours        Members  Score  Old queue  Score  New queue
    e        18:00-19:00  Ara      147.9  Moon        83.6  Moon

    """
  expect_report("calendar term.json", term, expected)
}

test "a group goes by the average of its members' capped scores" with scenarios {
  trainees = [trainee("Ara", daily_limit: 300), trainee("Bomi"), trainee("Chae")]
  requests = [
    ask("a", "2027-03-08", "15:00-18:00", ["Ara"]),
    ask("b", "2027-03-08", "18:00-19:20", ["Chae"]),
    ask("g", "2027-03-08", "20:00-21:20", ["Ara", "Bomi"]),
    ask("x", "2027-03-09", "19:00-20:00", ["Chae"]),
    ask("y", "2027-03-09", "19:00-20:00", ["Ara", "Bomi"]),
    ask("z", "2027-03-10", "19:00-20:00", ["Bomi"]),
  ]
  term = TermFile { trainees, requests, score_cap: 100 }
  expected = """
    Mon 2027-03-08
    Request  Hours        Members    Score  Old queue  Score  New queue
    a        15:00-18:00  Ara          0.0  Moon         0.0  Moon
    b        18:00-19:20  Chae         0.0  Moon         0.0  Moon
    g        20:00-21:20  Ara, Bomi  180.0  Moon        50.0  Moon

    Tue 2027-03-09
    Request  Hours        Members    Score  Old queue  Score  New queue
    x        19:00-20:00  Chae        72.0  Moon        72.0  no: full
    y        19:00-20:00  Ara, Bomi  234.0  no: full    63.0  Moon

    Wed 2027-03-10
    Request  Hours        Members  Score  Old queue  Score  New queue
    z        19:00-20:00  Bomi       0.0  Moon        59.4  Moon

    """
  expect_report("calendar term.json", term, expected)
}

test "trainees at the cap are tied, and their limits still count every minute" with scenarios {
  trainees = [trainee("Ara", daily_limit: 240), trainee("Bomi", daily_limit: 240)]
  requests = [
    ask("a", "2027-03-08", "14:00-17:00", ["Ara"]),
    ask("b", "2027-03-08", "17:00-19:00", ["Bomi"]),
    ask("c", "2027-03-08", "19:00-20:00", ["Ara"]),
    ask("d", "2027-03-08", "19:00-20:00", ["Bomi"]),
    ask("e", "2027-03-08", "21:00-22:30", ["Ara"]),
  ]
  term = TermFile { trainees, requests, score_cap: 100 }
  expected = """
    Mon 2027-03-08
    Request  Hours        Members  Score  Old queue        Score  New queue
    a        14:00-17:00  Ara        0.0  Moon               0.0  Moon
    b        17:00-19:00  Bomi       0.0  Moon               0.0  Moon
    c        19:00-20:00  Ara      180.0  no: full         100.0  Moon
    d        19:00-20:00  Bomi     120.0  Moon             100.0  no: full
    e        21:00-22:30  Ara      180.0  no: Ara's limit  100.0  no: Ara's limit

    """
  expect_report("calendar term.json", term, expected)
}

test "the charge for a move is capped" with scenarios {
  requests = [
    ask("a", "2027-03-08", "19:00-20:50", ["Ara"]),
    ask("b", "2027-03-08", "19:00-22:00", ["Bomi"], latest: "01:00"),
    ask("x", "2027-03-09", "19:00-20:00", ["Bomi"]),
    ask("y", "2027-03-09", "19:00-20:00", ["Ara"]),
  ]
  term = TermFile { requests, score_cap: 100 }
  expected = """
    Mon 2027-03-08
    Request  Hours        Members  Score  Old queue  Score  New queue
    a        19:00-20:50  Ara        0.0  Moon         0.0  Moon
    b        19:00-22:00  Bomi       0.0  no: full     0.0  Moon at 20:50-23:50

    Tue 2027-03-09
    Request  Hours        Members  Score  Old queue  Score  New queue
    x        19:00-20:00  Bomi       0.0  Moon        90.0  Moon
    y        19:00-20:00  Ara       99.0  no: full    90.0  no: full

    """
  expect_report("calendar term.json", term, expected)
}

test "a cancellation brings back the minutes that were only forgiven because of it" with scenarios {
  // Without b, Ara would have 54 + 30 on Tuesday. Without d, she'd have nine tenths of that.
  requests = [
    ask("a", "2027-03-08", "15:00-16:00", ["Ara"]),
    ask("b", "2027-03-08", "18:00-20:00", ["Ara"], cancelled: "2027-03-10"),
    ask("c", "2027-03-09", "18:00-18:30", ["Ara"]),
    ask("d", "2027-03-10", "18:00-20:00", ["Ara"], cancelled: "2027-03-10"),
    ask("e", "2027-03-10", "19:00-20:00", ["Ara"]),
  ]
  term = TermFile { requests, score_cap: 100 }
  expected = """
    Wed 2027-03-10
    Request  Hours        Members  Score  Old queue  Score  New queue
    d        18:00-20:00  Ara       52.8  Moon        75.6  Moon       cancelled 2027-03-10
    e        19:00-20:00  Ara       52.8  Moon        75.6  Moon

    """
  expect_report("calendar term.json --date 2027-03-10", term, expected)
}

test "WHY shows what the cap forgave, and the spread's replay is capped too" with scenarios {
  trainees = roster(["Ara", "Bomi", "Chae"])
  requests = [
    ask("a", "2027-03-08", "17:00-20:00", ["Ara"]),
    ask("b", "2027-03-09", "17:00-18:50", ["Bomi"]),
    ask("c", "2027-03-10", "17:00-18:30", ["Chae"]),
    ask("x", "2027-03-11", "19:00-20:00", ["Bomi"]),
    ask("y", "2027-03-11", "19:00-20:00", ["Ara"]),
    ask("p", "2027-03-12", "19:00-20:00", ["Ara"]),
    ask("q", "2027-03-12", "19:00-20:00", ["Chae"]),
  ]
  term = TermFile { trainees, requests, score_cap: 100 }
  expected = """
    Replayed 7 requests. The old and new queues disagree on 2.

    FIRST DIFFERING AWARD
    On Thu 2027-03-11 the old queue gives 19:00-20:00 to Bomi, and the new one doesn't.

    Request  Hours        Members  Score  Old queue  Score  New queue
    x        19:00-20:00  Bomi      89.1  Moon        81.0  no: full
    y        19:00-20:00  Ara      131.2  no: full    72.9  Moon

    WHY
    The lowest score goes first, and a tie goes to the request that's listed first.
    These were the scores as each queue chose, in faded minutes, with that day's awards so far.

    For x, y:
    The old queue put x (89.1) before y (131.2).
    The new one put y (72.9) before x (81.0).
    Request  Trainee   Solo  Booked  Refunds  Old score   Solo  Shared  Capped  New score
    x        Bomi      89.1     0.0      0.0       89.1   89.1     0.0    -8.1       81.0
    y        Ara      131.2     0.0      0.0      131.2  131.2     0.0   -58.3       72.9

    Booked: the old queue charges a whole rehearsal to whoever booked it, and ranks it by her score.
    Refunds: it refunds a cancelled session in full, even the part that had already faded.
    Shared: the new queue splits a rehearsal among its members, and ranks it by their average.
    Capped: the new queue forgives whatever would take a score over 100.

    HOW IT SPREADS
    The new queue was run again, with that day awarded the old way.
    These later awards turn on that day. Otherwise is the score in that replay.

    Day             Request  Hours        Members  Effect      Score  Otherwise
    Fri 2027-03-12  p        19:00-20:00  Ara      lost: full   90.0       65.6
    Fri 2027-03-12  q        19:00-20:00  Chae     won          72.9       72.9  reaches Chae

    It reaches 3 of 3 trainees.

    WHO GETS THE HOURS
    Minutes in a studio over the whole term, without cancelled sessions.

    Trainee  Old queue  New queue  Change
    Ara            180        240     +60
    Bomi           170        110     -60
    Chae           150        150       0

    """
  expect_report("compare term.json", term, expected)
}

test "--exact keeps the cap, and WHY caps that day's awards as well" with scenarios {
  trainees = [trainee("Ara", daily_limit: 300), trainee("Bomi"), trainee("Chae")]
  requests = [
    ask("a", "2027-03-08", "17:00-20:00", ["Ara"]),
    ask("b", "2027-03-08", "20:00-21:30", ["Chae"]),
    ask("g", "2027-03-09", "16:00-17:00", ["Bomi", "Ara"]),
    ask("x", "2027-03-09", "19:00-20:00", ["Chae"], latest: "22:00"),
    ask("y", "2027-03-09", "19:00-20:00", ["Ara", "Bomi"]),
  ]
  term = TermFile { trainees, requests, score_cap: 100 }
  expected = """
    Replayed 5 requests. The old and new queues disagree on 2.

    FIRST DIFFERING AWARD
    On Tue 2027-03-09 the old queue gives 19:00-20:00 to Chae, and the new one doesn't.

    Request  Hours        Members    Score  Old queue  Score  New queue
    x        19:00-20:00  Chae        81.0  Moon        81.0  no: full
    y        19:00-20:00  Ara, Bomi  162.0  no: full    65.0  Moon

    WHY
    The lowest score goes first, and a tie goes to the request that's listed first.
    These were the scores as each queue chose, in faded minutes, with that day's awards so far.

    For x, y:
    The old queue put x (81.0) before y (162.0).
    The new one put y (65.0) before x (81.0).
    Request  Trainee   Solo  Booked  Refunds  Old score   Solo  Shared  Capped  New score
    x        Chae      81.0     0.0      0.0       81.0   81.0     0.0     0.0       81.0
    y        Ara      162.0     0.0      0.0      162.0  162.0    30.0   -92.0      100.0
    y        Bomi       0.0    60.0      0.0       60.0    0.0    30.0     0.0       30.0

    Booked: the old queue charges a whole rehearsal to whoever booked it, and ranks it by her score.
    Refunds: it refunds a cancelled session in full, even the part that had already faded.
    Shared: the new queue splits a rehearsal among its members, and ranks it by their average.
    Capped: the new queue forgives whatever would take a score over 100.

    HOW IT SPREADS
    The new queue was run again, with that day awarded the old way.
    No later award turns on that day.
    It reaches 3 of 3 trainees.

    WHO GETS THE HOURS
    Minutes in a studio over the whole term, without cancelled sessions.

    Trainee  Old queue  New queue  Change
    Ara            240        300     +60
    Bomi            60        120     +60
    Chae           150         90     -60

    """
  expect_report("compare term.json --exact", term, expected)
}

test "the spread marks cancelled sessions, ahead of anyone that they reach" with scenarios {
  requests = [
    ask("g", "2027-03-01", "17:00-19:00", ["Ara", "Bomi", "Chae"]),
    ask("s", "2027-03-01", "19:00-20:00", ["Bomi"]),
    ask("t", "2027-03-01", "20:00-21:40", ["Dain"]),
    ask("b", "2027-03-02", "19:00-20:00", ["Bomi"], latest: "22:00"),
    ask("a", "2027-03-02", "19:00-21:00", ["Ara"]),
    ask("e", "2027-03-03", "19:00-20:00", ["Ara"]),
    ask("f", "2027-03-03", "19:00-20:00", ["Dain"], cancelled: "2027-03-05"),
    ask("h", "2027-03-04", "19:00-20:00", ["Chae"], cancelled: "2027-03-04"),
    ask("i", "2027-03-04", "19:00-20:00", ["Ara"], cancelled: "2027-03-04"),
    ask("j", "2027-03-04", "21:00-22:00", ["Ara"], cancelled: "2027-03-06"),
    ask("k", "2027-03-04", "21:00-22:00", ["Bomi"]),
  ]
  expected = """
    Replayed 11 requests. The old and new queues disagree on 4.
    The new queue moved 1 session to other hours.

    FIRST DIFFERING AWARD
    On Tue 2027-03-02 the old queue gives 19:00-20:00 to Bomi, and the new one moves that session to 21:00-22:00.

    Request  Hours        Members  Score  Old queue  Score  New queue
    b        19:00-20:00  Bomi      54.0  Moon        90.0  Moon at 21:00-22:00
    a        19:00-21:00  Ara      108.0  no: full    36.0  Moon

    WHY
    The lowest score goes first, and a tie goes to the request that's listed first.
    These were the scores as each queue chose, in faded minutes, with that day's awards so far.

    For b, a:
    The old queue put b (54.0) before a (108.0).
    The new one put a (36.0) before b (90.0).
    Request  Trainee  Solo  Booked  Refunds  Old score  Solo  Shared  New score
    b        Bomi     54.0     0.0      0.0       54.0  54.0    36.0       90.0
    a        Ara       0.0   108.0      0.0      108.0   0.0    36.0       36.0

    Booked: the old queue charges a whole rehearsal to whoever booked it, and ranks it by her score.
    Refunds: it refunds a cancelled session in full, even the part that had already faded.
    Shared: the new queue splits a rehearsal among its members, and ranks it by their average.

    HOW IT SPREADS
    The new queue was run again, with that day awarded the old way.
    These later awards turn on that day. Otherwise is the score in that replay.

    Day             Request  Hours        Members  Effect      Score  Otherwise
    Wed 2027-03-03  e        19:00-20:00  Ara      lost: full  140.4       32.4
    Wed 2027-03-03  f        19:00-20:00  Dain     won          81.0       81.0  cancelled 2027-03-05, reaches Dain
    Thu 2027-03-04  j        21:00-22:00  Ara      lost: full  126.4       83.2  cancelled 2027-03-06
    Thu 2027-03-04  k        21:00-22:00  Bomi     won         121.5      121.5

    It reaches 3 of 4 trainees.
    Of 2 later disagreements between the queues, it causes 2, and 0 would have come anyway.

    WHO GETS THE HOURS
    Minutes in a studio over the whole term, without cancelled sessions.

    Trainee  Old queue  New queue  Change
    Ara            120        240    +120
    Bomi           240        300     +60
    Chae           120        120       0
    Dain           100        100       0

    """
  expect_report("compare term.json", TermFile { requests }, expected)
}
