// The cap on the new queue's scores.
import server/scenarios
import ../main { expect_report }
import ./term_json { TermFile, ask, roster, trainee }

test "a score stops at the cap, and fades from there" with scenarios {
  requests = [
    ask("a", "2027-03-08", "18:00-20:00", ["Ara"]),
    ask("b", "2027-03-09", "18:00-19:00", ["Ara"]),
    ask("c", "2027-03-09", "20:00-20:30", ["Ara"]),
    ask("d", "2027-03-12", "18:00-18:20", ["Ara"]),
    ask("e", "2027-03-13", "18:00-19:00", ["Ara"]),
  ]
  term = TermFile { requests, score_cap: 100 }
  expected = """
    Mon 2027-03-08
    Request  Hours        Members  Score  Old queue  Score  New queue
    a        18:00-20:00  Ara        0.0  Moon         0.0  Moon

    Tue 2027-03-09
    Request  Hours        Members  Score  Old queue  Score  New queue
    b        18:00-19:00  Ara      108.0  Moon        90.0  Moon
    c        20:00-20:30  Ara      168.0  Moon       100.0  Moon

    Fri 2027-03-12
    Request  Hours        Members  Score  Old queue  Score  New queue
    d        18:00-18:20  Ara      144.3  Moon        72.9  Moon

    Sat 2027-03-13
    Request  Hours        Members  Score  Old queue  Score  New queue
    e        18:00-19:00  Ara      147.9  Moon        83.6  Moon

    """
  expect_report("calendar term.json", term, expected)
}

test "a group goes by the average of its members' capped scores" with scenarios {
  trainees = [trainee("Ara", daily_limit: 300), trainee("Bomi"), trainee("Chae")]
  requests = [
    ask("a", "2027-03-08", "15:00-18:00", ["Ara"]),
    ask("b", "2027-03-08", "18:00-19:20", ["Chae"]),
    ask("g", "2027-03-08", "20:00-21:20", ["Ara", "Bomi"]),
    ask("x", "2027-03-09", "19:00-20:00", ["Chae"]),
    ask("y", "2027-03-09", "19:00-20:00", ["Ara", "Bomi"]),
    ask("z", "2027-03-10", "19:00-20:00", ["Bomi"]),
  ]
  term = TermFile { trainees, requests, score_cap: 100 }
  expected = """
    Mon 2027-03-08
    Request  Hours        Members    Score  Old queue  Score  New queue
    a        15:00-18:00  Ara          0.0  Moon         0.0  Moon
    b        18:00-19:20  Chae         0.0  Moon         0.0  Moon
    g        20:00-21:20  Ara, Bomi  180.0  Moon        50.0  Moon

    Tue 2027-03-09
    Request  Hours        Members    Score  Old queue  Score  New queue
    x        19:00-20:00  Chae        72.0  Moon        72.0  no: full
    y        19:00-20:00  Ara, Bomi  234.0  no: full    63.0  Moon

    Wed 2027-03-10
    Request  Hours        Members  Score  Old queue  Score  New queue
    z        19:00-20:00  Bomi       0.0  Moon        59.4  Moon

    """
  expect_report("calendar term.json", term, expected)
}

test "trainees at the cap are tied, and their limits still count every minute" with scenarios {
  trainees = [trainee("Ara", daily_limit: 240), trainee("Bomi", daily_limit: 240)]
  requests = [
    ask("a", "2027-03-08", "14:00-17:00", ["Ara"]),
    ask("b", "2027-03-08", "17:00-19:00", ["Bomi"]),
    ask("c", "2027-03-08", "19:00-20:00", ["Ara"]),
    ask("d", "2027-03-08", "19:00-20:00", ["Bomi"]),
    ask("e", "2027-03-08", "21:00-22:30", ["Ara"]),
  ]
  term = TermFile { trainees, requests, score_cap: 100 }
  expected = """
    Mon 2027-03-08
    Request  Hours        Members  Score  Old queue        Score  New queue
    a        14:00-17:00  Ara        0.0  Moon               0.0  Moon
    b        17:00-19:00  Bomi       0.0  Moon               0.0  Moon
    c        19:00-20:00  Ara      180.0  no: full         100.0  Moon
    d        19:00-20:00  Bomi     120.0  Moon             100.0  no: full
    e        21:00-22:30  Ara      180.0  no: Ara's limit  100.0  no: Ara's limit

    """
  expect_report("calendar term.json", term, expected)
}

test "the charge for a move is capped" with scenarios {
  requests = [
    ask("a", "2027-03-08", "19:00-20:50", ["Ara"]),
    ask("b", "2027-03-08", "19:00-22:00", ["Bomi"], latest: "01:00"),
    ask("x", "2027-03-09", "19:00-20:00", ["Bomi"]),
    ask("y", "2027-03-09", "19:00-20:00", ["Ara"]),
  ]
  term = TermFile { requests, score_cap: 100 }
  expected = """
    Mon 2027-03-08
    Request  Hours        Members  Score  Old queue  Score  New queue
    a        19:00-20:50  Ara        0.0  Moon         0.0  Moon
    b        19:00-22:00  Bomi       0.0  no: full     0.0  Moon at 20:50-23:50

    Tue 2027-03-09
    Request  Hours        Members  Score  Old queue  Score  New queue
    x        19:00-20:00  Bomi       0.0  Moon        90.0  Moon
    y        19:00-20:00  Ara       99.0  no: full    90.0  no: full

    """
  expect_report("calendar term.json", term, expected)
}

test "a cancellation brings back the minutes that were only forgiven because of it" with scenarios {
  // Without b, Ara would have 54 + 30 on Tuesday. Without d, she'd have nine tenths of that.
  requests = [
    ask("a", "2027-03-08", "15:00-16:00", ["Ara"]),
    ask("b", "2027-03-08", "18:00-20:00", ["Ara"], cancelled: "2027-03-10"),
    ask("c", "2027-03-09", "18:00-18:30", ["Ara"]),
    ask("d", "2027-03-10", "18:00-20:00", ["Ara"], cancelled: "2027-03-10"),
    ask("e", "2027-03-10", "19:00-20:00", ["Ara"]),
  ]
  term = TermFile { requests, score_cap: 100 }
  expected = """
    Wed 2027-03-10
    Request  Hours        Members  Score  Old queue  Score  New queue
    d        18:00-20:00  Ara       52.8  Moon        75.6  Moon       cancelled 2027-03-10
    e        19:00-20:00  Ara       52.8  Moon        75.6  Moon

    """
  expect_report("calendar term.json --date 2027-03-10", term, expected)
}

test "WHY shows what the cap forgave, and the spread's replay is capped too" with scenarios {
  trainees = roster(["Ara", "Bomi", "Chae"])
  requests = [
    ask("a", "2027-03-08", "17:00-20:00", ["Ara"]),
    ask("b", "2027-03-09", "17:00-18:50", ["Bomi"]),
    ask("c", "2027-03-10", "17:00-18:30", ["Chae"]),
    ask("x", "2027-03-11", "19:00-20:00", ["Bomi"]),
    ask("y", "2027-03-11", "19:00-20:00", ["Ara"]),
    ask("p", "2027-03-12", "19:00-20:00", ["Ara"]),
    ask("q", "2027-03-12", "19:00-20:00", ["Chae"]),
  ]
  term = TermFile { trainees, requests, score_cap: 100 }
  expected = """
    Replayed 7 requests. The old and new queues disagree on 2.

    FIRST DIFFERING AWARD
    On Thu 2027-03-11 the old queue gives 19:00-20:00 to Bomi, and the new one doesn't.

    Request  Hours        Members  Score  Old queue  Score  New queue
    x        19:00-20:00  Bomi      89.1  Moon        81.0  no: full
    y        19:00-20:00  Ara      131.2  no: full    72.9  Moon

    WHY
    The lowest score goes first, and a tie goes to the request that's listed first.
    These were the scores as each queue chose, in faded minutes, with that day's awards so far.

    For x, y:
    The old queue put x (89.1) before y (131.2).
    The new one put y (72.9) before x (81.0).
    Request  Trainee   Solo  Booked  Refunds  Old score   Solo  Shared  Capped  New score
    x        Bomi      89.1     0.0      0.0       89.1   89.1     0.0    -8.1       81.0
    y        Ara      131.2     0.0      0.0      131.2  131.2     0.0   -58.3       72.9

    Booked: the old queue charges a whole rehearsal to whoever booked it, and ranks it by her score.
    Refunds: it refunds a cancelled session in full, even the part that had already faded.
    Shared: the new queue splits a rehearsal among its members, and ranks it by their average.
    Capped: the new queue forgives whatever would take a score over 100.

    HOW IT SPREADS
    The new queue was run again, with that day awarded the old way.
    These later awards turn on that day. Otherwise is the score in that replay.

    Day             Request  Hours        Members  Effect      Score  Otherwise
    Fri 2027-03-12  p        19:00-20:00  Ara      lost: full   90.0       65.6
    Fri 2027-03-12  q        19:00-20:00  Chae     won          72.9       72.9  reaches Chae

    It reaches 3 of 3 trainees.

    WHO GETS THE HOURS
    Minutes in a studio over the whole term, without cancelled sessions.

    Trainee  Old queue  New queue  Change
    Ara            180        240     +60
    Bomi           170        110     -60
    Chae           150        150       0

    """
  expect_report("compare term.json", term, expected)
}

test "--exact keeps the cap, and WHY caps that day's awards as well" with scenarios {
  trainees = [trainee("Ara", daily_limit: 300), trainee("Bomi"), trainee("Chae")]
  requests = [
    ask("a", "2027-03-08", "17:00-20:00", ["Ara"]),
    ask("b", "2027-03-08", "20:00-21:30", ["Chae"]),
    ask("g", "2027-03-09", "16:00-17:00", ["Bomi", "Ara"]),
    ask("x", "2027-03-09", "19:00-20:00", ["Chae"], latest: "22:00"),
    ask("y", "2027-03-09", "19:00-20:00", ["Ara", "Bomi"]),
  ]
  term = TermFile { trainees, requests, score_cap: 100 }
  expected = """
    Replayed 5 requests. The old and new queues disagree on 2.

    FIRST DIFFERING AWARD
    On Tue 2027-03-09 the old queue gives 19:00-20:00 to Chae, and the new one doesn't.

    Request  Hours        Members    Score  Old queue  Score  New queue
    x        19:00-20:00  Chae        81.0  Moon        81.0  no: full
    y        19:00-20:00  Ara, Bomi  162.0  no: full    65.0  Moon

    WHY
    The lowest score goes first, and a tie goes to the request that's listed first.
    These were the scores as each queue chose, in faded minutes, with that day's awards so far.

    For x, y:
    The old queue put x (81.0) before y (162.0).
    The new one put y (65.0) before x (81.0).
    Request  Trainee   Solo  Booked  Refunds  Old score   Solo  Shared  Capped  New score
    x        Chae      81.0     0.0      0.0       81.0   81.0     0.0     0.0       81.0
    y        Ara      162.0     0.0      0.0      162.0  162.0    30.0   -92.0      100.0
    y        Bomi       0.0    60.0      0.0       60.0    0.0    30.0     0.0       30.0

    Booked: the old queue charges a whole rehearsal to whoever booked it, and ranks it by her score.
    Refunds: it refunds a cancelled session in full, even the part that had already faded.
    Shared: the new queue splits a rehearsal among its members, and ranks it by their average.
    Capped: the new queue forgives whatever would take a score over 100.

    HOW IT SPREADS
    The new queue was run again, with that day awarded the old way.
    No later award turns on that day.
    It reaches 3 of 3 trainees.

    WHO GETS THE HOURS
    Minutes in a studio over the whole term, without cancelled sessions.

    Trainee  Old queue  New queue  Change
    Ara            240        300     +60
    Bomi            60        120     +60
    Chae           150         90     -60

    """
  expect_report("compare term.json --exact", term, expected)
}
