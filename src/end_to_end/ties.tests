// Which scores are tied in the new queue.
import server/scenarios
import ../main { expect_report }
import ./term_json { TermFile, ask, roster }

test "equal scores tie, however they were rounded as they faded" with scenarios {
  trainees = roster(["Ara", "Bomi"])
  requests = [
    ask("p", "2027-03-01", "17:00-18:40", ["Ara"]),
    ask("q", "2027-03-02", "17:00-18:30", ["Bomi"]),
    ask("b", "2027-03-11", "19:00-20:00", ["Bomi"]),
    ask("a", "2027-03-11", "19:00-20:00", ["Ara"]),
  ]
  expected = """
    Replayed 4 requests. The old and new queues make the same awards.

    WHO GETS THE HOURS
    Minutes in a studio over the whole term, without cancelled sessions.

    Trainee  Old queue  New queue  Change
    Ara            100        100       0
    Bomi           150        150       0

    """
  expect_report(
    each("compare term.json", "compare term.json --exact"),
    TermFile { trainees, requests },
    expected,
  )
}

test "equal scores tie on a turn to move" with scenarios {
  requests = [
    ask("p", "2027-03-01", "17:00-18:40", ["Ara"]),
    ask("q", "2027-03-02", "17:00-20:00", ["Chae", "Bomi"]),
    ask("d", "2027-03-11", "19:00-20:00", ["Dain"]),
    ask("b", "2027-03-11", "19:00-20:00", ["Bomi"], latest: "21:00"),
    ask("a", "2027-03-11", "19:00-20:00", ["Ara"], latest: "21:00"),
  ]
  expected = """
    Mon 2027-03-01
    Request  Hours        Members  Score  Old queue  Score  New queue
    p        17:00-18:40  Ara        0.0  Moon         0.0  Moon

    Tue 2027-03-02
    Request  Hours        Members     Score  Old queue  Score  New queue
    q        17:00-20:00  Chae, Bomi    0.0  Moon         0.0  Moon

    Thu 2027-03-11
    Request  Hours        Members  Score  Old queue  Score  New queue
    d        19:00-20:00  Dain       0.0  Moon         0.0  Moon
    b        19:00-20:00  Bomi       0.0  no: full    34.9  Moon at 20:00-21:00
    a        19:00-20:00  Ara       34.9  no: full    34.9  no: full

    """
  expect_report("calendar term.json", TermFile { requests }, expected)
}

test "a tie is measured from the lowest waiting score, and not from the next one up"
    with scenarios {
  // By June, Chae has 0.00105 of a minute, Ara 0.00094 and Bomi nothing.
  requests = [
    ask("p", "2027-03-01", "17:00-18:00", ["Ara"]),
    ask("q", "2027-03-02", "17:00-18:00", ["Chae"]),
    ask("c", "2027-06-14", "19:00-20:00", ["Chae"]),
    ask("a", "2027-06-14", "19:00-20:00", ["Ara"]),
    ask("b", "2027-06-14", "19:00-20:00", ["Bomi"]),
  ]
  expected = """
    Mon 2027-03-01
    Request  Hours        Members  Score  Old queue  Score  New queue
    p        17:00-18:00  Ara        0.0  Moon         0.0  Moon

    Tue 2027-03-02
    Request  Hours        Members  Score  Old queue  Score  New queue
    q        17:00-18:00  Chae       0.0  Moon         0.0  Moon

    Mon 2027-06-14
    Request  Hours        Members  Score  Old queue  Score  New queue
    c        19:00-20:00  Chae       0.0  no: full     0.0  no: full
    a        19:00-20:00  Ara        0.0  no: full     0.0  Moon
    b        19:00-20:00  Bomi       0.0  Moon         0.0  no: full

    """
  expect_report("calendar term.json", TermFile { requests }, expected)
}

test "WHY shows a gap of hundredths of a minute to three places, in every column" with scenarios {
  trainees = roster(["Ara", "Bomi", "Chae"])
  requests = [
    ask("g", "2027-03-01", "17:00-19:00", ["Ara", "Bomi"]),
    ask("a", "2027-05-15", "19:00-20:00", ["Ara"]),
    ask("b", "2027-05-15", "19:00-20:00", ["Bomi"]),
  ]
  term = TermFile { trainees, requests, score_cap: 1000 }
  expected = """
    Replayed 3 requests. The old and new queues disagree on 2.

    FIRST DIFFERING AWARD
    On Sat 2027-05-15 the new queue gives 19:00-20:00 to Ara, and the old one doesn't.

    Request  Hours        Members  Score  Old queue  Score  New queue
    a        19:00-20:00  Ara        0.0  no: full     0.0  Moon
    b        19:00-20:00  Bomi       0.0  Moon         0.0  no: full

    WHY
    The lowest score goes first, and a tie goes to the request that's listed first.
    These were the scores as each queue chose, in faded minutes, with that day's awards so far.

    For a, b:
    The old queue put b (0.000) before a (0.044).
    The new one put a (0.022) before b (0.022).
    Request  Trainee   Solo  Booked  Refunds  Old score   Solo  Shared  Capped  New score
    b        Bomi     0.000   0.000    0.000      0.000  0.000   0.022   0.000      0.022
    a        Ara      0.000   0.044    0.000      0.044  0.000   0.022   0.000      0.022

    Booked: the old queue charges a whole rehearsal to whoever booked it, and ranks it by her score.
    Refunds: it refunds a cancelled session in full, even the part that had already faded.
    Shared: the new queue splits a rehearsal among its members, and ranks it by their average.
    Capped: the new queue forgives whatever would take a score over 1000.

    HOW IT SPREADS
    The new queue was run again, with that day awarded the old way.
    No later award turns on that day.
    It reaches 2 of 3 trainees.

    WHO GETS THE HOURS
    Minutes in a studio over the whole term, without cancelled sessions.

    Trainee  Old queue  New queue  Change
    Ara            120        180     +60
    Bomi           180        120     -60
    Chae             0          0       0

    """
  expect_report("compare term.json", term, expected)
}

test "WHY shows that a tie's winner can have the higher score, and says why" with scenarios {
  trainees = roster(["Ara", "Bomi", "Chae"])
  requests = [
    ask("p", "2027-03-01", "17:00-18:00", ["Ara"]),
    ask("a", "2027-06-14", "19:00-20:00", ["Ara"]),
    ask("b", "2027-06-14", "19:00-20:00", ["Bomi"]),
  ]
  term = TermFile { trainees, requests }
  expected = """
    Replayed 3 requests. The old and new queues disagree on 2.

    FIRST DIFFERING AWARD
    On Mon 2027-06-14 the new queue gives 19:00-20:00 to Ara, and the old one doesn't.

    Request  Hours        Members  Score  Old queue  Score  New queue
    a        19:00-20:00  Ara        0.0  no: full     0.0  Moon
    b        19:00-20:00  Bomi       0.0  Moon         0.0  no: full

    WHY
    The lowest score goes first, and a tie goes to the request that's listed first.
    These were the scores as each queue chose, in faded minutes, with that day's awards so far.

    For a, b:
    The old queue put b (0.000) before a (0.001).
    The new one put a (0.001) before b (0.000).
    Request  Trainee   Solo  Booked  Refunds  Old score   Solo  Shared  New score
    b        Bomi     0.000   0.000    0.000      0.000  0.000   0.000      0.000
    a        Ara      0.001   0.000    0.000      0.001  0.001   0.000      0.001
    In each queue, these two requests' scores agree to a thousandth of a minute.
    Either rounding broke a tie, or practice that has all but faded did.

    Booked: the old queue charges a whole rehearsal to whoever booked it, and ranks it by her score.
    Refunds: it refunds a cancelled session in full, even the part that had already faded.
    Shared: the new queue splits a rehearsal among its members, and ranks it by their average.

    HOW IT SPREADS
    The new queue was run again, with that day awarded the old way.
    No later award turns on that day.
    It reaches 2 of 3 trainees.

    WHO GETS THE HOURS
    Minutes in a studio over the whole term, without cancelled sessions.

    Trainee  Old queue  New queue  Change
    Ara             60        120     +60
    Bomi            60          0     -60
    Chae             0          0       0

    """
  expect_report("compare term.json", term, expected)
}
