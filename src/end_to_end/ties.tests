// Which scores are tied in the new queue.
import server/scenarios
import ../main { expect_report }
import ./term_json { TermFile, ask, roster }

test "equal scores tie, however they were rounded as they faded" with scenarios {
  trainees = roster(["Ara", "Bomi"])
  requests = [
    ask("p", "2027-03-01", "17:00-18:40", ["Ara"]),
    ask("q", "2027-03-02", "17:00-18:30", ["Bomi"]),
    ask("b", "2027-03-11", "19:00-20:00", ["Bomi"]),
    ask("a", "2027-03-11", "19:00-20:00", ["Ara"]),
  ]
  expected = """
    Replayed 4 requests. The old and new queues make the same awards.

    WHO GETS THE HOURS
    Minutes in a studio over the whole term, without cancelled sessions.

    Trainee  Old queue  New queue  Change
    Ara            100        100       0
    Bomi           150        150       0

    """
  expect_report(
    each("compare term.json", "compare term.json --exact"),
    TermFile { trainees, requests },
    expected,
  )
}

test "equal scores tie on a turn to move" with scenarios {
  requests = [
    ask("p", "2027-03-01", "17:00-18:40", ["Ara"]),
    ask("q", "2027-03-02", "17:00-20:00", ["Chae", "Bomi"]),
    ask("d", "2027-03-11", "19:00-20:00", ["Dain"]),
    ask("b", "2027-03-11", "19:00-20:00", ["Bomi"], latest: "21:00"),
    ask("a", "2027-03-11", "19:00-20:00", ["Ara"], latest: "21:00"),
  ]
  expected = """
    Mon 2027-03-01
    Request  Hours        Members  Score  Old queue  Score  New queue
    p        17:00-18:40  Ara        0.0  Moon         0.0  Moon

    Tue 2027-03-02
    Request  Hours        Members     Score  Old queue  Score  New queue
    q        17:00-20:00  Chae, Bomi    0.0  Moon         0.0  Moon

    Thu 2027-03-11
    Request  Hours        Members  Score  Old queue  Score  New queue
    d        19:00-20:00  Dain       0.0  Moon         0.0  Moon
    b        19:00-20:00  Bomi       0.0  no: full    34.9  Moon at 20:00-21:00
    a        19:00-20:00  Ara       34.9  no: full    34.9  no: full

    """
  expect_report("calendar term.json", TermFile { requests }, expected)
}

test "a tie is measured from the lowest waiting score, and not from the next one up"
    with scenarios {
  // By June, Chae has 0.00105 of a minute, Ara 0.00094 and Bomi nothing.
  requests = [
    ask("p", "2027-03-01", "17:00-18:00", ["Ara"]),
    ask("q", "2027-03-02", "17:00-18:00", ["Chae"]),
    ask("c", "2027-06-14", "19:00-20:00", ["Chae"]),
    ask("a", "2027-06-14", "19:00-20:00", ["Ara"]),
    ask("b", "2027-06-14", "19:00-20:00", ["Bomi"]),
  ]
  expected = """
    Mon 2027-03-01
    Request  Hours        Members  Score  Old queue  Score  New queue
    p        17:00-18:00  Ara        0.0  Moon         0.0  Moon

    Tue 2027-03-02
    Request  Hours        Members  Score  Old queue  Score  New queue
    q        17:00-18:00  Chae       0.0  Moon         0.0  Moon

    Mon 2027-06-14
    Request  Hours        Members  Score  Old queue  Score  New queue
    c        19:00-20:00  Chae       0.0  no: full     0.0  no: full
    a        19:00-20:00  Ara        0.0  no: full     0.0  Moon
    b        19:00-20:00  Bomi       0.0  Moon         0.0  no: full

    """
  expect_report("calendar term.json", TermFile { requests }, expected)
}
