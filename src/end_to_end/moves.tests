// Moves to other hours, and --exact, which turns them off.
import server/scenarios
import ../main { expect_report }
import ./term_json { TermFile, ask, trainee }

test "a move takes the nearest start in its window, and the earlier of two" with scenarios {
  requests = [
    ask("a", "2027-03-08", "19:00-20:00", ["Ara"]),
    ask("b", "2027-03-08", "19:00-20:00", ["Bomi"], earliest: "17:00", latest: "22:00"),
    ask("c", "2027-03-08", "19:00-20:00", ["Chae"], latest: "21:00"),
    ask("d", "2027-03-08", "19:00-20:00", ["Dain"], earliest: "17:01", latest: "21:59"),
  ]
  expected = """
    Mon 2027-03-08
    Request  Hours        Members  Score  Old queue  Score  New queue
    a        19:00-20:00  Ara        0.0  Moon         0.0  Moon
    b        19:00-20:00  Bomi       0.0  no: full     0.0  Moon at 18:00-19:00
    c        19:00-20:00  Chae       0.0  no: full     0.0  Moon at 20:00-21:00
    d        19:00-20:00  Dain       0.0  no: full     0.0  no: full

    """
  expect_report("calendar term.json", TermFile { requests }, expected)
}

test "moves come after every request for its own hours, and the lowest score moves first"
    with scenarios {
  requests = [
    ask("p", "2027-03-08", "17:00-18:00", ["Bomi"]),
    ask("q", "2027-03-08", "18:00-20:00", ["Dain"]),
    ask("r", "2027-03-08", "20:00-20:30", ["Chae"]),
    ask("a", "2027-03-09", "19:00-20:00", ["Ara"]),
    ask("b", "2027-03-09", "19:00-20:00", ["Bomi"], latest: "23:30"),
    ask("c", "2027-03-09", "19:00-20:00", ["Chae"], latest: "23:30"),
    ask("d", "2027-03-09", "20:00-20:47", ["Dain"]),
  ]
  expected = """
    Mon 2027-03-08
    Request  Hours        Members  Score  Old queue  Score  New queue
    p        17:00-18:00  Bomi       0.0  Moon         0.0  Moon
    q        18:00-20:00  Dain       0.0  Moon         0.0  Moon
    r        20:00-20:30  Chae       0.0  Moon         0.0  Moon

    Tue 2027-03-09
    Request  Hours        Members  Score  Old queue  Score  New queue
    a        19:00-20:00  Ara        0.0  Moon         0.0  Moon
    b        19:00-20:00  Bomi      54.0  no: full    54.0  Moon at 21:47-22:47
    c        19:00-20:00  Chae      27.0  no: full    27.0  Moon at 20:47-21:47
    d        20:00-20:47  Dain     108.0  Moon       108.0  Moon

    """
  expect_report("calendar term.json", TermFile { requests }, expected)
}

test "a curfew or a busy member can lead to a move, and a request that can't move keeps its answer"
    with scenarios {
  trainees = [
    trainee("Ara", daily_limit: 120, curfew: "22:00"),
    trainee("Bomi", curfew: "22:00"),
    trainee("Chae", curfew: "02:00"),
    trainee("Dain", curfew: "01:30"),
  ]
  requests = [
    ask("a", "2027-03-08", "21:30-22:30", ["Ara"], earliest: "20:00"),
    ask("b", "2027-03-08", "20:30-21:30", ["Bomi"]),
    ask("c", "2027-03-08", "23:00-00:00", ["Chae"]),
    ask("d", "2027-03-08", "23:00-00:30", ["Chae", "Dain"], latest: "06:00"),
    ask("e", "2027-03-08", "18:00-20:01", ["Ara"], earliest: "06:00", latest: "22:00"),
    ask("f", "2027-03-08", "23:00-00:00", ["Bomi"], earliest: "22:00"),
  ]
  term = TermFile { studios: ["Moon", "Star"], trainees, requests }
  expected = """
    Mon 2027-03-08
    Request  Hours        Members     Score  Old queue          Score  New queue
    e        18:00-20:01  Ara           0.0  no: Ara's limit      0.0  no: Ara's limit
    b        20:30-21:30  Bomi          0.0  Moon                 0.0  Moon
    a        21:30-22:30  Ara           0.0  no: Ara's curfew     0.0  Star at 21:00-22:00
    c        23:00-00:00  Chae          0.0  Moon                 0.0  Moon
    d        23:00-00:30  Chae, Dain   60.0  no: Chae is busy    30.0  Moon at 00:00-01:30
    f        23:00-00:00  Bomi         60.0  no: Bomi's curfew   60.0  no: Bomi's curfew

    """
  expect_report("calendar term.json", term, expected)
}

test "moves come after second turns, skip what's cancelled that day, and are charged and refunded"
    with scenarios {
  requests = [
    ask("a", "2027-03-08", "19:00-20:00", ["Ara"], cancelled: "2027-03-08"),
    ask("b", "2027-03-08", "19:00-20:00", ["Bomi"], earliest: "17:00"),
    ask("c", "2027-03-08", "19:00-20:00", ["Chae"], earliest: "17:00", cancelled: "2027-03-08"),
    ask(
      "d",
      "2027-03-08",
      "19:00-20:01",
      ["Dain", "Chae"],
      earliest: "17:00",
      cancelled: "2027-03-10",
    ),
    ask("e", "2027-03-09", "19:00-20:00", ["Dain"]),
    ask("f", "2027-03-09", "20:00-21:00", ["Chae"]),
    ask("g", "2027-03-10", "19:00-20:00", ["Dain"]),
  ]
  expected = """
    Mon 2027-03-08
    Request  Hours        Members     Score  Old queue  Score  New queue
    a        19:00-20:00  Ara           0.0  Moon         0.0  Moon                 cancelled 2027-03-08
    b        19:00-20:00  Bomi          0.0  Moon         0.0  Moon
    c        19:00-20:00  Chae          0.0  no: full     0.0  no: full             cancelled 2027-03-08
    d        19:00-20:01  Dain, Chae    0.0  no: full     0.0  Moon at 17:59-19:00  cancelled 2027-03-10

    Tue 2027-03-09
    Request  Hours        Members  Score  Old queue  Score  New queue
    e        19:00-20:00  Dain       0.0  Moon        27.9  Moon
    f        20:00-21:00  Chae       0.0  Moon        27.0  Moon

    Wed 2027-03-10
    Request  Hours        Members  Score  Old queue  Score  New queue
    g        19:00-20:00  Dain      54.0  Moon        54.0  Moon

    """
  expect_report("calendar term.json", TermFile { requests }, expected)
}

test "WHY lists the awards that differ only by a move, and then explains the others"
    with scenarios {
  requests = [
    ask("g", "2027-03-08", "18:00-20:00", ["Ara", "Dain"]),
    ask("h", "2027-03-08", "20:00-21:30", ["Bomi"]),
    ask("i", "2027-03-08", "21:30-23:30", ["Chae"]),
    ask("a", "2027-03-09", "19:00-20:00", ["Bomi"], latest: "21:00"),
    ask("b", "2027-03-09", "19:00-20:00", ["Ara"]),
    ask("c", "2027-03-09", "19:00-20:00", ["Chae"], latest: "22:00"),
  ]
  expected = """
    Replayed 6 requests. The old and new queues disagree on 3.
    The new queue moved 2 sessions to other hours.

    FIRST DIFFERING AWARD
    On Tue 2027-03-09 the old queue gives 19:00-20:00 to Bomi, and the new one moves that session to 20:00-21:00.

    Request  Hours        Members  Score  Old queue  Score  New queue
    a        19:00-20:00  Bomi      81.0  Moon        81.0  Moon at 20:00-21:00
    b        19:00-20:00  Ara      108.0  no: full    54.0  Moon
    c        19:00-20:00  Chae     108.0  no: full   108.0  Moon at 21:00-22:00

    WHY
    For c: both queues refused the hours asked for, and only the new one tries other hours.

    The lowest score goes first, and a tie goes to the request that's listed first.
    These were the scores as each queue chose, in faded minutes, with that day's awards so far.

    For a, b:
    The old queue put a (81.0) before b (108.0).
    The new one put b (54.0) before a (81.0).
    Request  Trainee  Solo  Booked  Refunds  Old score  Solo  Shared  New score
    a        Bomi     81.0     0.0      0.0       81.0  81.0     0.0       81.0
    b        Ara       0.0   108.0      0.0      108.0   0.0    54.0       54.0

    Booked: the old queue charges a whole rehearsal to whoever booked it, and ranks it by her score.
    Refunds: it refunds a cancelled session in full, even the part that had already faded.
    Shared: the new queue splits a rehearsal among its members, and ranks it by their average.

    HOW IT SPREADS
    The new queue was run again, with that day awarded the old way.
    No later award turns on that day.
    It reaches 3 of 4 trainees.

    WHO GETS THE HOURS
    Minutes in a studio over the whole term, without cancelled sessions.

    Trainee  Old queue  New queue  Change
    Ara            120        180     +60
    Bomi           150        150       0
    Chae           120        180     +60
    Dain           120        120       0

    """
  expect_report("compare term.json", TermFile { requests }, expected)
}

// On these evenings, the queues only come to differ because the new one makes moves.
fn three_evenings() -> TermFile {
  requests = [
    ask("a", "2027-03-08", "19:00-20:00", ["Ara"]),
    ask("b", "2027-03-08", "19:00-20:00", ["Bomi"], latest: "22:00"),
    ask("c", "2027-03-09", "19:00-20:00", ["Bomi"], earliest: "18:00"),
    ask("d", "2027-03-09", "19:00-20:00", ["Chae"]),
    ask("e", "2027-03-10", "19:00-20:00", ["Dain"]),
    ask("f", "2027-03-10", "19:00-20:00", ["Ara"], latest: "21:00"),
  ]
  TermFile { requests }
}

test "a move can be the first difference, and can send a later request to other hours"
    with scenarios {
  expected = """
    Replayed 6 requests. The old and new queues disagree on 4.
    The new queue moved 3 sessions to other hours.

    FIRST DIFFERING AWARD
    On Mon 2027-03-08 the new queue gives 20:00-21:00 to Bomi, and the old one doesn't.

    Request  Hours        Members  Score  Old queue  Score  New queue
    b        19:00-20:00  Bomi       0.0  no: full     0.0  Moon at 20:00-21:00

    WHY
    For b: both queues refused the hours asked for, and only the new one tries other hours.

    HOW IT SPREADS
    The new queue was run again, with that day awarded the old way.
    These later awards turn on that day. Otherwise is the score in that replay.

    Day             Request  Hours        Members  Effect       Score  Otherwise
    Tue 2027-03-09  c        19:00-20:00  Bomi     other hours   54.0        0.0
    Tue 2027-03-09  d        19:00-20:00  Chae     won            0.0        0.0  reaches Chae

    It reaches 2 of 4 trainees.
    Of 3 later disagreements between the queues, it causes 2, and 1 would have come anyway.

    WHO GETS THE HOURS
    Minutes in a studio over the whole term, without cancelled sessions.

    Trainee  Old queue  New queue  Change
    Ara             60        120     +60
    Bomi            60        120     +60
    Chae             0         60     +60
    Dain            60         60       0

    """
  expect_report("compare term.json", three_evenings(), expected)
}

test "--exact compares the scoring alone" with scenarios {
  expected = """
    Replayed 6 requests. The old and new queues make the same awards.

    WHO GETS THE HOURS
    Minutes in a studio over the whole term, without cancelled sessions.

    Trainee  Old queue  New queue  Change
    Ara             60         60       0
    Bomi            60         60       0
    Chae             0          0       0
    Dain            60         60       0

    """
  expect_report("compare term.json --exact", three_evenings(), expected)
}

test "--exact leaves the moves out of the calendar" with scenarios {
  expected = """
    Mon 2027-03-08
    Request  Hours        Members  Score  Old queue  Score  New queue
    a        19:00-20:00  Ara        0.0  Moon         0.0  Moon
    b        19:00-20:00  Bomi       0.0  no: full     0.0  no: full

    """
  expect_report("calendar --exact term.json --date 2027-03-08", three_evenings(), expected)
}
