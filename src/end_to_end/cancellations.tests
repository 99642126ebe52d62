// Sessions that the academy cancels.
import server/scenarios
import ../main { expect_report }
import ./term_json { TermFile, ask, roster }

test "the spread marks cancelled sessions, ahead of anyone that they reach" with scenarios {
  requests = [
    ask("g", "2027-03-01", "17:00-19:00", ["Ara", "Bomi", "Chae"]),
    ask("s", "2027-03-01", "19:00-20:00", ["Bomi"]),
    ask("t", "2027-03-01", "20:00-21:40", ["Dain"]),
    ask("b", "2027-03-02", "19:00-20:00", ["Bomi"], latest: "22:00"),
    ask("a", "2027-03-02", "19:00-21:00", ["Ara"]),
    ask("e", "2027-03-03", "19:00-20:00", ["Ara"]),
    ask("f", "2027-03-03", "19:00-20:00", ["Dain"], cancelled: "2027-03-05"),
    ask("h", "2027-03-04", "19:00-20:00", ["Chae"], cancelled: "2027-03-04"),
    ask("i", "2027-03-04", "19:00-20:00", ["Ara"], cancelled: "2027-03-04"),
    ask("j", "2027-03-04", "21:00-22:00", ["Ara"], cancelled: "2027-03-06"),
    ask("k", "2027-03-04", "21:00-22:00", ["Bomi"]),
  ]
  expected = """
    Replayed 11 requests. The old and new queues disagree on 4.
    The new queue moved 1 session to other hours.

    FIRST DIFFERING AWARD
    On Tue 2027-03-02 the old queue gives 19:00-20:00 to Bomi, and the new one moves that session to 21:00-22:00.

    Request  Hours        Members  Score  Old queue  Score  New queue
    b        19:00-20:00  Bomi      54.0  Moon        90.0  Moon at 21:00-22:00
    a        19:00-21:00  Ara      108.0  no: full    36.0  Moon

    WHY
    The lowest score goes first, and a tie goes to the request that's listed first.
    These were the scores as each queue chose, in faded minutes, with that day's awards so far.

    For b, a:
    The old queue put b (54.0) before a (108.0).
    The new one put a (36.0) before b (90.0).
    Request  Trainee  Solo  Booked  Refunds  Old score  Solo  Shared  New score
    b        Bomi     54.0     0.0      0.0       54.0  54.0    36.0       90.0
    a        Ara       0.0   108.0      0.0      108.0   0.0    36.0       36.0

    Booked: the old queue charges a whole rehearsal to whoever booked it, and ranks it by her score.
    Refunds: it refunds a cancelled session in full, even the part that had already faded.
    Shared: the new queue splits a rehearsal among its members, and ranks it by their average.

    HOW IT SPREADS
    The new queue was run again, with that day awarded the old way.
    These later awards turn on that day. Otherwise is the score in that replay.

    Day             Request  Hours        Members  Effect      Score  Otherwise
    Wed 2027-03-03  e        19:00-20:00  Ara      lost: full  140.4       32.4
    Wed 2027-03-03  f        19:00-20:00  Dain     won          81.0       81.0  cancelled 2027-03-05, reaches Dain
    Thu 2027-03-04  j        21:00-22:00  Ara      lost: full  126.4       83.2  cancelled 2027-03-06
    Thu 2027-03-04  k        21:00-22:00  Bomi     won         121.5      121.5

    It reaches 3 of 4 trainees.
    Of 2 later disagreements between the queues, it causes 2, and 0 would have come anyway.

    WHO GETS THE HOURS
    Minutes in a studio over the whole term, without cancelled sessions.

    Trainee  Old queue  New queue  Change
    Ara            120        240    +120
    Bomi           240        300     +60
    Chae           120        120       0
    Dain           100        100       0

    """
  expect_report("compare term.json", TermFile { requests }, expected)
}

test "a day with nothing but cancellations has no requests to show" with scenarios {
  trainees = roster(["Ara", "Bomi", "Chae"])
  requests = [
    ask("a", "2027-03-08", "19:00-20:00", ["Ara"], cancelled: "2027-03-09"),
    ask("b", "2027-03-09", "19:00-20:00", ["Bomi"], cancelled: "2027-03-08"),
  ]
  term = TermFile { trainees, requests }
  expected = """
    There are no requests to show.

    """
  expect_report("calendar term.json --date 2027-03-09", term, expected)
}

test "WHY shows what the old queue refunded beyond what was left of a session" with scenarios {
  trainees = roster(["Ara", "Bomi", "Chae"])
  requests = [
    ask("p", "2027-03-08", "15:00-16:00", ["Ara"]),
    ask("q", "2027-03-08", "16:00-18:00", ["Ara"], cancelled: "2027-03-10"),
    ask("r", "2027-03-08", "18:00-18:50", ["Bomi"]),
    ask("a", "2027-03-10", "19:00-20:00", ["Ara"]),
    ask("b", "2027-03-10", "19:00-20:00", ["Bomi"]),
  ]
  term = TermFile { trainees, requests }
  expected = """
    Replayed 5 requests. The old and new queues disagree on 2.

    FIRST DIFFERING AWARD
    On Wed 2027-03-10 the old queue gives 19:00-20:00 to Ara, and the new one doesn't.

    Request  Hours        Members  Score  Old queue  Score  New queue
    a        19:00-20:00  Ara       25.8  Moon        48.6  no: full
    b        19:00-20:00  Bomi      40.5  no: full    40.5  Moon

    WHY
    The lowest score goes first, and a tie goes to the request that's listed first.
    These were the scores as each queue chose, in faded minutes, with that day's awards so far.

    For a, b:
    The old queue put a (25.8) before b (40.5).
    The new one put b (40.5) before a (48.6).
    Request  Trainee  Solo  Booked  Refunds  Old score  Solo  Shared  New score
    a        Ara      48.6     0.0    -22.8       25.8  48.6     0.0       48.6
    b        Bomi     40.5     0.0      0.0       40.5  40.5     0.0       40.5

    Booked: the old queue charges a whole rehearsal to whoever booked it, and ranks it by her score.
    Refunds: it refunds a cancelled session in full, even the part that had already faded.
    Shared: the new queue splits a rehearsal among its members, and ranks it by their average.

    HOW IT SPREADS
    The new queue was run again, with that day awarded the old way.
    No later award turns on that day.
    It reaches 2 of 3 trainees.

    WHO GETS THE HOURS
    Minutes in a studio over the whole term, without cancelled sessions.

    Trainee  Old queue  New queue  Change
    Ara            120         60     -60
    Bomi            50        110     +60
    Chae             0          0       0

    """
  expect_report("compare term.json", term, expected)
}

test "WHY explains second turns by scores that count that day's earlier awards" with scenarios {
  trainees = roster(["Ara", "Bomi", "Chae"])
  requests = [
    ask("g", "2027-03-08", "17:00-19:00", ["Ara", "Bomi"]),
    ask("c", "2027-03-09", "19:00-20:00", ["Chae"], cancelled: "2027-03-09"),
    ask("b", "2027-03-09", "19:00-20:00", ["Bomi"]),
    ask("a", "2027-03-09", "19:00-20:00", ["Ara"]),
    ask("w", "2027-03-09", "17:00-17:20", ["Bomi"]),
  ]
  term = TermFile { trainees, requests }
  expected = """
    Replayed 5 requests. The old and new queues disagree on 2.

    FIRST DIFFERING AWARD
    On Tue 2027-03-09 the old queue gives 19:00-20:00 to Bomi, and the new one doesn't.

    Request  Hours        Members  Score  Old queue  Score  New queue
    b        19:00-20:00  Bomi      20.0  Moon        74.0  no: full
    a        19:00-20:00  Ara      108.0  no: full    54.0  Moon

    WHY
    The lowest score goes first, and a tie goes to the request that's listed first.
    These were the scores as each queue chose, in faded minutes, with that day's awards so far.

    For b, a:
    The old queue put b (20.0) before a (108.0).
    The new one put a (54.0) before b (74.0).
    Request  Trainee  Solo  Booked  Refunds  Old score  Solo  Shared  New score
    b        Bomi     20.0     0.0      0.0       20.0  20.0    54.0       74.0
    a        Ara       0.0   108.0      0.0      108.0   0.0    54.0       54.0

    Booked: the old queue charges a whole rehearsal to whoever booked it, and ranks it by her score.
    Refunds: it refunds a cancelled session in full, even the part that had already faded.
    Shared: the new queue splits a rehearsal among its members, and ranks it by their average.

    HOW IT SPREADS
    The new queue was run again, with that day awarded the old way.
    No later award turns on that day.
    It reaches 2 of 3 trainees.

    WHO GETS THE HOURS
    Minutes in a studio over the whole term, without cancelled sessions.

    Trainee  Old queue  New queue  Change
    Ara            120        180     +60
    Bomi           200        140     -60
    Chae             0          0       0

    """
  expect_report("compare term.json", term, expected)
}
