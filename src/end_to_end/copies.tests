// Requests that are entered twice.
import server/scenarios
import ../main { expect_report }
import ./term_json { TermFile, ask, roster }

test "a request that's entered twice doesn't get a second session by moving" with scenarios {
  requests = [
    ask("p", "2027-03-01", "17:00-19:00", ["Bomi"]),
    ask("a1", "2027-03-02", "19:00-20:00", ["Ara"], latest: "21:00"),
    ask("a2", "2027-03-02", "19:00-20:00", ["Ara"], latest: "21:00"),
    ask("b", "2027-03-02", "19:00-20:00", ["Bomi"], latest: "21:00"),
  ]
  expected = """
    Mon 2027-03-01
    Request  Hours        Members  Score  Old queue  Score  New queue
    p        17:00-19:00  Bomi       0.0  Moon         0.0  Moon

    Tue 2027-03-02
    Request  Hours        Members  Score  Old queue        Score  New queue
    a1       19:00-20:00  Ara        0.0  Moon               0.0  Moon
    a2       19:00-20:00  Ara       60.0  no: Ara is busy   60.0  no: Ara is busy
    b        19:00-20:00  Bomi     108.0  no: full         108.0  Moon at 20:00-21:00

    """
  expect_report("calendar term.json", TermFile { requests }, expected)
}

test "a copy may list its members in any order, but needs the same window and a first that stands"
    with scenarios {
  trainees = roster(["Ara", "Bomi", "Chae", "Dain", "Eunbi"])
  requests = [
    ask("x", "2027-03-01", "19:00-20:00", ["Chae"]),
    ask(
      "g1",
      "2027-03-01",
      "19:00-20:00",
      ["Ara", "Bomi"],
      latest: "23:00",
      cancelled: "2027-03-02",
    ),
    ask("g2", "2027-03-01", "19:00-20:00", ["Bomi", "Ara"], earliest: "19:00", latest: "23:00"),
    ask("y", "2027-03-02", "19:00-20:00", ["Dain"]),
    ask("c1", "2027-03-02", "19:00-20:00", ["Chae"], latest: "21:00", cancelled: "2027-03-02"),
    ask("c2", "2027-03-02", "19:00-20:00", ["Chae"], latest: "21:00"),
    ask("z", "2027-03-03", "19:00-20:00", ["Eunbi"]),
    ask("d1", "2027-03-03", "19:00-20:00", ["Dain"]),
    ask("d2", "2027-03-03", "19:00-20:00", ["Dain"], latest: "21:00"),
  ]
  expected = """
    Mon 2027-03-01
    Request  Hours        Members    Score  Old queue  Score  New queue
    x        19:00-20:00  Chae         0.0  Moon         0.0  Moon
    g1       19:00-20:00  Ara, Bomi    0.0  no: full     0.0  Moon at 20:00-21:00  cancelled 2027-03-02
    g2       19:00-20:00  Bomi, Ara    0.0  no: full     0.0  no: full

    Tue 2027-03-02
    Request  Hours        Members  Score  Old queue  Score  New queue
    y        19:00-20:00  Dain       0.0  Moon         0.0  Moon
    c1       19:00-20:00  Chae      54.0  no: full    54.0  no: full             cancelled 2027-03-02
    c2       19:00-20:00  Chae      54.0  no: full    54.0  Moon at 20:00-21:00

    Wed 2027-03-03
    Request  Hours        Members  Score  Old queue  Score  New queue
    z        19:00-20:00  Eunbi      0.0  Moon         0.0  Moon
    d1       19:00-20:00  Dain      54.0  no: full    54.0  no: full
    d2       19:00-20:00  Dain      54.0  no: full    54.0  Moon at 20:00-21:00

    """
  expect_report("calendar term.json", TermFile { trainees, requests }, expected)
}

test "the old queue can award a group's copy that another member booked" with scenarios {
  trainees = roster(["Ara", "Bomi", "Chae"])
  requests = [
    ask("p", "2027-03-08", "17:00-18:00", ["Ara"]),
    ask("g1", "2027-03-09", "19:00-20:00", ["Ara", "Bomi"], latest: "22:00"),
    ask("g2", "2027-03-09", "19:00-20:00", ["Bomi", "Ara"], latest: "22:00"),
  ]
  term = TermFile { trainees, requests }
  expected = """
    Mon 2027-03-08
    Request  Hours        Members  Score  Old queue  Score  New queue
    p        17:00-18:00  Ara        0.0  Moon         0.0  Moon

    Tue 2027-03-09
    Request  Hours        Members    Score  Old queue        Score  New queue
    g1       19:00-20:00  Ara, Bomi   54.0  no: Ara is busy   27.0  Moon
    g2       19:00-20:00  Bomi, Ara    0.0  Moon              57.0  no: Bomi is busy

    """
  expect_report("calendar term.json", term, expected)
}
