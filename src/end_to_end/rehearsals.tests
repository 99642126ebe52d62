// How a rehearsal's cost is shared.
import server/scenarios
import ../main { expect_report }
import ./term_json { TermFile, ask, roster }

test "a rehearsal's odd minute is charged to its first member, and can cost her a studio"
    with scenarios {
  // The rehearsal is listed last and runs past midnight, and "ARA" is Ara.
  trainees = roster(["Ara", "민지", "하린"])
  requests = [
    ask("c", "2027-03-09", "19:00-20:00", ["ARA"]),
    ask("d", "2027-03-09", "19:00-20:00", ["민지"]),
    ask("e", "2027-03-09", "19:00-20:00", ["하린"]),
    ask("z", "2027-03-10", "19:00-20:00", ["Ara"]),
    ask("g", "2027-03-08", "23:00-00:40", ["Ara", "민지", "하린"]),
  ]
  term = TermFile { studios: ["Moon", "Star"], trainees, requests }
  expected = """
    Tue 2027-03-09
    Request  Hours        Members  Score  Old queue  Score  New queue
    c        19:00-20:00  Ara       90.0  no: full    30.6  no: full
    d        19:00-20:00  민지       0.0  Moon        29.7  Moon
    e        19:00-20:00  하린       0.0  Star        29.7  Star

    """
  expect_report("calendar term.json --date 2027-03-09", term, expected)
}
