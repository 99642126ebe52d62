// Terms that the commands refuse. term_file.tests tries many more on the reader alone.
import server/scenarios
import ../main { expect_refusal, expect_report }
import ./term_json { TermFile, ask, roster }

test "a missing term is refused" with scenarios {
  expect_refusal("calendar x", TermFile {}, `"x": no such file or folder`)
}

test "a studio that's listed twice is refused" with scenarios {
  term = TermFile { studios: ["Moon", "Moon"], trainees: [] }
  expect_refusal("calendar term.json", term, "studio Moon is listed twice")
}

test "two ids that differ only in case are refused" with scenarios {
  trainees = roster(["Ara", "Bomi", "Chae"])
  requests = [
    ask("mon-1", "2027-03-08", "17:00-18:00", ["Ara"]),
    ask("MON-1", "2027-03-08", "19:00-20:00", ["Bomi"]),
  ]
  term = TermFile { trainees, requests }
  expect_refusal("compare term.json", term, "request MON-1 is listed twice")
}

test "a window that starts after its request is refused" with scenarios {
  term = TermFile { requests: [ask("a", "2027-03-08", "23:00-00:30", ["Ara"], earliest: "00:15")] }
  expect_refusal("calendar term.json", term, "request a: earliest can't be after from")
}

test "--exact still checks windows" with scenarios {
  requests = [
    ask("a", "2027-03-08", "19:00-20:00", ["Ara"]),
    ask("b", "2027-03-08", "19:00-20:00", ["Bomi"], latest: "19:59"),
  ]
  expect_refusal(
    each("compare term.json --exact", "calendar term.json --exact"),
    TermFile { requests },
    "request b: latest can't be before to",
  )
}

test "a cap that's out of range is refused" with scenarios {
  requests = [ask("a", "2027-03-08", "18:00-20:00", ["Ara"])]
  expect_refusal(
    each("compare term.json", "calendar term.json"),
    TermFile { requests, score_cap: each(0, 100_001) },
    `"score_cap": must be 1 to 100000`,
  )
}

test "a cancellation that's more than 180 days before its request is refused" with scenarios {
  cancelled = each("2026-09-01", "2026-03-02")
  requests = [
    ask("mon-ara", "2027-03-01", "19:00-20:00", ["Ara"], cancelled: cancelled),
    ask("b", "2027-03-01", "19:00-20:00", ["Bomi"]),
  ]
  expect_refusal(
    each("compare term.json", "calendar term.json --exact"),
    TermFile { requests },
    "request mon-ara: cancelled can't be more than 180 days before date",
  )
}

test "a cancellation may be exactly 180 days before its request, or long after it" with scenarios {
  requests = [
    ask("mon-ara", "2027-03-01", "19:00-20:00", ["Ara"], cancelled: "2026-09-02"),
    ask("b", "2027-03-01", "19:00-20:00", ["Bomi"], cancelled: "2028-03-02"),
  ]
  expected = """
    Mon 2027-03-01
    Request  Hours        Members  Score  Old queue  Score  New queue
    b        19:00-20:00  Bomi       0.0  Moon         0.0  Moon       cancelled 2028-03-02

    """
  expect_report("calendar term.json", TermFile { requests }, expected)
}
