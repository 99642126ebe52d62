const valid = `
  {
    "studios": ["Moon", "Star"],
    "trainees": [
      {"name": "Hana", "daily_limit": 120, "curfew": "22:00"},
      {"name": "민지", "daily_limit": 180, "curfew": "01:00"}
    ],
    "requests": [
      {"id": "a", "date": "2027-03-02", "from": "23:30", "to": "00:30", "members": ["민지", "hana"]},
      {"id": "b", "date": "2027-03-03", "from": "19:00", "to": "20:00", "members": ["Hana"],
        "cancelled": "2027-03-05"}
    ]
  }
  `

// Returns what's wrong with the valid term after one change.
fn problem(before: Str, after: Str) -> Text {
  _ = parse(valid.replace(before, after)) catch e { return e.message }
  "nothing"
}

test "a term is read, with its members found whatever their case" {
  read = parse(valid)
  expect read.studios == ["Moon", "Star"]
  expect read.trainees[0] == Trainee { name: "Hana", daily_limit: 120, curfew: 960 }
  expect read.requests[0].members == [read.trainees[1], read.trainees[0]]
  expect read.requests[0].minutes() == 60
  expect read.requests.map(request => request.cancelled) == [none, Date.of(2027, 3, 5)]
}

test "nothing is listed twice" {
  expect problem("Star", "moon") == "studio moon is listed twice"
  expect problem(`"name": "민지"`, `"name": "HANA"`) == "trainee HANA is listed twice"
  expect problem(`"id": "b"`, `"id": "a"`) == "request a is listed twice"
  expect problem(`["Hana"]`, `["Hana", "hana"]`) == "request b: member hana is listed twice"
}

test "a request needs known members and a stretch of one day" {
  expect problem(`["Hana"]`, `["Yuna"]`) == "request b: Yuna isn't a trainee"
  expect problem(`["Hana"]`, "[]") == "request b: it has no members"
  expect problem("19:00", "7pm") == "request b: from must be a time, as HH:MM"
  expect problem("20:00", "24:00") == "request b: to must be a time, as HH:MM"
  expect problem("20:00", each("19:00", "18:00", "06:30"))
    == "request b: it must end after it starts, and by 06:00"
}

// The valid term, with these fields added to its request from 23:30 to 00:30.
fn source_with_window(fields: Str) -> Text { valid.replace(`"id": "a"`, `"id": "a", ` + fields) }

fn window_of(source: Str) -> Text {
  request = parse(source).requests[0]
  "{clock.format(request.earliest)}-{clock.format(request.latest)}"
}

test "a window's ends are each optional, and are read like from and to" {
  expect window_of(valid) == "23:30-00:30"
  expect window_of(source_with_window(`"earliest": "23:30", "latest": "00:30"`)) == "23:30-00:30"
  expect window_of(source_with_window(`"earliest": "19:07"`)) == "19:07-00:30"
  expect window_of(source_with_window(`"latest": "02:00"`)) == "23:30-02:00"

  all_day = parse(source_with_window(`"earliest": "06:00", "latest": "06:00"`)).requests[0]
  expect (all_day.earliest, all_day.latest) == (0, clock.day_minutes)
}

test "a window has to be made of times, and to hold the hours asked for" {
  expect parse(source_with_window(each(`"earliest": "7pm"`, `"earliest": ""`))) fails InvalidTerm {
    message: "request a: earliest must be a time, as HH:MM",
  }

  expect parse(source_with_window(`"latest": "24:00"`)) fails InvalidTerm {
    message: "request a: latest must be a time, as HH:MM",
  }

  expect parse(
    source_with_window(each(`"earliest": "23:31"`, `"earliest": "00:15"`))
  ) fails InvalidTerm { message: "request a: earliest can't be after from" }

  expect parse(
    source_with_window(each(`"latest": "00:29"`, `"latest": "23:45"`, `"latest": "06:01"`))
  ) fails InvalidTerm { message: "request a: latest can't be before to" }
}

test "a trainee needs a name, a limit and a curfew" {
  expect problem("22:00", "late") == "trainee Hana: the curfew must be a time, as HH:MM"
  expect problem("120", each("-1", "1441")).contains("trainees[0].daily_limit")
  expect problem("Hana", each(" ", `\u001b[2J`)).contains("can't be blank or have control")
}

// The valid term, with a cap that's written just as it's given.
fn source_with_cap(value: Str) -> Text {
  valid.replace(`"studios"`, "\"score_cap\": {value}, \"studios\"")
}

test "a cap is optional, and is from 1 to 100000 minutes" {
  expect parse(each(valid, source_with_cap("null"))).score_cap is none
  expect parse(source_with_cap("1")).score_cap == 1
  expect parse(source_with_cap("100000")).score_cap == 100_000
}

test "any other cap is refused by name" {
  value = each("0", "-1", "100001", "99.5", "1e999", "9".repeat(30), `"100"`, "true", "[]", `{}`)
  expect parse(source_with_cap(value)) fails InvalidTerm { message }
    and message.contains("score_cap")
}

test "a date that Python can't hold is refused" {
  expect problem(each("2027-03-02", "2027-03-05"), "0000-12-31").contains("can't be in the year 0")
  extreme = each("0001-01-01", "9999-12-31")
  expect problem("2027-03-02", extreme) == "nothing"
  expect problem("2027-03-05", "9999-12-31") == "nothing"

  both = valid.replace("2027-03-03", extreme).replace("2027-03-05", extreme)
  expect parse(both).requests[1].cancelled.map(date => "{date}") == extreme
}

test "a request of any date may be cancelled from 180 days before it, and no sooner" (
  days: u16,
  later: i16,
) {
  date = Date.of(2000, 1, 1)?.plus_days(days) else panic("the calendar has that day")
  offset = each(-366, -365, -181, -180, Int(later))
  cancelled = date.plus_days(offset) else panic("the calendar has that day")
  source = valid
    .replace(`"date": "2027-03-03"`, "\"date\": \"{date}\"")
    .replace(`"cancelled": "2027-03-05"`, "\"cancelled\": \"{cancelled}\"")
  if offset >= -180 {
    expect parse(source).requests[1].cancelled == cancelled
  } else {
    expect parse(source) fails InvalidTerm {
      message: "request b: cancelled can't be more than 180 days before date",
    }
  }
}

test "a misspelled field isn't skipped" {
  expect problem("cancelled", "canceled").contains("canceled")
}

test "a damaged file is read or refused, and never crashes" (position: u16, new_byte: u8?) {
  var source = copy valid.bytes
  at = Int(position) % source.size
  if new_byte is some(byte) { source[at] = byte } else { source.truncate(at) }
  _ = parse(source) catch e { expect not e.message.is_empty() }
}
