import ./fixtures { ara, between, bomi, cancelled_on, chae, dain, in_one_studio, request }
import ./legacy { Legacy }

// Returns the ids of each day's sessions, in the order of their awards, with one studio to give.
fn sessions(requests: [Request]) -> List<Text> {
  var queue = NewQueue.new(["Moon"], none)
  days = replay.run(edit queue, in_one_studio(requests), agenda.days_of(requests))
  days.map(day => day.plan.sessions.map(session => session.request.id).join(" "))
}

test "a short session yesterday counts for more than a long one a fortnight ago" {
  expect sessions([
    request("long", 1, "18:00-21:00", [ara]),
    request("short", 14, "19:00-20:00", [bomi]),
    request("bomi", 15, "19:00-20:00", [bomi]),
    request("ara", 15, "19:00-20:00", [ara]),
  ]) == ["long", "short", "ara"]
}

test "one trainee can't take the whole evening by asking first" {
  expect sessions([
    request("a", 1, "18:00-19:00", [ara]),
    request("b", 1, "19:00-20:00", [ara]),
    request("c", 1, "19:00-20:00", [bomi]),
  ]) == ["a c"]
}

test "a group gains nothing by having its freshest member book" {
  expect sessions([
    request("a", 1, "17:00-19:00", [ara]),
    request("b", 1, "19:00-19:30", [bomi]),
    request("group", 2, "19:00-20:00", [chae, ara]),
    request("solo", 2, "19:00-20:00", [bomi]),
  ]) == ["a b", "solo"]
}

type TensOfMinutes = Int where 1 <= it <= 18  // up to the daily limit

// Ten of Ara's minutes fade overnight to nine of Bomi's, so the two are equal from then on, though
// they aren't rounded alike. Dain's request leaves them a first turn, a second one or a move.
test "of two who have practiced equally, the first listed wins on any turn and any day" (
  tens: TensOfMinutes,
  nights: u8,
) {
  today = 3 + Int(nights)
  aras = request("p", 1, "12:00-15:00", [ara])
  bomis = request("q", 2, "12:00-15:00", [bomi])
  (dains, window) = each(
    (request("d", today, "17:00-18:00", [dain]), "19:00-20:00"),
    (cancelled_on(today, request("d", today, "19:00-20:00", [dain])), "19:00-20:00"),
    (request("d", today, "19:00-20:00", [dain]), "19:00-21:00"),
  )
  (first, second) = each((ara, bomi), (bomi, ara))
  size = each(1, 2)
  awarded = sessions([
    Request { ..aras, end: aras.start + 10 * tens },
    Request { ..bomis, end: bomis.start + 9 * tens },
    dains,
    between(window, request("first", today, "19:00-20:00", [first, chae][..size])),
    between(window, request("second", today, "19:00-20:00", [second, chae][..size])),
  ])[2]
  expect awarded.contains("first") and not awarded.contains("second")
}

test "a gap of a whole thousandth of a minute isn't a tie" {
  asked = request("a", 1, "19:00-20:00", [ara])
  line = [1_000_005, 1_000_004, 5].map(score => Waiting { request: asked, score })
  expect next_in_line(line) == 1
}

test "a studio that a cancellation frees goes to someone who was turned away" {
  expect sessions([
    cancelled_on(1, request("a", 1, "19:00-20:00", [ara])),
    cancelled_on(1, request("b", 1, "19:00-20:00", [bomi])),
    request("c", 1, "19:00-20:00", [dain]),
  ]) == ["c"]
}

test "a late cancellation counts from that morning" {
  expect sessions([
    request("a", 1, "18:00-18:30", [bomi]),
    cancelled_on(3, request("b", 1, "19:00-21:00", [ara])),
    request("bomi", 3, "19:00-20:00", [bomi]),
    request("ara", 3, "19:00-20:00", [ara]),
  ]) == ["a b", "ara"]
}

test "a calendar that gives a studio out twice is caught" {
  for _ in 0..2 { Legacy.book.answer_next("Moon") }
  expect sessions([
    request("a", 1, "19:00-20:00", [ara]),
    request("b", 1, "19:00-20:00", [bomi]),
  ]) fails WrongAnswer { message: "giving Moon to request b would break a rule" }
}

test "a calendar that says that it's full while a studio is free is caught" {
  Legacy.book.answer_next(none)
  expect sessions([request("a", 1, "19:00-20:00", [ara])]) fails WrongAnswer {
    message: "request a was turned away, though it could have Moon",
  }
}

test "a calendar that makes up a studio is caught" {
  Legacy.book.answer_next("Sun")
  expect sessions([request("a", 1, "19:00-20:00", [ara])]) fails WrongAnswer {
    message: "giving Sun to request a would break a rule",
  }
}

// Ara has the only studio at 19:00, and Bomi would take any hour until 21:00.
fn ara_then_bomi() -> List<Request> {
  [
    request("a", 1, "19:00-20:00", [ara]),
    between("19:00-21:00", request("b", 1, "19:00-20:00", [bomi])),
  ]
}

test "a move can't take the hours that someone asked for, however high her score" {
  expect sessions(ara_then_bomi()) == ["a b"]
  expect sessions(ara_then_bomi() + [request("a again", 1, "20:00-21:00", [ara])]) == ["a a again"]
}

test "a move is charged at once, so one trainee can't take all of the spare hours" {
  expect sessions(
    ara_then_bomi() + [
      between("18:00-20:00", request("b again", 1, "19:00-20:00", [bomi])),
      between("18:00-20:00", request("c", 1, "19:00-20:00", [chae])),
    ]
  ) == ["a b c"]
}

test "a calendar that gives a move the wrong studio, or none, is caught" {
  (answer, problem) = each(
    (some("Sun"), "giving Sun to request b would break a rule"),
    (none, "request b was turned away, though it could have Moon"),
  )
  Legacy.book.answer_next("Moon")
  Legacy.book.answer_next(none)
  Legacy.book.answer_next(answer)
  expect sessions(ara_then_bomi()) fails WrongAnswer { message } and message == problem
}
