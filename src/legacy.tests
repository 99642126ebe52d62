// These tests call the real Python, and pin down how the old queue behaves, faults included.
import ./fixtures { ara, bomi, chae, dain, day, request, span }

fn queue_on_day_one(studios: [Text]) -> PracticeQueue {
  var queue = PracticeQueue.start(studios)
  queue.advance_to(day(1))
  queue
}

test "the calendar books the first free studio, until it's released" {
  var calendar = Calendar.open(["Moon", "Star"])
  expect calendar.book("a", day(1), span("19:00-20:00")) == "Moon"
  expect calendar.book("b", day(1), span("19:30-20:30")) == "Star"
  expect calendar.book("c", day(1), span("19:59-20:30")) is none
  expect calendar.book("d", day(1), span("20:00-20:30")) == "Moon"
  expect calendar.book("e", day(2), span("19:00-20:00")) == "Moon"

  calendar.release("a", day(1))
  expect calendar.book("f", day(1), span("19:00-20:00")) == "Moon"
}

test "whoever booked pays for the whole rehearsal, and her score fades" {
  var queue = queue_on_day_one(["Moon"])
  _ = queue.award([request("a", 1, "19:00-20:40", [ara, bomi])])
  queue.advance_to(day(3))
  expect queue.score("Ara").to_fixed(6) == "81.000000" and queue.score("Bomi") == 0.0
}

test "an award sends its booker back down the line" {
  var queue = queue_on_day_one(["Moon"])
  answers = queue.award([
    request("a", 1, "18:00-19:00", [ara]),
    request("b", 1, "19:00-20:00", [ara]),
    request("c", 1, "19:00-20:00", [bomi, ara]),
  ])
  expect answers == [
    Answer { id: "a", score: 0.0, verdict: :given("Moon") },
    Answer { id: "c", score: 0.0, verdict: :given("Moon") },
    Answer { id: "b", score: 60.0, verdict: :refused(:elsewhere("Ara")) },
  ]
}

test "a request is turned away for any member's curfew or limit, or if no studio is free" {
  var queue = queue_on_day_one(["Moon"])
  answers = queue.award([
    request("a", 1, "21:30-22:30", [ara, dain]),
    request("b", 1, "17:00-19:01", [ara, dain]),
    request("c", 1, "17:00-19:00", [ara, dain]),
    request("d", 1, "18:00-19:00", [bomi]),
  ])
  expect answers.map(answer => answer.verdict) == [
    :refused(:past_curfew("Dain")),
    :refused(:over_limit("Dain")),
    :given("Moon"),
    :refused(:no_studio),
  ]
}

test "a late cancellation refunds more than is left of the session, down to zero" {
  var queue = queue_on_day_one(["Moon"])
  _ = queue.award([request("a", 1, "17:00-18:40", [ara]), request("b", 1, "19:00-20:00", [ara])])
  queue.advance_to(day(2))
  queue.cancel("a")
  expect queue.score("Ara").to_fixed(6) == "44.000000"  // Without "a", it would have been 54.
  queue.cancel("a")
  expect queue.score("Ara").to_fixed(6) == "44.000000"
  queue.cancel("b")
  expect queue.score("Ara") == 0.0
}
