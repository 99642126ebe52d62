import ./fixtures { ara, bomi, chae, dain, request }
import ./term { Request, Term }

fn report(requests: [Request]) -> Text {
  render(Comparison.new(Term { studios: ["Moon"], trainees: [ara, bomi, chae, dain], requests }))
}

test "a term on which the queues agree has no first difference" {
  text = report([request("a", 1, "19:00-20:00", [ara])])
  expect text.starts_with("Replayed 1 request. The old and new queues make the same awards.\n")
  expect not text.contains("FIRST")
}

test "a difference that's only rounding is called that" {
  // After 300 nights, the old queue's float is still just above zero.
  text = report([
    request("a", 1, "19:00-20:00", [ara]),
    request("b", 301, "19:00-20:00", [ara]),
    request("c", 301, "19:00-20:00", [bomi]),
  ])
  expect text.contains("the new queue gives 19:00-20:00 to Ara, and the old one doesn't")
  expect text.contains("rounding broke a tie")
}

test "a difference from a rehearsal that has all but faded isn't blamed on rounding alone" {
  // The old queue still holds 0.0002 minutes against Ara, who booked, and nothing against Bomi.
  text = report([
    request("a", 1, "19:00-20:00", [ara, bomi]),
    request("b", 120, "19:00-20:00", [ara]),
    request("c", 120, "19:00-20:00", [bomi]),
  ])
  expect text.contains("the new queue gives 19:00-20:00 to Ara, and the old one doesn't")
  expect text.contains("rounding broke a tie, or practice that has all but faded did")
}
