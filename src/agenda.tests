import ./fixtures { ara, cancelled_on, day, request }

test "days come in order, and keep their requests in the term's order" {
  a = request("a", 9, "20:00-21:00", [ara])
  b = request("b", 2, "19:00-20:00", [ara])
  c = request("c", 9, "18:00-19:00", [ara])
  expect days_of([a, b, c])
    == [Agenda { date: day(2), requests: [b] }, Agenda { date: day(9), requests: [a, c] }]
}

test "a cancellation may come before a session's day, on it or after it" {
  early = cancelled_on(1, request("a", 2, "19:00-20:00", [ara]))
  same_day = cancelled_on(2, request("b", 2, "19:00-20:00", [ara]))
  late = cancelled_on(5, request("c", 2, "19:00-20:00", [ara]))
  expect days_of([early, same_day, late]) == [
    Agenda { date: day(2), requests: [same_day, late] },
    Agenda { date: day(5), late_cancellations: [late] },
  ]
}
