import ./fixtures { ara, between, bomi, chae, dain, day, request, span }

const studios: List<Text> = ["Moon", "Star"]

fn Plan.give(edit self, studio: Str, hours: Str, members: [Trainee]) -> Bool {
  @accept(request(hours, 1, hours, members), :awarded(studio, span(hours)))
}

test "a session may end at the curfew of its youngest member, but not after it" {
  plan = Plan.new(day(1), studios)
  expect plan.refusal(request("a", 1, "21:00-22:00", [ara, dain])) is none
  expect plan.refusal(request("a", 1, each("21:00-22:01", "00:30-01:30"), [ara, dain]))
    == :past_curfew("Dain")
}

test "a rehearsal counts in full toward each member's daily limit" {
  var plan = Plan.new(day(1), studios)
  expect plan.give("Moon", "17:00-18:30", [ara, bomi, dain])
  expect plan.refusal(request("a", 1, "19:00-19:30", [chae, dain])) is none
  expect plan.refusal(request("a", 1, "19:00-19:31", [chae, dain])) == :over_limit("Dain")
  expect not plan.give("Moon", "19:00-19:31", [chae, dain])
}

test "sessions may touch, but can't share a studio or a trainee" {
  var plan = Plan.new(day(1), studios)
  expect plan.give("Moon", "19:00-20:00", [ara])
  expect not plan.give("Moon", "19:59-21:00", [bomi])
  expect not plan.give("Star", "18:00-19:01", [bomi, ara])
  expect plan.give("Star", "19:00-20:00", [bomi])
  expect plan.give("Moon", "20:00-21:00", [ara, bomi])
}

test "a cancellation frees the studio and the time" {
  var plan = Plan.new(day(1), studios)
  expect plan.give("Moon", "19:00-21:00", [dain])
  plan.cancel("19:00-21:00")
  expect plan.give("Moon", "20:00-22:00", [dain])
}

test "a plan holds no other day's sessions" {
  var plan = Plan.new(day(2), studios)
  expect not plan.give("Moon", "19:00-20:00", [ara])
}

test "only the first listed studio that's free may be given" {
  var plan = Plan.new(day(1), studios)
  expect not plan.give(each("Star", "Sun", "moon"), "19:00-20:00", [ara])
}

test "a plan is only full when every studio is taken for some of the time" {
  var plan = Plan.new(day(1), studios)
  wanted = request("a", 1, "19:00-20:00", [chae])
  expect plan.give("Moon", "18:30-19:01", [ara])
  expect not plan.accept(wanted, :refused(:no_studio))
  expect plan.give("Moon", "19:59-21:00", [ara])
  expect not plan.accept(wanted, :refused(:no_studio))
  expect plan.give("Star", "19:59-21:00", [bomi])
  expect plan.accept(wanted, :refused(:no_studio))
  expect Plan.new(day(1), []).at_hours_asked(wanted) == :refused(:no_studio)
}

// Both studios are taken from 19:00 to 20:00.
fn full_at_seven() -> Plan {
  var plan = Plan.new(day(1), studios)
  expect plan.give("Moon", "19:00-20:00", [ara]) and plan.give("Star", "19:00-20:00", [bomi])
  plan
}

fn Plan.move_of(self, hours: Str, window: Str, members: [Trainee]) -> Outcome {
  @at_other_hours(between(window, request("a", 1, hours, members)))
}

test "a move takes the nearest start, and the earlier of two that are as near" {
  plan = full_at_seven()
  expect plan.move_of("19:00-20:00", "06:00-06:00", [chae]) == :awarded("Moon", span("18:00-19:00"))
  expect plan.move_of("19:01-20:01", "06:00-06:00", [chae]) == :awarded("Moon", span("20:00-21:00"))
}

test "a move stays inside its window, to the minute" {
  plan = full_at_seven()
  expect plan.move_of("19:00-20:00", "18:01-21:00", [chae]) == :awarded("Moon", span("20:00-21:00"))
  expect plan.move_of("19:00-20:00", each("18:01-20:59", "19:00-20:00"), [chae])
    == :refused(:no_other_hours)
}

test "a nearer start in a later studio beats a farther one in the first" {
  var plan = full_at_seven()
  expect plan.give("Moon", "20:00-20:01", [ara])
  expect plan.move_of("19:00-20:00", "19:00-23:00", [chae]) == :awarded("Star", span("20:00-21:00"))
}

test "a move waits for every member, and keeps to each one's curfew and limit" {
  var plan = full_at_seven()
  expect plan.give("Moon", "20:00-20:47", [dain])
  expect plan.move_of("19:00-20:13", "19:00-23:00", [chae, dain])
    == :awarded("Moon", span("20:47-22:00"))
  expect plan.move_of("22:30-23:00", "17:00-23:00", [chae, dain])
    == :awarded("Moon", span("21:30-22:00"))
  expect plan.move_of("22:30-23:00", "21:31-06:00", [chae, dain]) == :refused(:no_other_hours)
  expect plan.move_of("19:00-20:14", "06:00-06:00", [chae, dain]) == :refused(:no_other_hours)
}

test "a move may reach either end of the day, but not pass it" {
  var plan = Plan.new(day(1), ["Moon"])
  expect plan.give("Moon", "07:00-10:00", [ara]) and plan.give("Moon", "02:00-05:00", [bomi])
  expect plan.move_of("07:00-08:00", "06:00-06:00", [chae]) == :awarded("Moon", span("06:00-07:00"))
  expect plan.move_of("04:00-05:00", "06:00-06:00", [chae]) == :awarded("Moon", span("05:00-06:00"))
  expect plan.move_of("04:00-05:01", "06:00-06:00", [chae]) == :awarded("Moon", span("00:59-02:00"))
}

test "only the right move is accepted, on a turn to move, and it then holds its new hours" {
  var plan = full_at_seven()
  wanted = between("17:00-22:00", request("a", 1, "19:00-20:00", [chae]))
  right = Outcome.awarded("Moon", span("18:00-19:00"))
  expect not plan.accept(wanted, right)
  expect not plan.accept(wanted, :awarded("Star", span("18:00-19:00")), :other_hours)
  expect not plan.accept(wanted, :awarded("Moon", span("20:00-21:00")), :other_hours)
  expect not plan.accept(wanted, :refused(:no_other_hours), :other_hours)
  expect plan.accept(wanted, right, :other_hours)
  expect plan.at_hours_asked(request("b", 1, "18:00-18:30", [dain]))
    == :awarded("Star", span("18:00-18:30"))
  expect plan.refusal(request("b", 1, "18:00-18:30", [chae])) == :elsewhere("Chae")
}
