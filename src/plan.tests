import ./fixtures { ara, bomi, chae, dain, day, request }

const studios: List<Text> = ["Moon", "Star"]

fn Plan.give(edit self, studio: Str, hours: Str, members: [Trainee]) -> Bool {
  @accept(request(hours, 1, hours, members), :awarded(studio))
}

test "a session may end at the curfew of its youngest member, but not after it" {
  plan = Plan.new(day(1), studios)
  expect plan.refusal(request("a", 1, "21:00-22:00", [ara, dain])) is none
  expect plan.refusal(request("a", 1, each("21:00-22:01", "00:30-01:30"), [ara, dain]))
    == :past_curfew("Dain")
}

test "a rehearsal counts in full toward each member's daily limit" {
  var plan = Plan.new(day(1), studios)
  expect plan.give("Moon", "17:00-18:30", [ara, bomi, dain])
  expect plan.refusal(request("a", 1, "19:00-19:30", [chae, dain])) is none
  expect plan.refusal(request("a", 1, "19:00-19:31", [chae, dain])) == :over_limit("Dain")
  expect not plan.give("Moon", "19:00-19:31", [chae, dain])
}

test "sessions may touch, but can't share a studio or a trainee" {
  var plan = Plan.new(day(1), studios)
  expect plan.give("Moon", "19:00-20:00", [ara])
  expect not plan.give("Moon", "19:59-21:00", [bomi])
  expect not plan.give("Star", "18:00-19:01", [bomi, ara])
  expect plan.give("Star", "19:00-20:00", [bomi])
  expect plan.give("Moon", "20:00-21:00", [ara, bomi])
}

test "a cancellation frees the studio and the time" {
  var plan = Plan.new(day(1), studios)
  expect plan.give("Moon", "19:00-21:00", [dain])
  plan.cancel("19:00-21:00")
  expect plan.give("Moon", "20:00-22:00", [dain])
}

test "a plan holds no other day's sessions" {
  var plan = Plan.new(day(2), studios)
  expect not plan.give("Moon", "19:00-20:00", [ara])
}

test "only the first listed studio that's free may be given" {
  var plan = Plan.new(day(1), studios)
  expect not plan.give(each("Star", "Sun", "moon"), "19:00-20:00", [ara])
}

test "it's only full when every studio is taken for some of the time" {
  var plan = Plan.new(day(1), studios)
  wanted = request("a", 1, "19:00-20:00", [chae])
  expect plan.give("Moon", "18:30-19:01", [ara])
  expect not plan.accept(wanted, :refused(:no_studio))
  expect plan.give("Moon", "19:59-21:00", [ara])
  expect not plan.accept(wanted, :refused(:no_studio))
  expect plan.give("Star", "19:59-21:00", [bomi])
  expect plan.accept(wanted, :refused(:no_studio))
  expect Plan.new(day(1), []).right_outcome(wanted) == :refused(:no_studio)
}
