import ./fixtures { ara, between, bomi, chae, dain, drawn_term, request }
import ./model
import ./term { Request, Term }

// Follows what comes after a start in which Ara loses day 2 under the old queue, because she booked
// the rehearsal, and wins it under the new one.
fn spread_of(later: [Request]) -> Spread {
  start: List<Request> = [
    request("group", 1, "19:00-20:00", [ara, bomi]),
    request("ara", 2, "19:00-21:00", [ara]),
    request("bomi", 2, "19:00-21:00", [bomi]),
  ]
  term = Term { studios: ["Moon"], trainees: [ara, bomi, chae, dain], requests: start + later }
  Spread.new(Comparison.new(term), 1)
}

test "a difference passes from one trainee to the next" {
  spread = spread_of([
    request("warm-up", 3, "17:00-18:00", [chae]),
    request("a", 4, "19:00-21:00", [ara]),
    request("b", 4, "19:00-21:00", [chae]),
    request("stretch", 4, "17:00-18:00", [dain]),
    request("c", 5, "19:00-20:00", [chae]),
    request("d", 5, "19:00-20:00", [dain]),
  ])
  expect spread.changes.map(change => (change.request.id, change.in_new.is_award()))
    == [("a", false), ("b", true), ("c", false), ("d", true)]
  expect spread.changes.map(change => change.newly_reached) == [[], [chae], [], [dain]]
}

test "a later disagreement among other trainees isn't blamed on the first" {
  spread = spread_of([
    request("their group", 3, "19:00-20:00", [chae, dain]),
    request("chae", 4, "19:00-20:00", [chae]),
    request("dain", 4, "19:00-20:00", [dain]),
  ])
  expect spread == Spread { reached: Set.of([ara, bomi]), independent: 2 }
}

test "a disagreement isn't blamed on the first if it would only have taken another form" {
  // The old queue refuses both. Whoever lost day 2 moves first, and gets the nearer hours.
  spread = spread_of([
    request("c", 3, "19:00-20:00", [chae]),
    between("19:00-22:00", request("a", 3, "19:00-20:00", [ara])),
    between("19:00-22:00", request("b", 3, "19:00-20:00", [bomi])),
  ])
  expect spread.changes.map(change => change.request.id) == ["a", "b"]
  expect (spread.knock_on, spread.independent) == (0, 2)
}

// The start of each request that got a studio.
fn awarded_in(played: model.Played) -> Map<Request, Int> {
  Map.of_pairs(
    played.turns.filter_map(turn => turn.given.map(((_, start)) => (turn.request, start)))
  )
}

// Works the whole spread out from three sets of awards: the old queue's, the model's, and the
// model's when the first day with a difference goes the old way.
fn expect_the_models_spread(term: Term) {
  compared = Comparison.new(term)
  old_decisions = compared.old_days.flat_map(day => day.first_round + day.second_round)
  old_awards = Map.of(
    old_decisions.filter(each => each.is_award()),
    each => (each.request, Int(each.request.start)),
  )
  new_awards = awarded_in(model.play(term))
  in_order = term.requests.sorted_by(each => (each.date, each.start))
  disputed = in_order.filter(each => old_awards.get(each) != new_awards.get(each))

  found = compared.first_difference()
  expect found.map(at => compared.agendas[at].date) == disputed.first()?.date
  first = found else return
  date = disputed[0].date

  script = compared.old_days.flat_map(day => day.plan.sessions).map(session => session.request)
  otherwise = awarded_in(model.play(term, script, scripted_until: date))
  spread = Spread.new(compared, first)
  later = disputed.filter(each => each.date > date)
  expect spread.knock_on == later.count(each => otherwise.get(each) == old_awards.get(each))
  expect spread.independent == later.count(each => otherwise.get(each) != old_awards.get(each))

  changed =
    in_order.filter(each => each.date > date and new_awards.get(each) != otherwise.get(each))
  expect spread.changes.map(change => change.request) == changed

  var reached = Set.of(disputed.filter(each => each.date == date).flat_map(each => each.members))
  for at, change in spread.changes {
    expect change.in_new.hours().map(hours => Int(hours.start)) == new_awards.get(changed[at])
    expect change.otherwise.hours().map(hours => Int(hours.start)) == otherwise.get(changed[at])
    expect change.newly_reached == changed[at].members.filter(member => not reached.has(member))
    reached.extend(changed[at].members)
  }

  expect spread.reached == reached
}

test "the spread is the model's on six crowded evenings" (seed: u32) {
  expect_the_models_spread(drawn_term(seed))
}

test "the spread is the model's with windows" (seed: u32) {
  expect_the_models_spread(drawn_term(seed, [:windows]))
}

test "the spread is the model's under a cap, with windows or without" (seed: u32) {
  expect_the_models_spread(each(drawn_term(seed, [:cap]), drawn_term(seed, [:windows, :cap])))
}

test "the spread is the model's when requests are entered twice, or nearly" (seed: u32) {
  expect_the_models_spread(drawn_term(seed, [:windows, :copies]))
}

test "the spread is the model's over a long term" (seed: u32) {
  expect_the_models_spread(drawn_term(seed, [:long]))
}
