import ./fixtures { ara, bomi, chae, crowded_term, dain, request }
import ./model
import ./term { Request, Term }

// Follows what comes after a start in which Ara loses day 2 under the old queue, because she booked
// the rehearsal, and wins it under the new one.
fn spread_of(later: [Request]) -> Spread {
  start: List<Request> = [
    request("group", 1, "19:00-20:00", [ara, bomi]),
    request("ara", 2, "19:00-21:00", [ara]),
    request("bomi", 2, "19:00-21:00", [bomi]),
  ]
  term = Term { studios: ["Moon"], trainees: [ara, bomi, chae, dain], requests: start + later }
  Spread.new(Comparison.new(term), 1)
}

test "a difference passes from one trainee to the next" {
  spread = spread_of([
    request("warm-up", 3, "17:00-18:00", [chae]),
    request("a", 4, "19:00-21:00", [ara]),
    request("b", 4, "19:00-21:00", [chae]),
    request("stretch", 4, "17:00-18:00", [dain]),
    request("c", 5, "19:00-20:00", [chae]),
    request("d", 5, "19:00-20:00", [dain]),
  ])
  expect spread.changes.map(change => (change.pair.request.id, change.pair.after.is_award()))
    == [("a", false), ("b", true), ("c", false), ("d", true)]
  expect spread.changes.map(change => change.newly_reached) == [[], [chae], [], [dain]]
}

test "a later disagreement among other trainees isn't blamed on the first" {
  spread = spread_of([
    request("their group", 3, "19:00-20:00", [chae, dain]),
    request("chae", 4, "19:00-20:00", [chae]),
    request("dain", 4, "19:00-20:00", [dain]),
  ])
  expect spread == Spread { reached: Set.of([ara, bomi]), independent: 2 }
}

test "the changes are those that a plain model gives" (seed: u32) {
  term = crowded_term(seed)
  compared = Comparison.new(term)
  first = compared.first_difference() else return
  date = compared.agendas[first].date
  script = compared.old_days.flat_map(each => each.plan.sessions).map(session => session.request)
  actual = model.play(term).sessions.map(held => held.0)
  otherwise = model.play(term, script, date).sessions.map(held => held.0)

  // The model only reports the sessions that outlast their day.
  changed = Spread.new(compared, first).changes.map(change => change.pair.request)
  for each in term.requests {
    if each.cancelled == each.date { continue }
    expect changed.has(each) == (each.date > date and actual.has(each) != otherwise.has(each))
  }
}
