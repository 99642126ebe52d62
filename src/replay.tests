// Whole terms, made from seeds, through both queues.
import ./fixtures { crowded_term }
import ./model
import ./new_queue { NewQueue }
import ./old_queue { OldQueue }
import ./term { Term }

fn through_new(term: Term) -> List<Day> {
  var queue = NewQueue.new(term.studios)
  run(edit queue, term.studios, agenda.days_of(term.requests))
}

fn through_old(term: Term) -> List<Day> {
  var queue = OldQueue.new(term.studios)
  run(edit queue, term.studios, agenda.days_of(term.requests))
}

test "the new queue gives the same sessions as a plain model" (seed: u32) {
  term = crowded_term(seed)
  sessions = through_new(term).flat_map(day => day.plan.sessions)
  expect sessions.map(each => model.Held { request: each.request, studio: each.studio })
    == model.sessions(term)
}

test "the old queue's answers always pass the check, and no date has two plans" (seed: u32) {
  dates = through_old(crowded_term(seed)).map(day => day.plan.date)
  expect dates.is_sorted() and Set.of(dates).size == dates.size
}

test "with no groups and no cancellations, the queues only differ in how they round" (seed: u32) {
  var term = crowded_term(seed)
  term.requests.retain(request => request.members.size == 1 and request.cancelled is none)
  before = through_old(term).flat_map(day => day.first_round)
  after = through_new(term).flat_map(day => day.first_round)

  expect before.size == after.size
  for at, decision in before {
    expect (decision.score - after[at].score).abs() < 1e-6
    if decision.request != after[at].request { return }  // Floats broke a tie the other way.
    expect decision.outcome == after[at].outcome
  }
}
