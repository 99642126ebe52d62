// Whole terms, made from seeds, through both queues.
import time
import ./fixtures { drawn_term, spaced_term, with_cap, with_windows }
import ./model
import ./new_queue { NewQueue }
import ./old_queue { OldQueue }
import ./term { Term }

fn through_new(term: Term) -> List<Day> {
  var queue = NewQueue.new(term.studios, term.score_cap)
  run(edit queue, term, agenda.days_of(term.requests))
}

fn through_old(term: Term) -> List<Day> {
  var queue = OldQueue.new(term.studios)
  run(edit queue, term, agenda.days_of(term.requests))
}

// Expects the new queue to give the model's turns, scores, moves and sessions.
fn expect_the_models_turns(term: Term) {
  days = through_new(term)
  played = model.play(term)
  expect days
      .flat_map(day => day.plan.sessions)
      .map(each => (each.request, each.studio, Int(each.hours.start)))
    == played.sessions

  decisions = days.flat_map(day => day.first_round + day.second_round + day.moves)
  expect decisions.size == played.turns.size
  for at, turn in played.turns {
    decision = decisions[at]
    given: (Text, Int)? = match decision.outcome {
      :awarded(studio, hours) => (studio, hours.start)
      :refused(_) => none
    }

    expect (decision.request, decision.score, given)
      == (turn.request, F64(turn.score) / 1e9, turn.given)
  }
}

test "the new queue plays as the model does on six crowded evenings" (seed: u32) {
  expect_the_models_turns(drawn_term(seed))
}

test "the new queue plays as the model does with windows" (seed: u32) {
  expect_the_models_turns(drawn_term(seed, [:windows]))
}

test "the new queue plays as the model does under a cap, with windows or without" (seed: u32) {
  expect_the_models_turns(each(drawn_term(seed, [:cap]), drawn_term(seed, [:windows, :cap])))
}

test "the new queue plays as the model does when requests are entered twice, or nearly" (
  seed: u32,
) {
  term = drawn_term(seed, [:windows, :copies])
  expect_the_models_turns(
    each(term, drawn_term(seed, [:windows, :copies, :cap]), term.without_windows())
  )
}

test "the new queue plays as the model does over a long term" (seed: u32) {
  expect_the_models_turns(drawn_term(seed, [:long]))
}

test "the new queue plays as the model does over a long term with windows" (seed: u32) {
  expect_the_models_turns(drawn_term(seed, [:long, :windows]))
}

test "the new queue plays as the model does over a long term under a cap" (seed: u32) {
  expect_the_models_turns(drawn_term(seed, [:long, :cap]))
}

test "entering requests again gains nobody a session, and costs nobody one" (seed: u32) {
  term = drawn_term(seed, [:windows])
  again = term.requests
    .filter(each => each.cancelled != each.date)
    .map(each => Request { ..each, id: "{each.id} again", members: each.members.reversed() })

  expect through_new(Term { ..term, requests: term.requests + again }).map(day => day.plan.sessions)
    == through_new(term).map(day => day.plan.sessions)
}

test "a cap that nobody reaches changes nothing, and no cap changes the old queue" (seed: u32) {
  term = drawn_term(seed, [:windows])
  expect through_new(Term { ..term, score_cap: 100_000 }) == through_new(term)
  expect through_old(with_cap(term, seed)) == through_old(term)
}

test "windows don't change who gets the hours that she asked for that day" (seed: u32) {
  term = spaced_term(seed, 0)
  for at, day in through_new(with_windows(term, seed)) {
    expect day.plan.sessions
        .filter(session => session.hours == session.request.hours())
        .map(session => (session.request.id, session.studio))
      == through_new(term)[at].plan.sessions.map(session => (session.request.id, session.studio))
  }
}

// The model rounds as the queue does. This doesn't, so it shows how much the rounding can lose.
test "over a long term, a score stays within a hair of fading by exactly a tenth" (seed: u32) {
  var sessions = List<Request>()
  for day in through_new(drawn_term(seed, [:long])) {
    today = day.plan.date
    sessions.retain(each => not (each.cancelled is some(date) and date <= today))
    for trainee, score in day.morning_scores {
      var exact = 0.0, minutes = 0
      for each in sessions {
        share = model.share(each, trainee)
        exact += F64(share) * F64(0.9).powi(time.days_between(each.date, today))
        minutes += share
      }

      // A minute loses under a billionth each night, and those losses fade too, so under ten in
      // all.
      expect -1e-10 < exact - score <= F64(minutes) * 1e-8
    }

    sessions.extend(day.plan.sessions.map(session => session.request))
  }
}

// This keeps one running score, as the rule is worded, and doesn't round it.
test "a capped score stays within a hair of a running total that stops at the cap" (seed: u32) {
  term = drawn_term(seed, [:long, :cap])
  cap = F64(term.score_cap else panic("it has a cap"))
  var sessions = List<Request>()
  for day in through_new(term) {
    today = day.plan.date
    sessions.retain(each => not (each.cancelled is some(date) and date <= today))
    for trainee, score in day.morning_scores {
      var exact = 0.0, minutes = 0, since = sessions.first()?.date else today
      for each in sessions {
        share = model.share(each, trainee)
        exact = min(exact * F64(0.9).powi(time.days_between(since, each.date)) + F64(share), cap)
        minutes += share
        since = each.date
      }

      exact *= F64(0.9).powi(time.days_between(since, today))
      expect score <= cap and -1e-10 < exact - score <= F64(minutes) * 1e-8
    }

    sessions.extend(day.plan.sessions.map(session => session.request))
  }
}

test "the old queue's answers always pass the check, and no date has two plans" (seed: u32) {
  dates = through_old(each(drawn_term(seed), drawn_term(seed, [:long]))).map(day => day.plan.date)
  expect dates.is_sorted() and Set.of(dates).size == dates.size
}

test "with no groups and no cancellations, the queues only differ in how they round" (seed: u32) {
  var term = drawn_term(seed)
  term.requests.retain(request => request.members.size == 1 and request.cancelled is none)
  in_old = through_old(term).flat_map(day => day.first_round)
  in_new = through_new(term).flat_map(day => day.first_round)

  expect in_old.size == in_new.size
  for at, decision in in_old {
    expect (decision.score - in_new[at].score).abs() < 1e-6
    if decision.request != in_new[at].request { return }  // Floats broke a tie the other way.
    expect decision.outcome == in_new[at].outcome
  }
}
