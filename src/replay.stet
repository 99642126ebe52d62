// Takes a queue through a term, a day at a time. Both queues get the same calls from here.
import time { Date }
import ./agenda { Agenda }
import ./day_log { Day }
import ./plan { Plan, Session }
import ./queues { Queue, cancel_all, without }
import ./rounds { decides_each_once, requests_in, sessions_in }
import ./term { Request, ScoreCap, Term, Trainee, ids_differ }

part history, lemmas/replay

// Plays the days that come after `earlier`, which the queue has already been through.
pub fn run<Q: Queue>(
  edit queue: Q,
  term: Term,
  agendas: [Agenda],
  earlier: [Day] = [],
) -> List<Day> {
  proved require ids_differ(term.requests) and agenda.are_days_of(agendas, term.requests)
  proved require follow(earlier, agendas) and queue.standing() == standing_after(earlier)
  claim if succeeds {
    earlier.size + result.size == agendas.size and follow(earlier + result, agendas)
  }

  claim if succeeds { queue.standing() == standing_after(earlier + result) }
  claim if succeeds {
    all_took_turns<Q>(earlier + result, agendas, earlier.size, old queue.score_cap())
  }

  var days = List<Day>()
  for at in earlier.size..agendas.size {
    invariant at == earlier.size + days.size and follow(earlier + days, agendas)
    invariant queue.standing() == standing_after(earlier + days)

    // Each day so far went by the sessions that were standing that morning.
    invariant all_took_turns<Q>(earlier + days, agendas, earlier.size, queue.score_cap())

    proof next_morning(earlier + days, agendas, term)
    day = run_day(edit queue, term, agendas[at])
    proof next_evening(earlier + days, day, agendas[at], term)
    days.push(day)
  }

  days
}

fn run_day<Q: Queue>(edit queue: Q, term: Term, agenda: Agenda) -> Day {
  proved require ids_differ(term.requests) and agenda.is_from(term.requests)
  proved require every session in queue.standing() {
    term.requests.has(session) and session.date < agenda.date
  }

  spec morning = without(old queue.standing(), agenda.late_cancellations)
  claim queue.score_cap() == old queue.score_cap()
  claim if succeeds {
    result.follows(agenda)
      and took_turns<Q>(result, agenda, morning, queue.score_cap())
      and made_its_moves<Q>(result, agenda, morning, queue.score_cap())
  }

  claim if succeeds {
    queue.standing() == morning + requests_in(result.plan.sessions)
  }

  var day = give_hours_asked(edit queue, term, agenda)
  spec before = day
  day.moves = queue.offer_moves(day.waiting_to_move(agenda), edit day.plan)
  prove if Q.makes_moves() { day.leaves_no_room(agenda) } by {
    day_log.no_room_is_left(before, day, agenda)
  }

  day
}

// Plays a day as far as its moves: its cancellations, its first turns and any second ones.
fn give_hours_asked<Q: Queue>(edit queue: Q, term: Term, agenda: Agenda) -> Day {
  proved require ids_differ(term.requests) and agenda.is_from(term.requests)
  proved require every session in queue.standing() {
    term.requests.has(session) and session.date < agenda.date
  }

  spec morning = without(old queue.standing(), agenda.late_cancellations)
  claim queue.score_cap() == old queue.score_cap()
  claim if succeeds {
    result.follows(agenda) and took_turns<Q>(result, agenda, morning, queue.score_cap())
  }

  claim if succeeds {
    queue.standing() == morning + requests_in(result.plan.sessions)
  }

  claim if succeeds {
    result.moves.is_empty() and result.has_no_hours_asked_left(agenda)
  }

  queue.begin_day(agenda.date)
  cancel_all(edit queue, proof_only(term), agenda.late_cancellations)
  morning_scores = scores_of_members(queue, agenda)

  var plan = Plan.new(agenda.date, term.studios)
  first_round = queue.award(agenda.requests, edit plan)
  proof rounds.decided_were_asked(first_round, agenda.requests)
  proof rounds.sessions_are_as_asked(first_round)
  spec first_plan = plan
  has_made_room = cancel_todays(edit queue, edit plan, proof_only(term), proof_only(morning))

  second_round = if has_made_room {
    queue.award(day_log.turned_away(agenda, first_round), edit plan)
  } else {
    []
  }

  day = Day { morning_scores, first_round, second_round, moves: [], plan }
  proof day_log.last_refusals_hold(day, agenda, first_plan)
  day
}

fn scores_of_members<Q: Queue>(queue: Q, agenda: Agenda) -> Map<Trainee, F64> {
  var scores = Map<Trainee, F64>()
  for request in agenda.requests {
    for member in request.members {
      _ = scores.get_or_insert_by(member, () => queue.score(member, agenda.date))
    }
  }

  scores
}

// Takes back the plan's sessions that are cancelled on their own day. Returns whether it had any.
fn cancel_todays<Q: Queue>(
  edit queue: Q,
  edit plan: Plan,
  term: ProofOnly<Term>,
  morning: ProofOnly<List<Request>>,
) -> Bool {
  proved require ids_differ(term.requests) and term.includes(requests_in(plan.sessions))
  proved require every session in morning {
    term.requests.has(session) and session.date < plan.date
  }

  proved require queue.standing() == morning + requests_in(plan.sessions)
  claim plan.date == old plan.date and plan.studios == old plan.studios
  claim plan.sessions
    == (old plan.sessions).filter(session => session.request.cancelled != plan.date)
  claim queue.standing() == morning + requests_in(plan.sessions)
  claim queue.score_cap() == old queue.score_cap()
  claim result == any session in old plan.sessions { session.request.cancelled == plan.date }

  cancelled =
    plan.sessions.map(session => session.request).filter(each => each.cancelled == plan.date)
  cancel_all(edit queue, term, cancelled)
  for at, request in cancelled {
    invariant plan.date == old plan.date and plan.studios == old plan.studios
    invariant plan.sessions
      == (old plan.sessions).filter(session => not cancelled[..at].has(session.request))

    proof one_more_goes(old plan.sessions, cancelled[..at], request)
    plan.cancel(request.id)
  }

  proof filter_same(
    old plan.sessions,
    session => not cancelled.has(session.request),
    session => session.request.cancelled != plan.date,
  )
  proof only_todays_go(morning, old plan.sessions, cancelled, plan.date)

  not cancelled.is_empty()
}
