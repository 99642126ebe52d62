// Takes a queue through a term, a day at a time. Both queues get the same calls from here.
import time { Date }
import ./agenda { Agenda }
import ./plan { Outcome, Plan, Refusal, Session }
import ./term { Request, Term, Trainee, ids_differ }

// The Python gave an answer that can't be right, so the replay stops.
pub data WrongAnswer { message: Text }

// `score` is what the request was ranked by when its turn came, in minutes.
pub data Decision { request: Request, score: F64, outcome: Outcome }

pub spec fn decides_each_once(decisions: [Decision], requests: [Request]) -> Bool {
  is_permutation(decisions.map(decision => decision.request), requests)
}

pub spec fn sessions_in(decisions: [Decision]) -> [Session] {
  decisions.flat_map(decision => match decision.outcome {
    :awarded(studio) => [Session { request: decision.request, studio }]
    :refused(_) => []
  })
}

// Nobody was turned away for a reason that isn't so.
pub spec fn has_true_reasons(decisions: [Decision], plan: Plan) -> Bool {
  every decision in decisions {
    if decision.outcome is :refused(reason) { plan.bears_out(reason, decision.request) }
  }
}

pub trait Queue {
  begin_day(edit self, date: Date)
  score(self, trainee: Trainee) -> F64

  // Decides each request in turn, and adds those that it awards to the plan.
  award(edit self, requests: [Request], edit plan: Plan) -> List<Decision> fails WrongAnswer
    proved require ids_differ(requests)
    claim plan.date == old plan.date
    claim if succeeds { decides_each_once(result, requests) }
    claim if succeeds { plan.sessions == old plan.sessions + sessions_in(result) }
    claim if succeeds { has_true_reasons(result, plan) }

  // Does nothing if the request wasn't awarded.
  cancel(edit self, request: Request)
}

pub data Day {
  morning_scores: Map<Trainee, F64>,  // of those who asked for a studio, before any award
  first_round: List<Decision>,
  second_round: List<Decision>,  // for those who were turned away, if a cancellation made room
  plan: Plan,                    // the sessions that stood at the end of the day
}

pub fn Decision.is_award(self) -> Bool { @outcome is :awarded(_) }

// Each request's decision by its id. One from the second round replaces the one from the first.
pub fn Day.last_decisions(self) -> Map<Text, Decision> {
  Map.of(@first_round + @second_round, decision => (decision.request.id, decision))
}

// Checks an answer, and adds it to the plan if it's an award. A queue calls this before it charges
// for an award, or reports an award or a refusal that came from the Python.
pub fn admit(edit plan: Plan, request: Request, outcome: Outcome) {
  claim succeeds == (request.date == plan.date and outcome == (old plan).right_outcome(request))
  claim if succeeds and outcome is :awarded(studio) {
    plan.sessions == old plan.sessions + [Session { request, studio }]
  } else {
    plan.sessions == old plan.sessions
  }

  claim plan.date == old plan.date
  claim if succeeds and outcome is :refused(reason) { plan.bears_out(reason, request) }

  // A later award never makes an earlier refusal wrong.
  claim every reason: Refusal, other: Request {
    if (old plan).bears_out(reason, other) { plan.bears_out(reason, other) }
  }

  if plan.accept(request, outcome) { return }

  message = match (outcome, plan.right_outcome(request)) {
    (:awarded(studio), _) => "giving {studio} to request {request.id} would break a rule"
    (_, :awarded(studio)) => "request {request.id} was turned away, though it could have {studio}"
    else => "request {request.id} was turned away for the wrong reason"
  }

  fail WrongAnswer { message }
}

pub fn run<Q: Queue>(edit queue: Q, term: Term, agendas: [Agenda]) -> List<Day> {
  proved require ids_differ(term.requests)
  proved require every agenda in agendas { agenda.is_from(term.requests) }

  agendas.map(agenda => run_day(edit queue, term, agenda))
}

fn run_day<Q: Queue>(edit queue: Q, term: Term, agenda: Agenda) -> Day {
  proved require ids_differ(term.requests) and agenda.is_from(term.requests)

  queue.begin_day(agenda.date)
  for request in agenda.late_cancellations { queue.cancel(request) }

  var morning_scores = Map<Trainee, F64>()
  for request in agenda.requests {
    for member in request.members {
      _ = morning_scores.get_or_insert_by(member, () => queue.score(member))
    }
  }

  var plan = Plan.new(agenda.date, term.studios)
  first_round = queue.award(agenda.requests, edit plan)

  var awarded = Set<Text>(), has_made_room = false
  for decision in first_round {
    if not decision.is_award() { continue }
    _ = awarded.add(decision.request.id)
    if decision.request.cancelled == agenda.date {
      queue.cancel(decision.request)
      plan.cancel(decision.request.id)
      has_made_room = true
    }
  }

  waiting =
    agenda.requests.filter(each => not awarded.has(each.id) and each.cancelled != agenda.date)
  second_round = if has_made_room { queue.award(waiting, edit plan) } else { [] }
  Day { morning_scores, first_round, second_round, plan }
}

// The minutes that each trainee spent in sessions that were never cancelled.
pub fn minutes_practiced(days: [Day]) -> Map<Trainee, Int> {
  var minutes = Map<Trainee, Int>()
  for day in days {
    for session in day.plan.sessions {
      if session.request.cancelled is not none { continue }
      for member in session.request.members {
        minutes.get_or_insert(member, 0) += session.request.minutes()
      }
    }
  }

  minutes
}
