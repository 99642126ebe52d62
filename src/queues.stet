// What a replay asks of a queue, and what both queues promise it.
import time { Date }
import ./answers { WrongAnswer }
import ./plan { Plan }
import ./rounds {
  Decision, all_keep_to, decides_each_once, has_true_reasons, requests_in, sessions_in,
}
import ./term { Request, ScoreCap, Term, Trainee, ids_differ }

pub trait Queue {
  // The sessions that it has awarded and not been told to cancel, oldest first.
  spec standing(self) -> [Request]

  // The cap that it holds scores to, which stays the same all term.
  spec score_cap(self) -> ScoreCap?

  // Its own rules for the turns of a round, given the sessions that were standing when it began.
  spec is_in_turn(
    decisions: [Decision],
    requests: [Request],
    standing: [Request],
    cap: ScoreCap?,
    today: Date,
  ) -> Bool

  spec makes_moves() -> Bool

  begin_day(edit self, date: Date)
    claim @standing() == old @standing() and @score_cap() == old @score_cap()

  score(self, trainee: Trainee, today: Date) -> F64

  // Decides each request in turn, and adds those that it awards to the plan.
  award(edit self, requests: [Request], edit plan: Plan) -> List<Decision> fails WrongAnswer
    proved require ids_differ(requests) and none_after(@standing(), plan.date)
    claim @score_cap() == old @score_cap()
    claim plan.date == old plan.date
    claim if succeeds {
      decides_each_once(result, requests) and all_keep_to(result, :hours_asked)
    }
    claim if succeeds { plan.sessions == old plan.sessions + sessions_in(result) }
    claim if succeeds { has_true_reasons(result, plan) }
    claim if succeeds {
      Self.is_in_turn(result, requests, old @standing(), @score_cap(), plan.date)
    }
    claim if succeeds {
      @standing() == old @standing() + requests_in(sessions_in(result))
    }

  // Gives each request a turn to move, if this queue makes moves, and adds those to the plan.
  offer_moves(edit self, requests: [Request], edit plan: Plan) -> List<Decision> fails WrongAnswer
    proved require ids_differ(requests) and none_after(@standing(), plan.date)
    claim @score_cap() == old @score_cap()
    claim plan.date == old plan.date and plan.studios == old plan.studios
    claim if succeeds and Self.makes_moves() {
      decides_each_once(result, requests)
        and Self.is_in_turn(result, requests, old @standing(), @score_cap(), plan.date)
    }
    claim if succeeds and not Self.makes_moves() { result.is_empty() }
    claim if succeeds { plan.sessions == old plan.sessions + sessions_in(result) }
    claim if succeeds {
      all_keep_to(result, :other_hours) and has_true_reasons(result, plan)
    }
    claim if succeeds {
      @standing() == old @standing() + requests_in(sessions_in(result))
    }

  // Does nothing if the request wasn't awarded.
  cancel(edit self, request: Request)
    proved require every session in @standing() { session.id != request.id or session == request }
    claim @standing() == (old @standing()).filter(session => session != request)
    claim @score_cap() == old @score_cap()
}

pub spec fn none_after(sessions: [Request], date: Date) -> Bool {
  every session in sessions { session.date <= date }
}

pub spec fn without(sessions: [Request], cancelled: [Request]) -> [Request] {
  sessions.filter(session => not cancelled.has(session))
}

pub fn cancel_all<Q: Queue>(edit queue: Q, term: ProofOnly<Term>, cancelled: [Request]) {
  proved require ids_differ(term.requests)
  proved require term.includes(queue.standing()) and term.includes(cancelled)
  claim queue.standing() == without(old queue.standing(), cancelled)
  claim queue.score_cap() == old queue.score_cap()

  for at, request in cancelled {
    invariant queue.standing() == without(old queue.standing(), cancelled[..at])

    queue.cancel(request)
    proof without_one_more(old queue.standing(), cancelled[..at], request)
  }
}

proof fn without_one_more(sessions: [Request], cancelled: [Request], next: Request) {
  claim without(sessions, cancelled + [next])
    == without(sessions, cancelled).filter(each => each != next)
}
