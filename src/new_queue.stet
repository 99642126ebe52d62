// The new queue. It scores and awards in Stet, and books its studios in the old Python calendar.
import time { Date }
import ./agenda { Agenda }
import ./answers { WrongAnswer }
import ./copies { is_copy }
import ./day_log { Day }
import ./legacy { Calendar }
import ./plan { Offer, Outcome, Plan, Session }
import ./queues { Queue }
import ./replay
import ./rounds { Decision }
import ./scores { Ledger }
import ./term { Request, ScoreCap, Term, Trainee, ids_differ }

part turns, lemmas/copy_rule

pub type NewQueue {
  calendar: Calendar,
  ledger: Ledger,
  sessions: ProofOnly<List<Request>> = proof_only([]),
}
  // It charges for just the sessions that it has awarded, and that haven't been cancelled.
  claim @ledger.is_for(@sessions)
  // A score is capped as of each session's day, which only holds it down if the days come in order.
  claim scores.in_date_order(@sessions)

pub fn NewQueue.new(studios: [Text], cap: ScoreCap?) -> NewQueue {
  claim result.standing() == [] and result.score_cap() == cap

  NewQueue { calendar: Calendar.open(studios), ledger: Ledger.new(cap) }
}

// Takes over the first days of a term from another queue, with their cancellations and charges.
pub fn NewQueue.after(days: [Day], term: Term, agendas: [Agenda]) -> NewQueue {
  proved require ids_differ(term.requests) and agenda.are_days_of(agendas, term.requests)
  proved require replay.follow(days, agendas)
  claim result.standing() == replay.standing_after(days) and result.score_cap() == term.score_cap

  var queue = NewQueue.new(term.studios, term.score_cap)
  for at, day in days {
    // The queue holds what it would if it had made these days' awards itself.
    invariant queue.sessions == replay.standing_after(days[..at])

    proof replay.next_morning(days[..at], agendas, term)
    queues.cancel_all(edit queue, proof_only(term), agendas[at].late_cancellations)
    spec morning = queue.sessions
    for done, session in day.plan.sessions {
      invariant queue.sessions == morning + rounds.requests_in(day.plan.sessions[..done])

      queue.charge(session.request)
    }

    proof replay.next_evening(days[..at], day, agendas[at], term)
  }

  queue
}

fn NewQueue.charge(edit self, session: Request) {
  proved require queues.none_after(@sessions, session.date)
  claim @sessions == old @sessions + [session] and @ledger.cap == old @ledger.cap

  @ledger.charge(session)
  @sessions = proof_only(@sessions + [session])
}

data Waiting { request: Request, score: Int }

pub NewQueue is Queue {
  spec fn standing(self) -> [Request] { @sessions }

  spec fn score_cap(self) -> ScoreCap? { @ledger.cap }

  spec fn is_in_turn(
    decisions: [Decision],
    requests: [Request],
    standing: [Request],
    cap: ScoreCap?,
    today: Date,
  ) -> Bool {
    lowest_goes_first(decisions, requests, standing, cap, today)
      and no_copy_gets_hours_asked(decisions, requests)
  }

  spec fn makes_moves() -> Bool { true }

  // A score is worked out when it's asked for, so there's nothing to fade.
  fn begin_day(edit self, _date: Date) {}

  fn score(self, trainee: Trainee, today: Date) -> F64 {
    scores.in_minutes(@own_score(trainee, today))
  }

  fn award(edit self, requests: [Request], edit plan: Plan) -> List<Decision> fails WrongAnswer {
    @take_turns(requests, edit plan, :hours_asked)
  }

  fn offer_moves(edit self, requests: [Request], edit plan: Plan) -> List<Decision>
      fails WrongAnswer {
    @take_turns(requests, edit plan, :other_hours)
  }

  fn cancel(edit self, request: Request) {
    @calendar.release(request.id, request.date)
    proof scores.cancelling_removes(@sessions, request)
    @ledger.cancel(request)
    @sessions = proof_only(@sessions.filter(session => session != request))
  }
}

// Gives each request one turn, the lowest current score first.
fn NewQueue.take_turns(
  edit self,
  requests: [Request],
  edit plan: Plan,
  offer: Offer,
) -> List<Decision> {
  proved require ids_differ(requests) and queues.none_after(@sessions, plan.date)
  claim plan.date == old plan.date and plan.studios == old plan.studios
  claim @ledger.cap == old @ledger.cap
  claim if succeeds {
    rounds.decides_each_once(result, requests)
      and lowest_goes_first(result, requests, old @sessions, @ledger.cap, plan.date)
      and no_copy_gets_hours_asked(result, requests)
      and rounds.all_keep_to(result, offer)
      and rounds.has_true_reasons(result, plan)
      and plan.sessions == old plan.sessions + rounds.sessions_in(result)
      and @sessions == old @sessions + rounds.requests_in(rounds.sessions_in(result))
  }

  today = plan.date
  var line = requests.map(request => Waiting { request, score: @group_score(request, today) })
  var decisions = List<Decision>()
  while next_in_line(line) is some(at) {
    invariant is_permutation(
      decisions.map(each => each.request) + line.map(each => each.request),
      requests,
    )
    invariant plan.date == old plan.date and plan.studios == old plan.studios
    invariant @ledger.cap == old @ledger.cap and queues.none_after(@sessions, today)
    invariant plan.sessions == old plan.sessions + rounds.sessions_in(decisions)
    invariant @sessions == old @sessions + rounds.requests_in(rounds.sessions_in(decisions))
    invariant rounds.has_true_reasons(decisions, plan) and rounds.all_keep_to(decisions, offer)
    invariant line.map(each => each.request) == still_waiting(requests, decisions)
    invariant is_current(line, @sessions, @ledger.cap, today)
    invariant lowest_goes_first(decisions, requests, old @sessions, @ledger.cap, today)
    invariant no_copy_gets_hours_asked(decisions, requests)

    spec counted = @sessions
    spec line_before = line
    spec plan_before = plan
    Waiting { request, score } = line.remove(at)
    outcome = @serve(request, edit plan, offer)
    if outcome.is_award() { @rescore(edit line, request, today, proof_only(counted)) }

    decision = Decision { request, score: scores.in_minutes(score), outcome }
    proof first_in_line(line_before, at, decision, counted, @ledger.cap, today)
    proof one_more_turn(decisions, decision, requests, old @sessions, @ledger.cap, today)
    prove if offer is :hours_asked and is_copy(decision.request, requests) {
      not decision.is_award()
    } by {
      original_went_first(decisions, decision, requests, counted, @ledger.cap, today)
      copy_does_not_fit(decisions, decision.request, plan_before, old plan.sessions)
    }

    proof one_fewer_waits(requests, decisions, decision, at)
    decisions.push(decision)
  }

  decisions
}

// The queue gets all of its scores from here.
fn NewQueue.own_score(self, trainee: Trainee, today: Date) -> Int {
  claim result == scores.usage(@sessions, @ledger.cap, trainee, today)

  // No score is ever over the cap.
  claim if @ledger.cap is some(cap) { result <= cap * scores.minute }

  proof scores.never_over_the_cap(@sessions, @ledger.cap, trainee, today)
  @ledger.score(trainee, today)
}

// A group goes by its members' average, so it makes no difference who books.
fn NewQueue.group_score(self, request: Request, today: Date) -> Int {
  claim result == average(@sessions, @ledger.cap, request, today)
  claim if @ledger.cap is some(cap) { result <= cap * scores.minute }

  request.members.sum(member => @own_score(member, today)) / request.members.size
}

// Brings the line up to date after an award, which only moves the scores of its own members.
fn NewQueue.rescore(
  self,
  edit line: List<Waiting>,
  awarded: Request,
  today: Date,
  before: ProofOnly<List<Request>>,
) {
  proved require @sessions == before + [awarded] and is_current(line, before, @ledger.cap, today)
  claim line.map(each => each.request) == (old line).map(each => each.request)
  claim is_current(line, @sessions, @ledger.cap, today)

  proof others_keep_their_place(before, @ledger.cap, awarded, today)
  for edit other in line {
    if other.request.shares_a_member(awarded) { other.score = @group_score(other.request, today) }
  }
}

// Equal scores are rounded differently as they fade, so a gap has to be this wide to break a tie.
// WHY goes by the same margin, and why.stet spells it out in its note about ties.
pub const tie_margin = scores.minute / 1000

// Of those that are tied for the lowest score, the one that was listed first is served first.
fn next_in_line(line: [Waiting]) -> Int? {
  claim (result is none) == line.is_empty()
  claim if result is some(at) { is_first_of_lowest(line, at) }

  lowest = try line.min_by(waiting => waiting.score)?.score
  line.find_where(waiting => waiting.score - lowest < tie_margin)
}

// Gives a request its turn. The plan finds the hours, and the calendar has to agree on the studio.
fn NewQueue.serve(edit self, request: Request, edit plan: Plan, offer: Offer) -> Outcome {
  proved require queues.none_after(@sessions, plan.date)

  hours = match offer {
    :hours_asked => {
      if plan.refusal(request) is some(reason) { return :refused(reason) }
      request.hours()
    }
    :other_hours => plan.at_other_hours(request).hours() else return :refused(:no_other_hours)
  }

  outcome: Outcome = if @calendar.book(request.id, request.date, hours) is some(studio) {
    :awarded(studio, hours)
  } else {
    :refused(:no_studio)
  }

  answers.admit(edit plan, request, outcome, offer)
  if outcome.is_award() { @charge(request) }
  outcome
}
