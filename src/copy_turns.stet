// Why a copy never gets a studio in the new queue. It's only for proofs.
part of new_queue

// On the days from `first` on, no copy gets any hours, whether it asked for them or not.
pub proof fn copies_get_no_studio(days: [Day], agendas: [Agenda], first: Int, term: Term) {
  require agenda.are_days_of(agendas, term.requests) and replay.follow(days, agendas)
  require replay.all_took_turns<NewQueue>(days, agendas, first, term.score_cap)
  claim every at in first..days.size {
    every request in agendas[at].requests {
      if is_copy(request, term.requests) { days[at].gives(request) is none }
    }
  } by {
    copies.outlasts_a_filter(
      request,
      term.requests,
      each => agenda.is_asked_on(each, agendas[at].date),
    )
    replay.copies_get_nothing(days[at], agendas[at])
  }
}

// A copy has the same score as the request that it repeats, so that one has had its turn already.
proof fn original_went_first(
  decisions: [Decision],
  next: Decision,
  requests: [Request],
  sessions: [Request],
  cap: ScoreCap?,
  today: Date,
) {
  require ids_differ(requests) and is_copy(next.request, requests)
  require is_next(next, still_waiting(requests, decisions), sessions, cap, today)
  claim any decision in decisions { copies.repeats(next.request, decision.request) }

  spec waiting = still_waiting(requests, decisions)
  prove ids_differ(waiting)
  prove every other in waiting {
    if copies.repeats(next.request, other) {
      average(sessions, cap, other, today) == average(sessions, cap, next.request, today)
    }
  }
}

// Either that one has the hours, or whatever kept it from them keeps the copy from them too.
proof fn copy_does_not_fit(
  decisions: [Decision],
  request: Request,
  plan: Plan,
  earlier: [Session],
) {
  require rounds.has_true_reasons(decisions, plan) and rounds.all_keep_to(decisions, :hours_asked)
  require plan.sessions == earlier + rounds.sessions_in(decisions)
  require any decision in decisions { copies.repeats(request, decision.request) }
  claim not plan.fits(request, request.hours())

  prove every decision in decisions {
    if copies.repeats(request, decision.request) { not plan.fits(request, request.hours()) }
  } by {
    prove decision.request.members.has(request.members[0])
    prove if decision.outcome is :awarded(studio, hours) {
      plan.sessions.has(Session { request: decision.request, studio, hours })
    }
  }
}
