// The steps that prove Comparison.awards_no_copy, in rules.stet, from one turn up to a whole term.
part of new_queue

// Step 1: what NewQueue.take_turns claims of a round. On each turn, it uses the next two lemmas.
pub spec fn no_copy_gets_hours_asked(decisions: [Decision], requests: [Request]) -> Bool {
  every decision in decisions {
    if is_copy(decision.request, requests) { decision.hours() != decision.request.hours() }
  }
}

// A copy has the same score as the request that it repeats, so that one has had its turn already.
proof fn original_went_first(
  decisions: [Decision],
  next: Decision,
  requests: [Request],
  sessions: [Request],
  cap: ScoreCap?,
  today: Date,
) {
  require ids_differ(requests) and is_copy(next.request, requests)
  require is_next(next, still_waiting(requests, decisions), sessions, cap, today)
  claim any decision in decisions { copies.repeats(next.request, decision.request) }

  spec waiting = still_waiting(requests, decisions)
  prove every other in waiting {
    if copies.repeats(next.request, other) {
      average(sessions, cap, other, today) == average(sessions, cap, next.request, today)
    }
  }
}

// Either that one has the hours, or whatever kept it from them keeps the copy from them too.
proof fn copy_does_not_fit(
  decisions: [Decision],
  request: Request,
  plan: Plan,
  earlier: [Session],
) {
  require rounds.has_true_reasons(decisions, plan) and rounds.all_keep_to(decisions, :hours_asked)
  require plan.sessions == earlier + rounds.sessions_in(decisions)
  require any decision in decisions { copies.repeats(request, decision.request) }
  claim not plan.fits(request, request.hours())

  prove every decision in decisions {
    if copies.repeats(request, decision.request) { not plan.fits(request, request.hours()) }
  } by {
    prove decision.request.members.has(request.members[0])
    prove if decision.outcome is :awarded(studio, hours) {
      plan.sessions.has(Session { request: decision.request, studio, hours })
    }
  }
}

// Step 2: from a day's rounds to the day. A copy has no turn to move, and if the request that it
// repeats isn't waiting with it for a second turn, that one has the hours already.
pub proof fn copy_rule_for_one_day(day: Day, agenda: Agenda) {
  require day.follows(agenda) and no_copy_gets_hours_asked(day.first_round, agenda.requests)
  require no_copy_gets_hours_asked(day.second_round, day.second_line(agenda))
  require every request in agenda.requests { request.date == agenda.date }
  claim every request in agenda.requests {
    if is_copy(request, agenda.requests) { day.gives(request) is none }
  }

  rounds.decided_were_asked(day.second_round, day.second_line(agenda))
  rounds.sessions_are_moves(day.moves)
  if not day.moves.is_empty() {
    rounds.decided_were_asked(day.moves, day.moving_line(agenda))
  }

  prove every request in day.second_line(agenda) {
    if is_copy(request, agenda.requests) { not rounds.is_awarded_in(day.second_round, request) }
  } by {
    prove every first in agenda.requests {
      if copies.repeats(request, first) and rounds.is_awarded_in(day.first_round, first) {
        not rounds.is_awarded_in(day.second_round, request)
      }
    } by {
      permutation_has_same_items(request.members, first.members)
      not_awarded_twice(day, agenda, first, request, request.members[0])
    }
  }
}

proof fn not_awarded_twice(
  day: Day,
  agenda: Agenda,
  first: Request,
  second: Request,
  member: Trainee,
) {
  require day.follows(agenda)
    and rounds.is_awarded_in(day.first_round, first)
    and first.cancelled != agenda.date
  require first.hours() == second.hours()
    and first.members.has(member)
    and second.members.has(member)
  claim not rounds.is_awarded_in(day.second_round, second)

  prove any session in day.kept() { session.request == first and session.hours == first.hours() }
  prove every session in rounds.sessions_in(day.second_round) {
    session.request != second or session.hours != second.hours()
  }
}

// Step 3: from one day's copies to the term's, on each day from `first` on.
pub proof fn copy_rule_for_days(days: [Day], agendas: [Agenda], first: Int, term: Term) {
  require agenda.are_days_of(agendas, term.requests) and replay.follow(days, agendas)
  require replay.all_took_turns<NewQueue>(days, agendas, first, term.score_cap)
  claim every at in first..days.size {
    every request in agendas[at].requests {
      if is_copy(request, term.requests) { days[at].gives(request) is none }
    }
  } by {
    copies.outlasts_a_filter(
      request,
      term.requests,
      each => agenda.is_asked_on(each, agendas[at].date),
    )
    copy_rule_for_one_day(days[at], agendas[at])
  }
}
