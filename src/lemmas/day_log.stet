// Steps that the proofs need about one day.
part of day_log

pub proof fn planned_were_asked(day: Day, agenda: Agenda) {
  require day.follows(agenda)
  claim every session in requests_in(day.plan.sessions) {
    agenda.requests.has(session) and session.cancelled != agenda.date
  }

  rounds.sessions_are_as_asked(day.second_round)
  rounds.decided_were_asked(day.first_round, agenda.requests)
  rounds.decided_were_asked(day.second_round, day.second_line(agenda))
  rounds.sessions_are_moves(day.moves)
  if not day.moves.is_empty() {
    rounds.decided_were_asked(day.moves, day.moving_line(agenda))
  }
}

// A request's last decision says which hours it got, if any.
pub proof fn last_decision_tells(day: Day, agenda: Agenda) {
  require day.follows(agenda) and ids_differ(agenda.requests)
  claim every decision: Decision {
    if day.is_last(decision) {
      agenda.requests.has(decision.request) and decision.hours() == day.gives(decision.request)
    }
  }

  rounds.decided_were_asked(day.second_round, day.second_line(agenda))
  rounds.decided_differ(day.second_round, day.second_line(agenda))
  rounds.sessions_are_moves(day.moves)
  if not day.moves.is_empty() {
    rounds.decided_were_asked(day.moves, day.moving_line(agenda))
    rounds.decided_differ(day.moves, day.moving_line(agenda))
  }
}

// `first` is the plan after the first round, which only changes if a cancellation makes room.
pub proof fn last_refusals_hold(day: Day, agenda: Agenda, first: Plan) {
  require day.follows(agenda) and day.moves.is_empty()
  require has_true_reasons(day.first_round, first) and has_true_reasons(day.second_round, day.plan)
  require first.sessions == sessions_in(day.first_round)
  require (any session in first.sessions { session.request.cancelled == agenda.date })
    or day.plan.studios == first.studios
  claim day.has_no_hours_asked_left(agenda)

  if any session in first.sessions { session.request.cancelled == agenda.date } {
    rounds.turned_away_do_not_fit(day.second_round, day.second_line(agenda), day.plan)
  } else {
    rounds.turned_away_do_not_fit(day.first_round, agenda.requests, first)
    filter_all(first.sessions, session => session.request.cancelled != day.plan.date)
  }
}

// `before` is the day as it was before its moves.
pub proof fn no_room_is_left(before: Day, day: Day, agenda: Agenda) {
  require before.has_no_hours_asked_left(agenda)
  require identical(day.first_round, before.first_round)
    and identical(day.second_round, before.second_round)
  require decides_each_once(day.moves, day.moving_line(agenda))
  require all_keep_to(day.moves, :other_hours) and has_true_reasons(day.moves, day.plan)
  require day.plan.studios == before.plan.studios
  require day.plan.sessions == before.plan.sessions + sessions_in(day.moves)
  claim day.leaves_no_room(agenda)

  rounds.sessions_are_moves(day.moves)
  plan.only_fills_up(before.plan, day.plan, sessions_in(day.moves))
}
