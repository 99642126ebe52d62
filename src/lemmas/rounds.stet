// Steps that the proofs need about one round.
part of rounds

pub proof fn sessions_are_as_asked(decisions: [Decision]) {
  require all_keep_to(decisions, :hours_asked)
  claim every session in sessions_in(decisions) {
    is_awarded_in(decisions, session.request) and session.hours == session.request.hours()
  }
}

pub proof fn sessions_are_moves(decisions: [Decision]) {
  require all_keep_to(decisions, :other_hours)
  claim every session in sessions_in(decisions) {
    any decision in decisions {
      decision.request == session.request
        and decision.outcome == :awarded(session.studio, session.hours)
    }
  }

  claim every decision in decisions {
    if decision.outcome is :awarded(studio, hours) {
      sessions_in(decisions).has(Session { request: decision.request, studio, hours })
    }
  }
}

pub proof fn decided_were_asked(decisions: [Decision], requests: [Request]) {
  require decides_each_once(decisions, requests)
  claim every decision in decisions { requests.has(decision.request) }
  claim every request in requests {
    any decision in decisions { decision.request == request }
  }
}

pub proof fn decided_differ(decisions: [Decision], requests: [Request]) {
  require decides_each_once(decisions, requests) and ids_differ(requests)
  claim every i, a in decisions {
    every j, b in decisions { i == j or a.request.id != b.request.id }
  }
}

// Those whom a round turned away don't fit at the hours that they asked for.
pub proof fn turned_away_do_not_fit(round: [Decision], requests: [Request], after: Plan) {
  require decides_each_once(round, requests) and all_keep_to(round, :hours_asked)
  require has_true_reasons(round, after)
  claim every request in requests {
    is_awarded_in(round, request) or not after.fits(request, request.hours())
  }
}
