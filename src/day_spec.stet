// What a day has to be, and what it gives each request. It's only for proofs.
part of day_log

// Each round decides its requests once each, and the plan has just the awards that outlast the day.
pub spec fn Day.follows(self, agenda: Agenda) -> Bool {
  @plan.date == agenda.date
    and decides_each_once(@first_round, agenda.requests)
    and decides_each_once(@second_round, @second_line(agenda))
    and (@moves.is_empty() or decides_each_once(@moves, @moving_line(agenda)))
    and all_keep_to(@first_round, :hours_asked)
    and all_keep_to(@second_round, :hours_asked)
    and all_keep_to(@moves, :other_hours)
    and @plan.sessions == @kept() + sessions_in(@second_round) + sessions_in(@moves)
}

// The first round's awards, without those that the academy cancelled that same day.
pub spec fn Day.kept(self) -> [Session] {
  sessions_in(@first_round).filter(session => session.request.cancelled != @plan.date)
}

// If a cancellation made room, these are the requests that were turned away and still stand.
pub spec fn Day.second_line(self, agenda: Agenda) -> [Request] {
  if any session in sessions_in(@first_round) { session.request.cancelled == agenda.date } {
    agenda.requests.filter(
      each => not is_awarded_in(@first_round, each) and each.cancelled != agenda.date
    )
  } else {
    []
  }
}

// The requests that have a window, still stand, and were turned away from the hours they asked for,
// apart from copies.
pub spec fn Day.moving_line(self, agenda: Agenda) -> [Request] {
  agenda.requests.filter(each => {
    not @gives_hours_asked(each)
      and each.cancelled != agenda.date
      and each.has_window()
      and not is_copy(each, agenda.requests)
  })
}

// Whether a request got the hours that it asked for, even if its session was then cancelled.
pub spec fn Day.gives_hours_asked(self, request: Request) -> Bool {
  is_awarded_in(@first_round, request) or is_awarded_in(@second_round, request)
}

// The hours that a request got, whether it asked for them or was moved to them.
pub spec fn Day.gives(self, request: Request) -> Hours? {
  if @gives_hours_asked(request) { return request.hours() }
  sessions_in(@moves).first_where(session => session.request == request)?.hours
}

// Before the moves, no request that's still turned away fits at the hours that it asked for.
pub spec fn Day.has_no_hours_asked_left(self, agenda: Agenda) -> Bool {
  every request in agenda.requests {
    @gives_hours_asked(request)
      or request.cancelled == agenda.date
      or not @plan.fits(request, request.hours())
  }
}

// No request that's still turned away, and isn't cancelled that day, fits anywhere in its window,
// unless it's a copy.
pub spec fn Day.leaves_no_room(self, agenda: Agenda) -> Bool {
  every request in agenda.requests {
    if @gives(request) is none and request.cancelled != agenda.date {
      is_copy(request, agenda.requests) or every hours: Hours { not @plan.fits(request, hours) }
    }
  }
}

pub spec fn Day.is_last(self, decision: Decision) -> Bool { @is_last_after(decision, @moves) }

spec fn Day.is_last_after(self, decision: Decision, moves: [Decision]) -> Bool {
  (decision.is_award() and any each in moves { identical(each, decision) })
    or (is_last_of(decision, @first_round, @second_round) and every each in moves {
      not each.is_award() or each.request.id != decision.request.id
    })
}

spec fn is_last_of(decision: Decision, first: [Decision], second: [Decision]) -> Bool {
  (any each in second { identical(each, decision) })
    or ((any each in first { identical(each, decision) })
      and every each in second { each.request.id != decision.request.id })
}
