// Steps that the proofs need about which sessions are standing, from one day to the next.
part of replay

// The next morning's late cancellations are just those that fall due then.
pub proof fn next_morning(days: [Day], agendas: [Agenda], term: Term) {
  require agenda.are_days_of(agendas, term.requests) and follow(days, agendas)
  require days.size < agendas.size

  spec next = agendas[days.size]
  claim next.is_from(term.requests)
  claim every session in standing_after(days) {
    term.requests.has(session) and session.date < next.date
  }

  claim without(standing_after(days), next.late_cancellations) == standing_on(days, next.date)

  held_were_asked(days, agendas, term)
  if days.last() is some(last) {
    prove every session in held_on(days) {
      next.late_cancellations.has(session) == (session.cancelled == next.date)
    }

    overnight(held_on(days), next.late_cancellations, last.plan.date, next.date)
  }
}

pub proof fn next_evening(days: [Day], day: Day, agenda: Agenda, term: Term) {
  require day.follows(agenda) and agenda.is_from(term.requests)
  claim standing_after(days + [day])
    == standing_on(days, agenda.date) + requests_in(day.plan.sessions)

  day_log.planned_were_asked(day, agenda)
  filter_all(requests_in(day.plan.sessions), session => stands_on(session, agenda.date))
}

proof fn overnight(sessions: [Request], cancelled: [Request], last: Date, next: Date) {
  require every each in sessions {
    stands_on(each, next) == (stands_on(each, last) and not cancelled.has(each))
  }

  claim without(sessions.filter(each => stands_on(each, last)), cancelled)
    == sessions.filter(each => stands_on(each, next))
}

proof fn held_were_asked(days: [Day], agendas: [Agenda], term: Term) {
  require agenda.are_days_of(agendas, term.requests) and follow(days, agendas)
  claim every session in held_on(days) {
    days.size > 0 and term.requests.has(session) and session.date <= agendas[days.size - 1].date
  }

  if days.last() is some(last) {
    held_were_asked(days[..days.size - 1], agendas, term)
    day_log.planned_were_asked(last, agendas[days.size - 1])
  }
}

proof fn only_todays_go(morning: [Request], sessions: [Session], cancelled: [Request], date: Date) {
  require every session in morning { session.date < date }
  require every session in sessions { session.request.date == date }
  require cancelled == requests_in(sessions).filter(each => each.cancelled == date)
  claim without(morning + requests_in(sessions), cancelled)
    == morning + requests_in(sessions.filter(session => session.request.cancelled != date))

  filter_all(morning, session => not cancelled.has(session))
  filter_same(
    requests_in(sessions),
    each => not cancelled.has(each),
    each => each.cancelled != date,
  )
  filter_requests(sessions, date)
}

proof fn filter_requests(sessions: [Session], date: Date) {
  claim requests_in(sessions).filter(each => each.cancelled != date)
    == requests_in(sessions.filter(session => session.request.cancelled != date))

  if sessions.size > 0 { filter_requests(sessions[..sessions.size - 1], date) }
}

proof fn one_more_goes(sessions: [Session], gone: [Request], next: Request) {
  require every session in sessions { session.request.id != next.id or session.request == next }
  claim sessions
      .filter(each => not gone.has(each.request))
      .filter(each => each.request.id != next.id)
    == sessions.filter(each => not (gone + [next]).has(each.request))
}
