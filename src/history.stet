// What a replay's days have to be, and which sessions count on each. It's only for proofs.
part of replay

// These are the days of the first few agendas, or of all of them.
pub spec fn follow(days: [Day], agendas: [Agenda]) -> Bool {
  days.size <= agendas.size and every at, day in days { day.follows(agendas[at]) }
}

spec fn held_on(days: [Day]) -> [Request] { days.flat_map(day => requests_in(day.plan.sessions)) }

// The sessions of these days that haven't been cancelled by `date`, or on it.
pub spec fn standing_on(days: [Day], date: Date) -> [Request] {
  held_on(days).filter(session => stands_on(session, date))
}

spec fn stands_on(session: Request, date: Date) -> Bool {
  not (session.cancelled is some(cancelled) and cancelled <= date)
}

pub spec fn standing_after(days: [Day]) -> [Request] {
  if days.last() is some(last) { standing_on(days, last.plan.date) } else { [] }
}

// Both rounds went in turn. In the second, the sessions that were cancelled that day don't count.
spec fn took_turns<Q: Queue>(day: Day, agenda: Agenda, morning: [Request], cap: ScoreCap?) -> Bool {
  Q.is_in_turn(day.first_round, agenda.requests, morning, cap, agenda.date)
    and (day.second_round.is_empty()
      or Q.is_in_turn(
        day.second_round,
        day.second_line(agenda),
        morning + requests_in(day.kept()),
        cap,
        agenda.date,
      ))
}

// A queue that makes moves gave each of the line a turn, in its order, and so left no room unused.
spec fn made_its_moves<Q: Queue>(
  day: Day,
  agenda: Agenda,
  morning: [Request],
  cap: ScoreCap?,
) -> Bool {
  if not Q.makes_moves() { return day.moves.is_empty() }

  line = day.moving_line(agenda)
  standing = morning + requests_in(day.kept() + sessions_in(day.second_round))
  decides_each_once(day.moves, line)
    and Q.is_in_turn(day.moves, line, standing, cap, agenda.date)
    and day.leaves_no_room(agenda)
}

// Each day from `first` on went by the earlier days' sessions that weren't yet cancelled. So a
// cancelled session counts until the morning of its cancellation, and after that in no score at
// all.
pub spec fn all_took_turns<Q: Queue>(
  days: [Day],
  agendas: [Agenda],
  first: Int,
  cap: ScoreCap?,
) -> Bool {
  0 <= first and days.size <= agendas.size and every at in first..days.size {
    took_turns<Q>(days[at], agendas[at], standing_on(days[..at], agendas[at].date), cap)
      and made_its_moves<Q>(days[at], agendas[at], standing_on(days[..at], agendas[at].date), cap)
  }
}

proof fn overnight(sessions: [Request], cancelled: [Request], last: Date, next: Date) {
  require every each in sessions {
    stands_on(each, next) == (stands_on(each, last) and not cancelled.has(each))
  }

  claim without(sessions.filter(each => stands_on(each, last)), cancelled)
    == sessions.filter(each => stands_on(each, next))
}

proof fn held_were_asked(days: [Day], agendas: [Agenda], term: Term) {
  require agenda.are_days_of(agendas, term.requests) and follow(days, agendas)
  claim every session in held_on(days) {
    days.size > 0 and term.requests.has(session) and session.date <= agendas[days.size - 1].date
  }

  if days.last() is some(last) {
    held_were_asked(days[..days.size - 1], agendas, term)
    day_log.planned_were_asked(last, agendas[days.size - 1])
  }
}

// The next morning's late cancellations are just those that fall due then.
pub proof fn next_morning(days: [Day], agendas: [Agenda], term: Term) {
  require agenda.are_days_of(agendas, term.requests) and follow(days, agendas)
  require days.size < agendas.size

  spec next = agendas[days.size]
  claim next.is_from(term.requests)
  claim every session in standing_after(days) {
    term.requests.has(session) and session.date < next.date
  }

  claim without(standing_after(days), next.late_cancellations) == standing_on(days, next.date)

  held_were_asked(days, agendas, term)
  if days.last() is some(last) {
    prove every session in held_on(days) {
      next.late_cancellations.has(session) == (session.cancelled == next.date)
    }

    overnight(held_on(days), next.late_cancellations, last.plan.date, next.date)
  }
}

pub proof fn next_evening(days: [Day], day: Day, agenda: Agenda, term: Term) {
  require day.follows(agenda) and agenda.is_from(term.requests)
  claim standing_after(days + [day])
    == standing_on(days, agenda.date) + requests_in(day.plan.sessions)

  day_log.planned_were_asked(day, agenda)
  filter_all(requests_in(day.plan.sessions), session => stands_on(session, agenda.date))
}

proof fn only_todays_go(morning: [Request], sessions: [Session], cancelled: [Request], date: Date) {
  require every session in morning { session.date < date }
  require every session in sessions { session.request.date == date }
  require cancelled == requests_in(sessions).filter(each => each.cancelled == date)
  claim without(morning + requests_in(sessions), cancelled)
    == morning + requests_in(sessions.filter(session => session.request.cancelled != date))

  filter_all(morning, session => not cancelled.has(session))
  filter_same(
    requests_in(sessions),
    each => not cancelled.has(each),
    each => each.cancelled != date,
  )
  filter_requests(sessions, date)
}

proof fn filter_requests(sessions: [Session], date: Date) {
  claim requests_in(sessions).filter(each => each.cancelled != date)
    == requests_in(sessions.filter(session => session.request.cancelled != date))

  if sessions.size > 0 { filter_requests(sessions[..sessions.size - 1], date) }
}

proof fn one_more_goes(sessions: [Session], gone: [Request], next: Request) {
  require every session in sessions { session.request.id != next.id or session.request == next }
  claim sessions
      .filter(each => not gone.has(each.request))
      .filter(each => each.request.id != next.id)
    == sessions.filter(each => not (gone + [next]).has(each.request))
}

// A day's sessions at the hours asked for are just those that stood before its moves.
pub proof fn moves_take_nobodys_hours(day: Day, agenda: Agenda) {
  require day.follows(agenda)
  claim day.plan.sessions.filter(session => session.hours == session.request.hours())
    == day.kept() + sessions_in(day.second_round)

  spec before = day.kept() + sessions_in(day.second_round)
  rounds.sessions_are_as_asked(day.first_round)
  rounds.sessions_are_moves(day.moves)
  filter_all(before, session => session.hours == session.request.hours())
  filter_none(sessions_in(day.moves), session => session.hours == session.request.hours())
}

pub spec fn no_copy_gets_hours_asked(decisions: [Decision], requests: [Request]) -> Bool {
  every decision in decisions {
    if is_copy(decision.request, requests) { decision.hours() != decision.request.hours() }
  }
}

// If the request that a copy repeats isn't waiting for a second turn, it has the hours already.
pub proof fn copies_get_nothing(day: Day, agenda: Agenda) {
  require day.follows(agenda) and no_copy_gets_hours_asked(day.first_round, agenda.requests)
  require no_copy_gets_hours_asked(day.second_round, day.second_line(agenda))
  require every request in agenda.requests { request.date == agenda.date }
  claim every request in agenda.requests {
    if is_copy(request, agenda.requests) { day.gives(request) is none }
  }

  rounds.decided_were_asked(day.second_round, day.second_line(agenda))
  rounds.sessions_are_moves(day.moves)
  if not day.moves.is_empty() {
    rounds.decided_were_asked(day.moves, day.moving_line(agenda))
  }

  prove every request in day.second_line(agenda) {
    if is_copy(request, agenda.requests) { not is_awarded_in(day.second_round, request) }
  } by {
    prove every first in agenda.requests {
      if copies.repeats(request, first) and is_awarded_in(day.first_round, first) {
        not is_awarded_in(day.second_round, request)
      }
    } by {
      permutation_has_same_items(request.members, first.members)
      not_awarded_twice(day, agenda, first, request, request.members[0])
    }
  }
}

proof fn not_awarded_twice(
  day: Day,
  agenda: Agenda,
  first: Request,
  second: Request,
  member: Trainee,
) {
  require day.follows(agenda)
    and is_awarded_in(day.first_round, first)
    and first.cancelled != agenda.date
  require first.hours() == second.hours()
    and first.members.has(member)
    and second.members.has(member)
  claim not is_awarded_in(day.second_round, second)

  prove any session in day.kept() { session.request == first and session.hours == first.hours() }
  prove every session in sessions_in(day.second_round) {
    session.request != second or session.hours != second.hours()
  }
}
