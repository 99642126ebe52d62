// What a replay's days have to be, and which sessions count on each. It's only for proofs.
part of replay

// These are the days of the first few agendas, or of all of them.
pub spec fn follow(days: [Day], agendas: [Agenda]) -> Bool {
  days.size <= agendas.size and every at, day in days { day.follows(agendas[at]) }
}

spec fn held_on(days: [Day]) -> [Request] { days.flat_map(day => requests_in(day.plan.sessions)) }

// The sessions of these days that haven't been cancelled by `date`, or on it.
pub spec fn standing_on(days: [Day], date: Date) -> [Request] {
  held_on(days).filter(session => stands_on(session, date))
}

spec fn stands_on(session: Request, date: Date) -> Bool {
  not (session.cancelled is some(cancelled) and cancelled <= date)
}

pub spec fn standing_after(days: [Day]) -> [Request] {
  if days.last() is some(last) { standing_on(days, last.plan.date) } else { [] }
}

// Both rounds went in turn. In the second, the sessions that were cancelled that day don't count.
spec fn took_turns<Q: Queue>(day: Day, agenda: Agenda, morning: [Request], cap: ScoreCap?) -> Bool {
  Q.is_in_turn(day.first_round, agenda.requests, morning, cap, agenda.date)
    and (day.second_round.is_empty()
      or Q.is_in_turn(
        day.second_round,
        day.second_line(agenda),
        morning + requests_in(day.kept()),
        cap,
        agenda.date,
      ))
}

// A queue that makes moves gave each of the line a turn, in its order, and so left no room unused.
spec fn made_its_moves<Q: Queue>(
  day: Day,
  agenda: Agenda,
  morning: [Request],
  cap: ScoreCap?,
) -> Bool {
  if not Q.makes_moves() { return day.moves.is_empty() }

  line = day.moving_line(agenda)
  standing = morning + requests_in(day.kept() + sessions_in(day.second_round))
  decides_each_once(day.moves, line)
    and Q.is_in_turn(day.moves, line, standing, cap, agenda.date)
    and day.leaves_no_room(agenda)
}

// Each day from `first` on went by the earlier days' sessions that weren't yet cancelled. So a
// cancelled session counts until the morning of its cancellation, and after that in no score.
pub spec fn all_took_turns<Q: Queue>(
  days: [Day],
  agendas: [Agenda],
  first: Int,
  cap: ScoreCap?,
) -> Bool {
  0 <= first and days.size <= agendas.size and every at in first..days.size {
    took_turns<Q>(days[at], agendas[at], standing_on(days[..at], agendas[at].date), cap)
      and made_its_moves<Q>(days[at], agendas[at], standing_on(days[..at], agendas[at].date), cap)
  }
}
