// Rules that users rely on, and that no one function can claim, since each spans several rounds.
// Nothing calls them. They're here to be proved, and README.md says that they are.
part of comparison

// The new queue never gives a copy a studio, at the hours asked for or any others. The steps of the
// proof are in lemmas/copy_rule.stet.
pub proof fn Comparison.awards_no_copy(self) {
  claim every at, day in @new_days {
    every request in @agendas[at].requests {
      if copies.is_copy(request, @term.requests) { day.gives(request) is none }
    }
  }

  new_queue.copy_rule_for_days(@new_days, @agendas, 0, @term)
}

// A move never takes hours from anyone: a day's sessions at the hours asked for are just those that
// stood before its moves.
pub proof fn moves_take_nobodys_hours(day: Day, agenda: Agenda) {
  require day.follows(agenda)
  claim day.plan.sessions.filter(session => session.hours == session.request.hours())
    == day.kept() + rounds.sessions_in(day.second_round)

  spec before = day.kept() + rounds.sessions_in(day.second_round)
  rounds.sessions_are_as_asked(day.first_round)
  rounds.sessions_are_moves(day.moves)
  filter_all(before, session => session.hours == session.request.hours())
  filter_none(rounds.sessions_in(day.moves), session => session.hours == session.request.hours())
}
