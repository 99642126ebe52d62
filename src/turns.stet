// The rule that the lowest score goes first, stated from the sessions alone. It's only for proofs.
part of new_queue

// A group goes by its members' average, rounded down to a billionth of a minute.
spec fn average(sessions: [Request], cap: ScoreCap?, request: Request, today: Date) -> Int {
  request.members.sum(member => scores.usage(sessions, cap, member, today)) / request.members.size
}

spec fn still_waiting(requests: [Request], decisions: [Decision]) -> [Request] {
  requests.filter(request => not decisions.any(decision => decision.request == request))
}

// A score is tied for lowest if it's less than a thousandth of a minute above every waiting one.
spec fn is_tied_for_lowest(
  score: Int,
  waiting: [Request],
  sessions: [Request],
  cap: ScoreCap?,
  today: Date,
) -> Bool {
  every other in waiting { score < average(sessions, cap, other, today) + 1_000_000 }
}

// The request is the first listed of those that are tied for lowest, and the decision shows its
// score. So that no tie is lost, everyone who's listed earlier also has to have a higher score.
spec fn is_next(
  decision: Decision,
  waiting: [Request],
  sessions: [Request],
  cap: ScoreCap?,
  today: Date,
) -> Bool {
  own = average(sessions, cap, decision.request, today)
  waiting.find(decision.request) is some(at)
    and is_tied_for_lowest(own, waiting, sessions, cap, today)
    and (every earlier in 0..at {
      theirs = average(sessions, cap, waiting[earlier], today)
      own < theirs and not is_tied_for_lowest(theirs, waiting, sessions, cap, today)
    })
    and any exact: Int {
      exact == own and identical(decision.score, scores.in_minutes(exact))
    }
}

// At each turn, the scores count the `standing` sessions and the awards of the turns before it.
spec fn lowest_goes_first(
  decisions: [Decision],
  requests: [Request],
  standing: [Request],
  cap: ScoreCap?,
  today: Date,
) -> Bool {
  every turn, decision in decisions {
    is_next(
      decision,
      still_waiting(requests, decisions[..turn]),
      standing + rounds.requests_in(rounds.sessions_in(decisions[..turn])),
      cap,
      today,
    )
  }
}

spec fn is_current(line: [Waiting], sessions: [Request], cap: ScoreCap?, today: Date) -> Bool {
  every waiting in line {
    waiting.score == average(sessions, cap, waiting.request, today)
  }
}

spec fn is_first_of_lowest(line: [Waiting], at: Int) -> Bool {
  0 <= at < line.size
    and (every other in line { line[at].score < other.score + tie_margin })
    and any lowest in line {
      every earlier in 0..at { lowest.score + tie_margin <= line[earlier].score }
    }
}

proof fn first_in_line(
  line: [Waiting],
  at: Int,
  decision: Decision,
  sessions: [Request],
  cap: ScoreCap?,
  today: Date,
) {
  require is_current(line, sessions, cap, today) and is_first_of_lowest(line, at)
  require decision.request == line[at].request
  require identical(decision.score, scores.in_minutes(line[at].score))
  claim is_next(decision, line.map(each => each.request), sessions, cap, today)
}

proof fn one_more_turn(
  decisions: [Decision],
  next: Decision,
  requests: [Request],
  standing: [Request],
  cap: ScoreCap?,
  today: Date,
) {
  require lowest_goes_first(decisions, requests, standing, cap, today)
  require is_next(
    next,
    still_waiting(requests, decisions),
    standing + rounds.requests_in(rounds.sessions_in(decisions)),
    cap,
    today,
  )
  claim lowest_goes_first(decisions + [next], requests, standing, cap, today)
}

proof fn one_fewer_waits(requests: [Request], decisions: [Decision], next: Decision, at: Int) {
  spec waiting = still_waiting(requests, decisions)

  require ids_differ(requests) and 0 <= at < waiting.size and waiting[at] == next.request

  claim still_waiting(requests, decisions + [next]) == waiting.without(at)

  decided_leaves(requests, decisions, next)
}

proof fn decided_leaves(requests: [Request], decisions: [Decision], next: Decision) {
  claim still_waiting(requests, decisions + [next])
    == still_waiting(requests, decisions).filter(each => each != next.request)

  if requests.size > 0 {
    decided_leaves(requests[..requests.size - 1], decisions, next)
  }
}

proof fn others_keep_their_place(
  sessions: [Request],
  cap: ScoreCap?,
  awarded: Request,
  today: Date,
) {
  claim every other: Request {
    (any member in other.members { awarded.members.has(member) })
      or average(sessions + [awarded], cap, other, today) == average(sessions, cap, other, today)
  }

  scores.others_are_not_charged(sessions, cap, awarded, today)
}
