// What a score means, in terms of sessions and not of the ledger's accounts. It's only for proofs.
part of scores

// A session's charges. The minutes that are left over go one each to the first members.
spec fn charges_in(session: Request) -> [Charge] {
  range_list(0, session.members.size).map(at => Charge {
    session: session.id,
    trainee: session.members[at],
    date: session.date,
    minutes: shares.share_at(session.end - session.start, session.members.size, at),
  })
}

spec fn charges_to(trainee: Trainee, session: Request) -> [Charge] {
  charges_in(session).filter(charge => charge.trainee == trainee)
}

// A trainee's score: her share of each session in turn, held to the cap and faded by its age.
pub spec fn usage(sessions: [Request], cap: ScoreCap?, trainee: Trainee, today: Date) -> Int {
  capped_total(account_for(sessions, trainee), cap, today)
}

// Without a cap, every minute of her shares counts.
pub proof fn no_cap_forgives_nothing(sessions: [Request], trainee: Trainee, today: Date) {
  claim usage(sessions, none, trainee, today) == sessions.sum(session => {
    charges_to(trainee, session).sum(charge => charge.minutes) * worth(session.date, today)
  })

  uncapped_is_sum(account_for(sessions, trainee), today)
  total_by_session(sessions, trainee, today)
}

pub spec fn in_date_order(sessions: [Request]) -> Bool {
  every i in 0..sessions.size {
    every j in 0..i { sessions[j].date <= sessions[i].date }
  }
}

pub proof fn never_over_the_cap(
  sessions: [Request],
  cap: ScoreCap?,
  trainee: Trainee,
  today: Date,
) {
  require in_date_order(sessions)
  claim if cap is some(most) { usage(sessions, cap, trainee, today) <= most * minute }

  account_is_in_order(sessions, trainee)
  if cap is some(most) {
    total_is_within_cap(account_for(sessions, trainee), most, today)
  }
}

proof fn account_is_in_order(sessions: [Request], trainee: Trainee) {
  require in_date_order(sessions)
  claim are_oldest_first(account_for(sessions, trainee))
  claim every charge in account_for(sessions, trainee) {
    sessions.size > 0 and charge.date <= sessions[sessions.size - 1].date
  }

  if sessions.last() is some(last) {
    account_is_in_order(sessions[..sessions.size - 1], trainee)
    prove every charge in charges_to(trainee, last) { charge.date == last.date }
  }
}

// The ledger has the charges for these sessions, and no others.
pub spec fn Ledger.is_for(self, sessions: [Request]) -> Bool {
  every trainee: Trainee { @account(trainee) == account_for(sessions, trainee) }
}

spec fn account_for(sessions: [Request], trainee: Trainee) -> [Charge] {
  sessions.flat_map(session => charges_to(trainee, session))
}

spec fn faded_total(charges: [Charge], today: Date) -> Int {
  charges.sum(charge => charge.minutes * worth(charge.date, today))
}

proof fn uncapped_is_sum(charges: [Charge], today: Date) {
  claim capped_total(charges, none, today) == faded_total(charges, today)

  if charges.size > 0 { uncapped_is_sum(charges[..charges.size - 1], today) }
}

proof fn total_by_session(sessions: [Request], trainee: Trainee, today: Date) {
  claim faded_total(account_for(sessions, trainee), today) == sessions.sum(session => {
    charges_to(trainee, session).sum(charge => charge.minutes) * worth(session.date, today)
  })

  if sessions.last() is some(last) {
    total_by_session(sessions[..sessions.size - 1], trainee, today)
    fade_together(charges_to(trainee, last), last.date, today)
  }
}

proof fn fade_together(charges: [Charge], date: Date, today: Date) {
  require every charge in charges { charge.date == date }
  claim faded_total(charges, today) == charges.sum(charge => charge.minutes) * worth(date, today)
}

pub proof fn others_are_not_charged(
  sessions: [Request],
  cap: ScoreCap?,
  session: Request,
  today: Date,
) {
  claim every trainee: Trainee {
    session.members.has(trainee)
      or usage(sessions + [session], cap, trainee, today) == usage(sessions, cap, trainee, today)
  }
}

// Taking a session's id out of its members' accounts takes out that session, and nothing else.
pub proof fn cancelling_removes(sessions: [Request], cancelled: Request) {
  require every session in sessions { session.id != cancelled.id or session == cancelled }
  claim every trainee: Trainee {
    spec before = account_for(sessions, trainee)
    account_for(sessions.filter(session => session != cancelled), trainee)
      == if cancelled.members.has(trainee) { without(before, cancelled) } else { before }
  } by {
    cancelling_removes_from(sessions, cancelled, trainee)
  }
}

proof fn cancelling_removes_from(sessions: [Request], cancelled: Request, trainee: Trainee) {
  require every session in sessions { session.id != cancelled.id or session == cancelled }

  spec before = account_for(sessions, trainee)
  claim account_for(sessions.filter(session => session != cancelled), trainee)
    == if cancelled.members.has(trainee) { without(before, cancelled) } else { before }

  if sessions.last() is some(last) {
    cancelling_removes_from(sessions[..sessions.size - 1], cancelled, trainee)
    prove every charge in charges_to(trainee, last) { charge.session == last.id }
    prove last.members.has(trainee) or charges_to(trainee, last) == []
    prove without(charges_to(trainee, last), cancelled)
      == if last == cancelled { [] } else { charges_to(trainee, last) }
  }
}
