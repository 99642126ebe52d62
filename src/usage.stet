// What a score means, in terms of sessions and not of the ledger's accounts. It's only for proofs.
part of scores

// A session's charges. The minutes that are left over go one each to the first members.
spec fn charges_in(session: Request) -> [Charge] {
  range_list(0, session.members.size).map(at => Charge {
    session: session.id,
    trainee: session.members[at],
    date: session.date,
    minutes: shares.share_at(session.end - session.start, session.members.size, at),
  })
}

spec fn charges_to(trainee: Trainee, session: Request) -> [Charge] {
  charges_in(session).filter(charge => charge.trainee == trainee)
}

// A trainee's score: her share of each session, faded by its age.
pub spec fn usage(sessions: [Request], trainee: Trainee, today: Date) -> Int {
  sessions.sum(session => {
    charges_to(trainee, session).sum(charge => charge.minutes) * worth(session.date, today)
  })
}

// The ledger has the charges for these sessions, and no others.
pub spec fn Ledger.is_for(self, sessions: [Request]) -> Bool {
  every trainee: Trainee { @account(trainee) == account_for(sessions, trainee) }
}

spec fn account_for(sessions: [Request], trainee: Trainee) -> [Charge] {
  sessions.flat_map(session => charges_to(trainee, session))
}

spec fn faded_total(charges: [Charge], today: Date) -> Int {
  charges.sum(charge => charge.minutes * worth(charge.date, today))
}

pub proof fn score_is_usage(ledger: Ledger, sessions: [Request], today: Date) {
  require ledger.is_for(sessions)
  claim every trainee: Trainee {
    faded_total(ledger.account(trainee), today) == usage(sessions, trainee, today)
  } by {
    total_is_usage(sessions, trainee, today)
  }
}

proof fn total_is_usage(sessions: [Request], trainee: Trainee, today: Date) {
  claim faded_total(account_for(sessions, trainee), today) == usage(sessions, trainee, today)

  if sessions.last() is some(last) {
    total_is_usage(sessions[..sessions.size - 1], trainee, today)
    fade_together(charges_to(trainee, last), last.date, today)
  }
}

proof fn fade_together(charges: [Charge], date: Date, today: Date) {
  require every charge in charges { charge.date == date }
  claim faded_total(charges, today) == charges.sum(charge => charge.minutes) * worth(date, today)
}

pub proof fn others_are_not_charged(sessions: [Request], session: Request, today: Date) {
  claim every trainee: Trainee {
    session.members.has(trainee)
      or usage(sessions + [session], trainee, today) == usage(sessions, trainee, today)
  }
}

// Taking a session's id out of its members' accounts takes out that session, and nothing else.
pub proof fn cancelling_removes(sessions: [Request], cancelled: Request) {
  require every session in sessions { session.id != cancelled.id or session == cancelled }
  claim every trainee: Trainee {
    spec before = account_for(sessions, trainee)
    account_for(sessions.filter(session => session != cancelled), trainee)
      == if cancelled.members.has(trainee) { without(before, cancelled) } else { before }
  } by {
    cancelling_removes_from(sessions, cancelled, trainee)
  }
}

proof fn cancelling_removes_from(sessions: [Request], cancelled: Request, trainee: Trainee) {
  require every session in sessions { session.id != cancelled.id or session == cancelled }

  spec before = account_for(sessions, trainee)
  claim account_for(sessions.filter(session => session != cancelled), trainee)
    == if cancelled.members.has(trainee) { without(before, cancelled) } else { before }

  if sessions.last() is some(last) {
    cancelling_removes_from(sessions[..sessions.size - 1], cancelled, trainee)
    prove every charge in charges_to(trainee, last) { charge.session == last.id }
    prove last.members.has(trainee) or charges_to(trainee, last) == []
    prove without(charges_to(trainee, last), cancelled)
      == if last == cancelled { [] } else { charges_to(trainee, last) }
  }
}
