// The rule for cancellations, stated over whole histories. It's only here to be proved.
part of scores

pub type Event = awarded(Request) | cancelled(Request)

// Runs two histories side by side. One has a session, which is cancelled after any number of other
// events. The other never had it. Any trainee's score comes out the same in both, on any day.
pub fn cancelling_leaves_no_trace(
  start: Ledger,
  session: Request,
  meanwhile: [Event],
  trainee: Trainee,
  today: Date,
) -> Bool {
  // No other session has the same id.
  proved require every charge in start.account(trainee) { charge.session != session.id }
  proved require every event in meanwhile {
    if event is :awarded(other) { other.id != session.id }
  }

  claim result

  var with_it = copy start, without_it = copy start
  with_it.charge(session)
  for event in meanwhile {
    invariant without_it.account(trainee)
      == if session.members.has(trainee) {
        without(with_it.account(trainee), session)
      } else {
        with_it.account(trainee)
      }

    spec before = with_it.account(trainee)
    match event {
      :awarded(other) => {
        with_it.charge(other)
        without_it.charge(other)
        proof other_charges_stay(
          before,
          charges_for(other).filter(each => each.trainee == trainee),
          session,
        )
      }
      :cancelled(other) => {
        with_it.cancel(other)
        without_it.cancel(other)
        proof cancellations_commute(before, session, other)
      }
    }
  }

  with_it.cancel(session)
  with_it.score(trainee, today) == without_it.score(trainee, today)
}

proof fn other_charges_stay(before: [Charge], added: [Charge], session: Request) {
  require every charge in added { charge.session != session.id }
  claim without(before + added, session) == without(before, session) + added
}

proof fn cancellations_commute(charges: [Charge], a: Request, b: Request) {
  claim without(without(charges, a), b) == without(without(charges, b), a)
}
