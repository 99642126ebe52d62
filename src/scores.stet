// The new scoring. A score is never stored: it's worked out from the charges that still stand, in
// whole numbers, so a cancelled session leaves no trace, not even in the rounding.
import time { Date }
import ./shares
import ./term { Request, ScoreCap, Trainee }

part account, capping, no_trace, usage

// Scores count billionths of a minute.
pub const minute = 1_000_000_000

pub fn in_minutes(score: Int) -> F64 { F64(score) / F64(minute) }

// What a minute still counts for after each number of nights, until that rounds down to nothing.
const weights: List<Size> = fading_weights()

fn fading_weights() -> List<Size> {
  var faded = List<Size>(), weight: Size = minute
  while weight > 0 {
    faded.push(weight)
    weight = weight * 9 / 10
  }

  faded
}

// What a minute that's practiced on `date` counts for on `today`.
pub fn weight(date: Date, today: Date) -> Size {
  claim result == worth(date, today)

  nights = time.days_between(date, today)
  proof table_is_right(nights)
  if 0 <= nights < weights.size { weights[nights] } else { 0 }
}

// The same without the table. A minute loses a tenth each night, rounded down to a billionth.
spec fn worth(date: Date, today: Date) -> Int {
  nights = time.epoch_day(today) - time.epoch_day(date)
  if nights < 0 { 0 } else { faded(nights) }
}

spec fn faded(nights: Int) -> Int {
  claim 0 <= result <= 1_000_000_000

  if nights <= 0 { 1_000_000_000 } else { faded(nights - 1) * 9 / 10 }
}

proof fn table_is_right(nights: Int) {
  claim if nights >= 0 {
    faded(nights) == if nights < weights.size { weights[nights] } else { 0 }
  }

  if nights > 0 { table_is_right(nights - 1) }
}

pub data Charge { session: Text, trainee: Trainee, date: Date, minutes: Size }

// What each member is charged for a session.
pub fn charges_for(session: Request) -> List<Charge> {
  claim result == charges_in(session)
  claim result.map(charge => charge.trainee) == session.members
  claim result.sum(charge => charge.minutes) == session.end - session.start
  claim every charge in result { charge.session == session.id and charge.date == session.date }

  minutes = shares.split(session.minutes(), session.members.size)
  List.filled_by(minutes.size, at => Charge {
    session: session.id,
    trainee: session.members[at],
    date: session.date,
    minutes: minutes[at],
  })
}

pub type Ledger { pub readonly cap: ScoreCap?, accounts: Map<Trainee, Account> = Map() }
  claim every _, account in @accounts { account.cap == @cap }

pub fn Ledger.new(cap: ScoreCap?) -> Ledger { Ledger { cap } }

// Everything that a trainee has been charged, oldest first.
spec fn Ledger.account(self, trainee: Trainee) -> [Charge] {
  if @accounts.get(trainee) is some(account) { account.charges } else { [] }
}

pub fn Ledger.score(self, trainee: Trainee, today: Date) -> Int {
  claim result == capped_total(@account(trainee), @cap, today)
  claim result >= 0

  account = @accounts.get(trainee) else return 0
  account.score(today)
}

pub fn Ledger.charge(edit self, session: Request) {
  claim every trainee: Trainee {
    @account(trainee)
      == (old self).account(trainee) + charges_for(session).filter(each => each.trainee == trainee)
  }

  claim @cap == old @cap

  charges = charges_for(session)
  for at, charge in charges {
    invariant every trainee: Trainee {
      @account(trainee)
        == (old self).account(trainee) + charges[..at].filter(each => each.trainee == trainee)
    }

    @accounts.get_or_insert(charge.trainee, Account { cap: @cap }).add(charge)
  }
}

spec fn without(charges: [Charge], session: Request) -> [Charge] {
  charges.filter(charge => charge.session != session.id)
}

// Takes back what a session's members were charged for it, if anything.
pub fn Ledger.cancel(edit self, session: Request) {
  claim every trainee: Trainee {
    spec before = (old self).account(trainee)
    @account(trainee)
      == if session.members.has(trainee) { without(before, session) } else { before }
  }

  claim @cap == old @cap

  for at, member in session.members {
    invariant every trainee: Trainee {
      spec before = (old self).account(trainee)
      @account(trainee)
        == if session.members[..at].has(trainee) { without(before, session) } else { before }
    }

    edit account = @accounts.get(member) else continue
    account.remove(session)
  }
}
