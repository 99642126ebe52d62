// One trainee's charges, and the score that they come to under a cap.
part of scores

// What these charges count for on `today`. One that takes the score to the cap, or over it, leaves
// just the cap, which then fades as a charge of that day would.
spec fn capped_total(charges: [Charge], cap: ScoreCap?, today: Date) -> Int {
  claim result >= 0

  last = charges.last() else return 0
  earlier = charges[..charges.size - 1]
  if cap is some(most)
      and capped_total(earlier, cap, last.date) + last.minutes * minute >= most * minute {
    most * worth(last.date, today)
  } else {
    capped_total(earlier, cap, today) + last.minutes * worth(last.date, today)
  }
}

spec fn reaches_cap(earlier: [Charge], next: Charge, cap: ScoreCap?) -> Bool {
  cap is some(most)
    and capped_total(earlier, cap, next.date) + next.minutes * minute >= most * minute
}

// Charges are kept whole, since what the cap forgave may count again after a cancellation.
type Account {
  cap: ScoreCap?,
  charges: List<Charge> = [],    // oldest first
  left_at_cap: List<Bool> = [],  // whether each of them left her score at the cap
}
  claim @left_at_cap.size == @charges.size and every at, charge in @charges {
    @left_at_cap[at] == reaches_cap(@charges[..at], charge, @cap)
  }

fn Account.score(self, today: Date) -> Int {
  claim result == capped_total(@charges, @cap, today)

  var total = 0
  for at, charge in @charges {
    // The total is what her score would be if she'd only had the charges so far.
    invariant total == capped_total(@charges[..at], @cap, today)

    if @cap is some(most) and @left_at_cap[at] {
      total = most * weight(charge.date, today)
    } else {
      total += charge.minutes * weight(charge.date, today)
    }
  }

  total
}

fn Account.add(edit self, charge: Charge) {
  claim @charges == old @charges + [charge] and @cap == old @cap

  is_at_cap = @cap is some(most) and @score(charge.date) + charge.minutes * minute >= most * minute
  @left_at_cap.push(is_at_cap)
  @charges.push(charge)
}

// Goes back to before a session, and adds the later charges again, so that they're capped afresh.
fn Account.remove(edit self, session: Request) {
  claim @charges == without(old @charges, session) and @cap == old @cap

  first = @charges.find_where(charge => charge.session == session.id) else return
  later = @charges.split_off(first)
  @left_at_cap.truncate(first)
  for at, charge in later {
    invariant @charges == without((old @charges)[..first + at], session) and @cap == old @cap

    if charge.session != session.id { @add(charge) }
  }
}

spec fn are_oldest_first(charges: [Charge]) -> Bool {
  every i in 0..charges.size {
    every j in 0..i { charges[j].date <= charges[i].date }
  }
}

// A score is within the cap after each charge, and until the next one it only fades.
proof fn total_is_within_cap(charges: [Charge], cap: ScoreCap, today: Date) {
  require are_oldest_first(charges)
  claim capped_total(charges, cap, today) <= cap * minute

  if charges.last() is some(last) {
    if today < last.date {
      total_is_within_cap(charges[..charges.size - 1], cap, today)
    } else {
      total_only_fades(charges, cap, last.date, today)
    }
  }
}

proof fn total_only_fades(charges: [Charge], cap: ScoreCap, from: Date, today: Date) {
  require from <= today and every charge in charges { charge.date <= from }
  claim capped_total(charges, cap, today) <= capped_total(charges, cap, from)

  if charges.last() is some(last) {
    total_only_fades(charges[..charges.size - 1], cap, from, today)
    spec day = time.epoch_day(last.date)
    minute_only_fades(time.epoch_day(from) - day, time.epoch_day(today) - day)
  }
}

proof fn minute_only_fades(fewer: Int, more: Int) {
  require 0 <= fewer <= more
  claim faded(more) <= faded(fewer)

  if fewer < more { minute_only_fades(fewer, more - 1) }
}
