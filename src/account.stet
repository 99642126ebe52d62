// One trainee's charges, and the score that they come to under a cap.
part of scores

// Charges are kept whole, since what the cap forgave may count again after a cancellation.
type Account {
  cap: ScoreCap?,
  charges: List<Charge> = [],    // oldest first
  left_at_cap: List<Bool> = [],  // whether each of them left her score at the cap
}
  claim @left_at_cap.size == @charges.size and every at, charge in @charges {
    @left_at_cap[at] == reaches_cap(@charges[..at], charge, @cap)
  }

fn Account.score(self, today: Date) -> Int {
  claim result == capped_total(@charges, @cap, today)

  var total = 0
  for at, charge in @charges {
    // The total is what her score would be if she'd only had the charges so far.
    invariant total == capped_total(@charges[..at], @cap, today)

    if @cap is some(most) and @left_at_cap[at] {
      total = most * weight(charge.date, today)
    } else {
      total += charge.minutes * weight(charge.date, today)
    }
  }

  total
}

fn Account.add(edit self, charge: Charge) {
  claim @charges == old @charges + [charge] and @cap == old @cap

  is_at_cap = @cap is some(most) and @score(charge.date) + charge.minutes * minute >= most * minute
  @left_at_cap.push(is_at_cap)
  @charges.push(charge)
}

// Goes back to before a session, and adds the later charges again, so that they're capped afresh.
fn Account.remove(edit self, session: Request) {
  claim @charges == without(old @charges, session) and @cap == old @cap

  first = @charges.find_where(charge => charge.session == session.id) else return
  later = @charges.split_off(first)
  @left_at_cap.truncate(first)
  for at, charge in later {
    invariant @charges == without((old @charges)[..first + at], session) and @cap == old @cap

    if charge.session != session.id { @add(charge) }
  }
}
