// The rule for the cap, and why no score gets over it. It's only for proofs.
part of scores

// What these charges count for on `today`. One that takes the score to the cap, or over it, leaves
// just the cap, which then fades as a charge of that day would.
spec fn capped_total(charges: [Charge], cap: ScoreCap?, today: Date) -> Int {
  claim result >= 0

  last = charges.last() else return 0
  earlier = charges[..charges.size - 1]
  if cap is some(most)
      and capped_total(earlier, cap, last.date) + last.minutes * minute >= most * minute {
    most * worth(last.date, today)
  } else {
    capped_total(earlier, cap, today) + last.minutes * worth(last.date, today)
  }
}

spec fn reaches_cap(earlier: [Charge], next: Charge, cap: ScoreCap?) -> Bool {
  cap is some(most)
    and capped_total(earlier, cap, next.date) + next.minutes * minute >= most * minute
}

spec fn are_oldest_first(charges: [Charge]) -> Bool {
  every i in 0..charges.size {
    every j in 0..i { charges[j].date <= charges[i].date }
  }
}

// A score is within the cap after each charge, and until the next one it only fades.
proof fn total_is_within_cap(charges: [Charge], cap: ScoreCap, today: Date) {
  require are_oldest_first(charges)
  claim capped_total(charges, cap, today) <= cap * minute

  if charges.last() is some(last) {
    if today < last.date {
      total_is_within_cap(charges[..charges.size - 1], cap, today)
    } else {
      total_only_fades(charges, cap, last.date, today)
    }
  }
}

proof fn total_only_fades(charges: [Charge], cap: ScoreCap, from: Date, today: Date) {
  require from <= today and every charge in charges { charge.date <= from }
  claim capped_total(charges, cap, today) <= capped_total(charges, cap, from)

  if charges.last() is some(last) {
    total_only_fades(charges[..charges.size - 1], cap, from, today)
    spec day = time.epoch_day(last.date)
    minute_only_fades(time.epoch_day(from) - day, time.epoch_day(today) - day)
  }
}

proof fn minute_only_fades(fewer: Int, more: Int) {
  require 0 <= fewer <= more
  claim faded(more) <= faded(fewer)

  if fewer < more { minute_only_fades(fewer, more - 1) }
}
