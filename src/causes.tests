import ./fixtures { crowded_term, long_term, with_cap }

fn swaps_on(compared: Comparison, at: Int) -> List<Swap> {
  compared.differences(at).map(pair => {
    swap.behind(compared.old_days[at], compared.new_days[at], pair.request)
  })
}

test "the parts add up to both scores, and only a cancellation leaves a refund" (seed: u32) {
  compared = Comparison.new(crowded_term(seed))
  at = compared.first_difference() else return
  for swapped in swaps_on(compared, at) {
    for trainee, _ in compared.new_days[at].morning_scores {
      causes = of(compared, at, swapped, trainee)
      expect (causes.old_solo + causes.booked + causes.refunds - causes.old_score).abs() < 1e-6
      expect (causes.new_solo + causes.shared - causes.new_score).abs() < 1e-6
      expect causes.refunds < 1e-6

      has_cancelled = compared.term.requests.any(request => {
        request.members[0] == trainee and request.cancelled is not none
      })

      expect has_cancelled or causes.refunds > -1e-6
    }
  }
}

test "a cap only takes away, and takes nothing from a score that could never reach it" (seed: u32) {
  term = with_cap(each(crowded_term(seed), long_term(seed)), seed)
  cap = term.score_cap else panic("it has a cap")
  compared = Comparison.new(term)
  at = compared.first_difference() else return
  for swapped in swaps_on(compared, at) {
    for trainee, _ in compared.new_days[at].morning_scores {
      causes = of(compared, at, swapped, trainee)
      expect causes.new_score <= F64(cap)

      // The cap and the minutes that it replaced are rounded differently as they fade.
      expect causes.capped < 1e-5

      asked = term.requests.filter(request => {
        request.members.has(trainee) and request.date <= compared.agendas[at].date
      })

      expect asked.sum(request => request.minutes()) >= cap or causes.capped.abs() < 1e-6
    }
  }
}

test "each queue's choice has the score that it recorded, and the other had no less" (seed: u32) {
  term = each(crowded_term(seed), long_term(seed))
  compared = Comparison.new(each(term, with_cap(term, seed)))
  at = compared.first_difference() else return
  for swapped in swaps_on(compared, at) {
    (by_old, by_new) = (swapped.old_choice.decision, swapped.new_choice.decision)
    (old_a, new_a) = ranks(compared, at, swapped, by_old.request)
    (old_b, new_b) = ranks(compared, at, swapped, by_new.request)
    expect (old_a - by_old.score).abs() < 1e-6 and old_a < old_b + 1e-6
    expect (new_b - by_new.score).abs() < 1e-6 and new_b < new_a + 1e-6
  }
}
