import ./fixtures { ara, bomi, drawn_term, in_one_studio, request, with_cap }
import ./term { Term }

fn swaps_on(compared: Comparison, at: Int) -> List<Swap> {
  compared.differences(at).map(pair => {
    swap.behind(compared.old_days[at], compared.new_days[at], pair.request)
  })
}

test "the parts add up to both scores, and only a cancellation leaves a refund" (seed: u32) {
  compared = Comparison.new(drawn_term(seed))
  at = compared.first_difference() else return
  for swapped in swaps_on(compared, at) {
    for trainee, _ in compared.new_days[at].morning_scores {
      causes = of_trainee(compared, at, swapped, trainee)
      expect (causes.old_solo + causes.booked + causes.refunds - causes.old_score).abs() < 1e-6
      expect (causes.new_solo + causes.shared - causes.new_score).abs() < 1e-6
      expect causes.refunds < 1e-6

      has_cancelled = compared.term.requests.any(request => {
        request.members[0] == trainee and request.cancelled is not none
      })

      expect has_cancelled or causes.refunds > -1e-6
    }
  }
}

test "a cap only takes away, and takes nothing from a score that could never reach it" (seed: u32) {
  term = with_cap(each(drawn_term(seed), drawn_term(seed, [:long])), seed)
  cap = term.score_cap else panic("it has a cap")
  compared = Comparison.new(term)
  at = compared.first_difference() else return
  for swapped in swaps_on(compared, at) {
    for trainee, _ in compared.new_days[at].morning_scores {
      causes = of_trainee(compared, at, swapped, trainee)
      expect causes.new_score <= F64(cap)

      // The cap and the minutes that it replaced are rounded differently as they fade.
      expect causes.capped < 1e-5

      asked = term.requests.filter(request => {
        request.members.has(trainee) and request.date <= compared.agendas[at].date
      })

      expect asked.sum(request => request.minutes()) >= cap or causes.capped.abs() < 1e-6
    }
  }
}

fn expect_scores_to_explain_the_choices(term: Term) {
  compared = Comparison.new(term)
  at = compared.first_difference() else return
  for swapped in swaps_on(compared, at) {
    (by_old, by_new) = (swapped.old_choice.decision, swapped.new_choice.decision)
    old_choice = of_request(compared, at, swapped, by_old.request)
    new_choice = of_request(compared, at, swapped, by_new.request)
    expect (old_choice.old_score - by_old.score).abs() < 1e-6
    expect old_choice.old_score < new_choice.old_score + 1e-6

    listed = term.requests.filter(each => each == by_old.request or each == by_new.request)
    tie = if listed[0] == by_new.request { 0.001 } else { 0.0 }
    expect (new_choice.new_score - by_new.score).abs() < 1e-6
    expect new_choice.new_score < old_choice.new_score + tie + 1e-6
  }
}

test "each queue's choice has the score that it recorded, and beat the other or won a tie" (
  seed: u32,
) {
  term = each(drawn_term(seed), drawn_term(seed, [:long]))
  expect_scores_to_explain_the_choices(each(term, with_cap(term, seed)))
}

test "the new queue's choice may have a slightly higher score than the other, if it won a tie" {
  expect_scores_to_explain_the_choices(in_one_studio([
    request("a", 1, "19:00-20:00", [ara]),
    request("b", 120, "19:00-20:00", [ara]),
    request("c", 120, "19:00-20:00", [bomi]),
  ]))
}
