import ./fixtures { crowded_term }

test "the parts add up to the new score, and only a cancellation leaves a refund" (seed: u32) {
  compared = Comparison.new(crowded_term(seed))
  at = compared.first_difference() else return
  for trainee, _ in compared.new_days[at].morning_scores {
    causes = of(compared, at, trainee)
    expect (causes.solo + causes.shared - causes.new_score).abs() < 1e-6
    expect causes.refunds < 1e-6

    has_cancelled = compared.term.requests.any(request => {
      request.members[0] == trainee and request.cancelled is not none
    })

    expect has_cancelled or causes.refunds > -1e-6
  }
}
