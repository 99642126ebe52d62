import time { Date }
import ./fixtures { ara, bomi, chae, drawn_term, request }

fn awarded_ids(day: Day) -> Set<Text> {
  awards = (day.first_round + day.second_round).filter(decision => decision.is_award())
  Set.of(awards.map(decision => decision.request.id))
}

test "the queues make the same awards until the first difference, and not on its day" (seed: u32) {
  compared = Comparison.new(drawn_term(seed))
  agreements = List.filled_by(compared.agendas.size, at => {
    awarded_ids(compared.old_days[at]) == awarded_ids(compared.new_days[at])
  })

  expect compared.first_difference() == agreements.find(false)
}

test "a term may run from the first date that a file can have to the last" {
  first = Date { year: 1, month: 1, day: 1 }
  last = Date { year: 9999, month: 12, day: 31 }
  requests = [
    Request { ..request("a", 1, "19:00-20:00", [ara]), date: first, cancelled: last },
    Request { ..request("b", 1, "19:00-20:00", [ara]), date: last },
  ]
  compared = Comparison.new(Term { studios: ["Moon"], trainees: [ara], requests })
  expect compared.pairs(1).map(pair => (pair.baseline.score, pair.in_new.score)) == [(0.0, 0.0)]
}

test "the same hours in another studio aren't a difference" {
  requests = [
    request("group", 1, "19:00-20:00", [ara, bomi]),
    request("bomi", 2, "19:00-20:00", [bomi]),
    request("chae", 2, "19:00-20:00", [chae]),
  ]
  compared =
    Comparison.new(Term { studios: ["Moon", "Star"], trainees: [ara, bomi, chae], requests })
  expect compared.pairs(1).all(pair => pair.baseline.outcome != pair.in_new.outcome)
  expect compared.first_difference() is none
}
