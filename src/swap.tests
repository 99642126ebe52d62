import ./comparison { Comparison }
import ./fixtures { ara, bomi, cancelled_on, chae, dain, drawn_term, in_one_studio, request }

// The round, the old queue's choice and the new one's, for each differing award of the last day.
fn swaps(requests: [Request]) -> List<Text> {
  compared = Comparison.new(in_one_studio(requests))
  at = compared.agendas.size - 1
  compared.differences(at).map(pair => {
    found = behind(compared.old_days[at], compared.new_days[at], pair.request)
    (by_old, by_new) = (found.old_choice.decision.request, found.new_choice.decision.request)
    "{found.old_choice.round.name}: {by_old.id}, {by_new.id}"
  })
}

test "an earlier swap that changed nothing is passed over" {
  // The queues also take "early a" and "early c" in opposite orders, and award them both.
  expect swaps([
    request("group", 1, "17:00-18:00", [ara, bomi]),
    request("solo", 1, "18:00-18:40", [chae]),
    request("early a", 2, "15:00-15:10", [ara]),
    request("early c", 2, "16:00-16:10", [chae]),
    request("a", 2, "19:00-20:00", [ara]),
    request("c", 2, "19:00-20:00", [chae]),
  ]) == ["first: c, a", "first: c, a"]
}

test "an award that's lost to another differing award is traced to that one's swap" {
  expect swaps([
    request("group", 1, "17:00-18:00", [ara, bomi]),
    request("solo", 1, "18:00-20:00", [dain]),
    request("a", 2, "19:00-20:00", [ara]),
    request("b", 2, "19:00-21:00", [bomi]),
    request("d", 2, "20:00-21:00", [dain]),
  ]) == ["first: b, a", "first: b, a", "first: b, a"]
}

test "a swap may be in the second round" {
  expect swaps([
    request("group", 1, "17:00-18:00", [ara, bomi]),
    cancelled_on(2, request("c", 2, "19:00-20:00", [chae])),
    request("a", 2, "19:00-20:00", [ara]),
    request("b", 2, "19:00-20:00", [bomi]),
  ]) == ["second: b, a", "second: b, a"]
}

fn has_a_later_turn(day: Day, turn: Turn, other: Turn) -> Bool {
  decisions = if turn.round is :first { day.first_round } else { day.second_round }
  decisions[turn.position] == turn.decision
    and decisions[turn.position + 1..].any(later => later.request == other.decision.request)
}

test "every differing award has a swap, in which each choice went ahead of the other" (seed: u32) {
  compared = Comparison.new(drawn_term(seed))
  for at, old_day in compared.old_days {
    for pair in compared.differences(at) {
      Swap { old_choice, new_choice } = behind(old_day, compared.new_days[at], pair.request)
      expect old_choice.round == new_choice.round
      expect old_choice.decision.is_award() and new_choice.decision.is_award()
      expect has_a_later_turn(old_day, old_choice, new_choice)
      expect has_a_later_turn(compared.new_days[at], new_choice, old_choice)
    }
  }
}
