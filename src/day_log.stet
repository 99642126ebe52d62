// What a queue did on one day, and who is still waiting after each of its rounds.
import ./agenda { Agenda }
import ./clock { Hours }
import ./copies { is_copy }
import ./plan { Plan, Session }
import ./rounds {
  Decision, all_keep_to, decides_each_once, has_true_reasons, is_awarded_in, requests_in,
  sessions_in,
}
import ./term { Request, Trainee, ids_differ }

part day_spec, lemmas/day_log

pub data Day {
  morning_scores: Map<Trainee, F64>,  // of those who asked for a studio, before any award
  first_round: List<Decision>,
  second_round: List<Decision>,  // for those who were turned away, if a cancellation made room
  moves: List<Decision>,         // the turns to move, for those who were still turned away
  plan: Plan,                    // the sessions that stood at the end of the day
}

// Each request's decision by its id. One from the second round replaces the one from the first, and
// a move replaces either. A turn to move that found no hours replaces nothing.
pub fn Day.last_decisions(self) -> Map<Text, Decision> {
  claim every id, decision in result { @is_last(decision) and decision.request.id == id }

  var last = Map.of(@first_round, decision => (decision.request.id, decision))
  for at, decision in @second_round {
    invariant every id, kept in last {
      kept.request.id == id and is_last_of(kept, @first_round, @second_round[..at])
    }

    last[decision.request.id] = decision
  }

  for at, decision in @moves {
    invariant every id, kept in last {
      kept.request.id == id and @is_last_after(kept, @moves[..at])
    }

    if decision.is_award() { last[decision.request.id] = decision }
  }

  last
}

// The requests that the first round didn't award, and that the academy hasn't cancelled today.
pub fn turned_away(agenda: Agenda, first_round: [Decision]) -> List<Request> {
  proved require ids_differ(agenda.requests) and decides_each_once(first_round, agenda.requests)
  claim result == agenda.requests.filter(
    each => not is_awarded_in(first_round, each) and each.cancelled != agenda.date
  )

  awarded = awarded_ids(first_round, proof_only(agenda))
  agenda.requests.filter(each => not awarded.has(each.id) and each.cancelled != agenda.date)
}

// Those who get a turn to move. A request without a window has nowhere to go, so it needs none, and
// a copy would only get its members a second session.
pub fn Day.waiting_to_move(self, agenda: Agenda) -> List<Request> {
  proved require ids_differ(agenda.requests) and @follows(agenda)
  claim result == @moving_line(agenda) and ids_differ(result)

  proof rounds.decided_were_asked(@first_round, agenda.requests)
  proof rounds.decided_were_asked(@second_round, @second_line(agenda))
  awarded = awarded_ids(@first_round, proof_only(agenda))
    .union(awarded_ids(@second_round, proof_only(agenda)))
  prove every each in agenda.requests { awarded.has(each.id) == @gives_hours_asked(each) }
  copied = copies.among(agenda.requests)
  agenda.requests.filter(each => {
    not awarded.has(each.id)
      and each.cancelled != agenda.date
      and each.has_window()
      and not copied.has(each.id)
  })
}

fn awarded_ids(round: [Decision], agenda: ProofOnly<Agenda>) -> Set<Text> {
  proved require ids_differ(agenda.requests)
  proved require every decision in round { agenda.requests.has(decision.request) }
  claim every each in agenda.requests { result.has(each.id) == is_awarded_in(round, each) }

  Set.of(round.filter(each => each.is_award()).map(each => each.request.id))
}
