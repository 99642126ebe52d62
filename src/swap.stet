// Traces a differing award back to two requests that the queues took in opposite orders. There
// always are two, since a plan accepts just one answer to a request, given the sessions before it.
import ./day_log { Day }
import ./plan { Outcome, Session }
import ./rounds { Decision }
import ./term { Request }

pub type Round = first | second

// A request's turn in one queue. `held` are that day's sessions that stood when it came.
pub data Turn { decision: Decision, round: Round, position: Int, held: List<Session> }

// Each queue took its choice while the other queue's choice was still waiting.
pub data Swap { old_choice: Turn, new_choice: Turn }

// Finds the swap behind a request that got the hours it asked for on just one of these two days.
pub fn behind(old_day: Day, new_day: Day, differing: Request) -> Swap {
  var request = differing
  loop {
    (in_old, in_new) = parting_turns(old_day, new_day, request)
    is_old_better = studio_position(old_day, in_old) < studio_position(new_day, in_new)
    (winner, loser) = if is_old_better { (in_old, in_new) } else { (in_new, in_old) }
    (winners_day, losers_day) = if is_old_better { (old_day, new_day) } else { (new_day, old_day) }

    rival = loser.held.first_where(session => is_in_the_way(session, loser, winner))
      else panic("a request only fares worse if another session is in its way")
    if turn_in(losers_day, winner.round, rival.request) is some(ahead)
        and turn_in(winners_day, winner.round, rival.request) is some(after)
        and after.position > winner.position {
      return if is_old_better {
        Swap { old_choice: winner, new_choice: ahead }
      } else {
        Swap { old_choice: ahead, new_choice: winner }
      }
    }

    // The rival had an earlier turn in both queues, so its own outcomes must have differed.
    request = rival.request
  }
}

fn turn_in(day: Day, round: Round, request: Request) -> Turn? {
  decisions = if round is :first { day.first_round } else { day.second_round }
  position = try decisions.find_where(decision => decision.request.id == request.id)
  kept = if round is :first {
    []
  } else {
    sessions_of(day.first_round).filter(session => session.request.cancelled != day.plan.date)
  }

  held = kept + sessions_of(decisions[..position])
  Turn { decision: decisions[position], round, position, held }
}

fn sessions_of(decisions: [Decision]) -> List<Session> {
  decisions.filter_map(decision => decision.outcome.session(decision.request))
}

// A request's first turns if they ended differently, and otherwise its last ones.
fn parting_turns(old_day: Day, new_day: Day, request: Request) -> (Turn, Turn) {
  in_old = turn_in(old_day, :first, request) else panic("every request has a first turn")
  in_new = turn_in(new_day, :first, request) else panic("every request has a first turn")
  if studio_position(old_day, in_old) != studio_position(new_day, in_new) {
    return (in_old, in_new)
  }

  (turn_in(old_day, :second, request) else in_old, turn_in(new_day, :second, request) else in_new)
}

// Lower is better: a request gets the first listed studio that it can, and a refusal comes last.
fn studio_position(day: Day, turn: Turn) -> Int {
  :awarded(studio, _) = turn.decision.outcome else return day.plan.studios.size
  day.plan.studios.find(studio) else panic("a plan only gives its own studios")
}

// Whether a session kept a request from getting, on the losing turn, what it got on the winning
// one.
fn is_in_the_way(session: Session, loser: Turn, winner: Turn) -> Bool {
  rival = session.request
  asked = loser.decision.request.hours()
  is_at_same_time = session.hours.overlap(asked)
  match loser.decision.outcome {
    :refused(:over_limit(name)) => {
      has_member(rival, name) and not winner.held.any(other => other.request == rival)
    }
    :refused(:elsewhere(name)) => has_member(rival, name) and is_at_same_time
    else => is_at_same_time and winner.decision.outcome == :awarded(session.studio, asked)
  }
}

fn has_member(request: Request, name: Str) -> Bool {
  request.members.any(member => member.name == name)
}
