// Takes a trainee's two scores apart, to show why they differ.
import time { Date }
import ./comparison { Comparison }
import ./plan { Session }
import ./scores
import ./swap { Swap }
import ./term { Request, Trainee }

// The numbers are faded minutes. The old score is old_solo + booked + refunds, and the new one is
// new_solo + shared + capped.
pub data Causes {
  name: Text,
  old_solo: F64,
  booked: F64,   // the whole of each rehearsal that she booked
  refunds: F64,  // what the old queue gave back beyond what was left of a cancelled session
  old_score: F64,
  new_solo: F64,  // only differs from old_solo if that day's awards had already gone differently
  shared: F64,    // her share of each rehearsal that she was in
  capped: F64,    // what the cap has taken off those two, as a negative number
  new_score: F64,
}

// Explains a trainee's scores at the moments when each queue made its choice in a swap. She has a
// request on its day, which is at position `at`. The queues must have agreed on all earlier days.
pub fn of_trainee(compared: Comparison, at: Int, swapped: Swap, trainee: Trainee) -> Causes {
  today = compared.agendas[at].date
  var earlier = Practice {}
  for day in compared.new_days[..at] { earlier.add(day.plan.sessions, trainee, today) }

  var in_old = Practice {}, in_new = Practice {}
  in_old.add(swapped.old_choice.held, trainee, today)
  in_new.add(swapped.new_choice.held, trainee, today)

  // The old queue keeps only a total, so its refunds are what the standing sessions don't explain.
  old_morning = compared.old_days[at].morning_scores[trainee]

  // Nothing fades within a day, so capping the day's awards together is like capping each in turn.
  new_morning = compared.new_days[at].morning_scores[trainee]
  var new_score = new_morning + scores.in_minutes(in_new.solo + in_new.shared)
  if compared.term.score_cap is some(cap) { new_score = min(new_score, F64(cap)) }

  new_solo = scores.in_minutes(earlier.solo + in_new.solo)
  shared = scores.in_minutes(earlier.shared + in_new.shared)
  Causes {
    name: trainee.name,
    old_solo: scores.in_minutes(earlier.solo + in_old.solo),
    booked: scores.in_minutes(earlier.booked + in_old.booked),
    refunds: old_morning - scores.in_minutes(earlier.solo + earlier.booked),
    old_score: old_morning + scores.in_minutes(in_old.solo + in_old.booked),
    new_solo,
    shared,
    capped: new_score - new_solo - shared,
    new_score,
  }
}

// A request's score in each queue, and its members' scores, which those come from.
pub data RequestCauses { id: Text, old_score: F64, new_score: F64, members: List<Causes> }

// At those same moments, the old queue went by whoever booked, and the new one by the average.
pub fn of_request(compared: Comparison, at: Int, swapped: Swap, request: Request) -> RequestCauses {
  members = request.members.map(member => of_trainee(compared, at, swapped, member))
  RequestCauses {
    id: request.id,
    old_score: members[0].old_score,
    new_score: members.sum(member => member.new_score) / F64(members.size),
    members,
  }
}

data Practice { solo: Int = 0, booked: Int = 0, shared: Int = 0 }

fn Practice.add(edit self, sessions: [Session], trainee: Trainee, today: Date) {
  for session in sessions {
    request = session.request
    position = request.members.find(trainee) else continue

    // One of today's sessions counts for as long as it's held, even if it's cancelled later today.
    if request.cancelled is some(date) and request.date < today and date <= today { continue }

    weight = scores.weight(request.date, today)
    if request.members.size == 1 {
      @solo += request.minutes() * weight
    } else {
      @shared += scores.charges_for(request)[position].minutes * weight
      if position == 0 { @booked += request.minutes() * weight }
    }
  }
}
