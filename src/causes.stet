// Takes a trainee's two scores apart, to show why they differ.
import ./comparison { Comparison }
import ./scores
import ./term { Trainee }

// All of these are faded minutes. The old score is solo + booked + refunds, and the new one is
// solo + shared.
pub data Causes {
  solo: F64,
  booked: F64,   // the whole of each rehearsal that she booked
  refunds: F64,  // what the old queue gave back beyond what was left of a cancelled session
  old_score: F64,
  shared: F64,  // her share of each rehearsal that she was in
  new_score: F64,
}

// Explains the morning scores of someone who has a request on the day at position `at`. The queues
// must have made the same awards until then.
pub fn of(compared: Comparison, at: Int, trainee: Trainee) -> Causes {
  today = compared.agendas[at].date
  var solo = 0, booked = 0, shared = 0
  for day in compared.new_days[..at] {
    weight = scores.weight(day.plan.date, today)
    for session in day.plan.sessions {
      request = session.request
      position = request.members.find(trainee) else continue
      if request.cancelled is some(date) and date <= today { continue }

      if request.members.size == 1 {
        solo += request.minutes() * weight
      } else {
        shared += scores.charges_for(request)[position].minutes * weight
        if position == 0 { booked += request.minutes() * weight }
      }
    }
  }

  // The old queue keeps only a total, so its refunds are what the standing sessions don't explain.
  old_score = compared.old_days[at].morning_scores[trainee]
  Causes {
    solo: scores.in_minutes(solo),
    booked: scores.in_minutes(booked),
    refunds: old_score - scores.in_minutes(solo + booked),
    old_score,
    shared: scores.in_minutes(shared),
    new_score: compared.new_days[at].morning_scores[trainee],
  }
}
