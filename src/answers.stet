// Checks each answer against the day's plan, since the Python has a part in both queues' answers.
import ./plan { Offer, Outcome, Plan, Refusal, sessions_for }
import ./term { Request }

// The Python gave an answer that can't be right, so the replay stops.
pub data WrongAnswer { message: Text }

// Checks an answer, and adds it to the plan if it's an award or a move. A queue calls this before
// it charges for a session, or reports an answer that came from the Python.
pub fn admit(edit plan: Plan, request: Request, outcome: Outcome, offer: Offer = :hours_asked) {
  claim succeeds
    == (request.date == plan.date and outcome == (old plan).right_outcome(request, offer))
  claim if succeeds {
    plan.sessions == old plan.sessions + sessions_for(request, outcome)
  } else {
    plan.sessions == old plan.sessions
  }

  claim plan.date == old plan.date and plan.studios == old plan.studios
  claim if succeeds and outcome is :refused(reason) { plan.bears_out(reason, request) }

  // A later award never makes an earlier refusal wrong.
  claim every reason: Refusal, other: Request {
    if (old plan).bears_out(reason, other) { plan.bears_out(reason, other) }
  }

  if plan.accept(request, outcome, offer) { return }

  message = match (outcome, plan.right_outcome(request, offer)) {
    (:awarded(studio, _), _) => "giving {studio} to request {request.id} would break a rule"
    (_, :awarded(studio, _)) =>
      "request {request.id} was turned away, though it could have {studio}"
    else => "request {request.id} was turned away for the wrong reason"
  }

  fail WrongAnswer { message }
}
