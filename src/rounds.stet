// A round gives each of its requests one turn, and is kept as their decisions, in the order made.
import ./clock { Hours }
import ./plan { Offer, Outcome, Plan, Session, sessions_for }
import ./term { Request, ids_differ }

part lemmas/rounds

// `score` is what the request was ranked by when its turn came, in minutes.
pub data Decision { request: Request, score: F64, outcome: Outcome }

pub fn Decision.is_award(self) -> Bool { @outcome.is_award() }

pub fn Decision.hours(self) -> Hours? { @outcome.hours() }

pub fn Decision.is_move(self) -> Bool { @hours() is some(hours) and hours != @request.hours() }

pub spec fn decides_each_once(decisions: [Decision], requests: [Request]) -> Bool {
  is_permutation(decisions.map(decision => decision.request), requests)
}

pub spec fn is_awarded_in(decisions: [Decision], request: Request) -> Bool {
  any decision in decisions {
    decision.request == request and decision.outcome is :awarded(_, _)
  }
}

pub spec fn sessions_in(decisions: [Decision]) -> [Session] {
  decisions.flat_map(decision => sessions_for(decision.request, decision.outcome))
}

pub spec fn requests_in(sessions: [Session]) -> [Request] { sessions.map(each => each.request) }

// Nobody was turned away for a reason that isn't so.
pub spec fn has_true_reasons(decisions: [Decision], plan: Plan) -> Bool {
  every decision in decisions {
    if decision.outcome is :refused(reason) { plan.bears_out(reason, decision.request) }
  }
}

// A turn for the hours asked gives no others, and a turn to move never gives those.
pub spec fn Decision.keeps_to(self, offer: Offer) -> Bool {
  match @outcome {
    :awarded(_, hours) => (offer is :other_hours) == (hours != @request.hours())
    :refused(reason) => (offer is :other_hours) == (reason is :no_other_hours)
  }
}

pub spec fn all_keep_to(decisions: [Decision], offer: Offer) -> Bool {
  every decision in decisions { decision.keeps_to(offer) }
}
