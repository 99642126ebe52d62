// The old queue. The Python decides everything, and its answers are checked here.
import time { Date }
import ./answers { WrongAnswer }
import ./legacy { Legacy, PracticeQueue }
import ./plan { Outcome, Plan }
import ./queues { Queue }
import ./rounds { Decision }
import ./term { Request, ScoreCap, Trainee }

pub type OldQueue { python: PracticeQueue, sessions: ProofOnly<List<Request>> = proof_only([]) }

pub fn OldQueue.new(studios: [Text]) -> OldQueue {
  claim result.standing() == []

  OldQueue { python: PracticeQueue.start(studios) }
}

pub OldQueue is Queue {
  spec fn standing(self) -> [Request] { @sessions }

  spec fn score_cap(self) -> ScoreCap? { none }

  // Nothing is proved of the order in which the Python serves requests.
  spec fn is_in_turn(
    _decisions: [Decision],
    _requests: [Request],
    _standing: [Request],
    _cap: ScoreCap?,
    _today: Date,
  ) -> Bool {
    true
  }

  spec fn makes_moves() -> Bool { false }

  fn begin_day(edit self, date: Date) { @python.advance_to(date) }

  fn score(self, trainee: Trainee, _today: Date) -> F64 { @python.score(trainee.name) }

  fn award(edit self, requests: [Request], edit plan: Plan) -> List<Decision> fails WrongAnswer {
    var unanswered = Map.of(requests, request => (request.id, request))
    var decisions = List<Decision>()
    for answer in @python.award(requests) {
      invariant every id, request in unanswered { request.id == id }
      invariant is_permutation(decisions.map(each => each.request) + unanswered.values(), requests)
      invariant plan.date == old plan.date
      invariant plan.sessions == old plan.sessions + rounds.sessions_in(decisions)
      invariant rounds.has_true_reasons(decisions, plan)
      invariant rounds.all_keep_to(decisions, :hours_asked)

      request = unanswered.swap_remove(answer.id)
        else fail WrongAnswer { message: "request {answer.id} wasn't waiting for an answer" }
      outcome: Outcome = match answer.verdict {
        :given(studio) => :awarded(studio, request.hours())
        :refused(reason) => :refused(reason)
      }

      answers.admit(edit plan, request, outcome)
      decisions.push(Decision { request, score: answer.score, outcome })
    }

    if unanswered.keys().first() is some(id) {
      fail WrongAnswer { message: "request {id} got no answer" }
    }

    @sessions = proof_only(@sessions + rounds.requests_in(rounds.sessions_in(decisions)))
    decisions
  }

  fn offer_moves(edit self, _requests: [Request], edit _plan: Plan) -> List<Decision>
      fails WrongAnswer {
    []
  }

  fn cancel(edit self, request: Request) {
    claim Legacy.cancel(id: request.id) called

    @python.cancel(request.id)
    @sessions = proof_only(@sessions.filter(session => session != request))
  }
}
