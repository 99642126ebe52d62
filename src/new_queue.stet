// The new queue. It scores and awards in Stet, and books its studios in the old Python calendar.
import time { Date }
import ./agenda { Agenda }
import ./legacy { Calendar }
import ./plan { Outcome, Plan }
import ./replay { Decision, Queue, WrongAnswer }
import ./scores { Ledger }
import ./term { Request, Trainee }

pub type NewQueue { calendar: Calendar, ledger: Ledger, today: Date }

pub fn NewQueue.new(studios: [Text]) -> NewQueue {
  // With nothing charged yet, any date will do.
  NewQueue {
    calendar: Calendar.open(studios),
    ledger: Ledger.new(),
    today: time.date(Moment.epoch()),
  }
}

// Takes over a day that another queue decided, with its cancellations and its charges.
pub fn NewQueue.adopt(edit self, agenda: Agenda, plan: Plan) {
  for request in agenda.late_cancellations { @cancel(request) }
  for session in plan.sessions { @ledger.charge(session.request) }
}

data Waiting { request: Request, score: Int }

pub NewQueue is Queue {
  fn begin_day(edit self, date: Date) { @today = date }

  fn score(self, trainee: Trainee) -> F64 { scores.in_minutes(@ledger.score(trainee, @today)) }

  fn award(edit self, requests: [Request], edit plan: Plan) -> List<Decision> fails WrongAnswer {
    var line = requests.map(request => Waiting { request, score: @group_score(request) })
    var decisions = List<Decision>()
    while next_in_line(line) is some(at) {
      invariant is_permutation(
        decisions.map(each => each.request) + line.map(each => each.request),
        requests,
      )
      invariant plan.date == old plan.date
      invariant plan.sessions == old plan.sessions + replay.sessions_in(decisions)
      invariant replay.has_true_reasons(decisions, plan)

      Waiting { request, score } = line.remove(at)
      outcome = @serve(request, edit plan)
      if outcome is :awarded(_) {
        for edit other in line {
          if other.request.shares_a_member(request) { other.score = @group_score(other.request) }
        }
      }

      decisions.push(Decision { request, score: scores.in_minutes(score), outcome })
    }

    decisions
  }

  fn cancel(edit self, request: Request) {
    @calendar.release(request)
    @ledger.cancel(request)
  }
}

// A group goes by its members' average, so it makes no difference who books.
fn NewQueue.group_score(self, request: Request) -> Int {
  request.members.sum(member => @ledger.score(member, @today)) / request.members.size
}

// The lowest score is served first, and of equal scores, the one that was listed first.
fn next_in_line(line: [Waiting]) -> Int? {
  claim (result is none) == line.is_empty()
  claim if result is some(at) {
    0 <= at < line.size
      and (every other in line { line[at].score <= other.score })
      and every earlier in 0..at { line[at].score < line[earlier].score }
  }

  line.find_min_by(waiting => waiting.score)
}

fn NewQueue.serve(edit self, request: Request, edit plan: Plan) -> Outcome {
  if plan.refusal(request) is some(reason) { return :refused(reason) }

  outcome: Outcome = if @calendar.book(request) is some(studio) {
    :awarded(studio)
  } else {
    :refused(:no_studio)
  }

  replay.admit(edit plan, request, outcome)
  if outcome is :awarded(_) { @ledger.charge(request) }
  outcome
}
