// A term: the studios, the trainees, and every request that they made.
import time { Date }
import ./clock { Hours, Time }

pub type DailyLimit = Int where 0 <= it <= clock.day_minutes
pub type ScoreCap = Int where 1 <= it <= 100_000  // in minutes

pub data Trainee { name: Text, daily_limit: DailyLimit, curfew: Time }

Trainee is Ordered

// A request for any one studio. The first member is the one who booked it.
pub data Request {
  id: Text,
  date: Date,
  start: Time,
  end: Time,
  earliest: Time,  // the earliest start that it accepts
  latest: Time,    // the latest end
  members: List<Trainee>,
  cancelled: Date? = none,  // when the academy cancelled it
} where earliest <= start < end <= latest and members.size > 0

pub fn Request.minutes(self) -> Int { @end - @start }

// The hours that it asks for.
pub fn Request.hours(self) -> Hours { Hours { start: @start, end: @end } }

// Whether these hours are as long as those that it asks for, and lie inside its window.
pub spec fn Request.accepts(self, hours: Hours) -> Bool {
  hours.end - hours.start == @end - @start and @earliest <= hours.start and hours.end <= @latest
}

pub fn Request.has_window(self) -> Bool { @earliest < @start or @end < @latest }

// Its hours, this many minutes later, or none if they'd leave its window.
pub fn Request.shifted(self, minutes: Int) -> Hours? {
  if not (@earliest - @start <= minutes <= @latest - @end) { return none }
  Hours { start: @start + minutes, end: @end + minutes }
}

pub fn Request.shares_a_member(self, other: Request) -> Bool {
  @members.any(member => other.members.has(member))
}

pub data Term {
  studios: List<Text>,
  trainees: List<Trainee>,
  requests: List<Request>,
  score_cap: ScoreCap? = none,  // only the new queue uses it
}

// The same term, with each request accepting only the hours that it asks for.
pub fn Term.without_windows(self) -> Term {
  claim if ids_differ(@requests) { ids_differ(result.requests) }
  claim result.score_cap == @score_cap

  requests = @requests.map(each => Request { ..each, earliest: each.start, latest: each.end })
  Term { ..self, requests }
}

// The calendar, the ledger and the reports all know a request by its id.
pub spec fn ids_differ(requests: [Request]) -> Bool {
  every i in 0..requests.size {
    every j in 0..i { requests[j].id != requests[i].id }
  }
}

pub spec fn Term.includes(self, requests: [Request]) -> Bool {
  every request in requests { @requests.has(request) }
}
