// One day's sessions. Every answer, from either queue, has to be accepted by a Plan, so the rules
// on this type hold whatever the Python answers.
import time { Date }
import ./clock { Hours }
import ./term { Request, Trainee }

part moves

pub data Session { request: Request, studio: Text, hours: Hours }

pub type Plan {
  pub readonly date: Date,
  pub readonly studios: List<Text>,
  pub readonly sessions: List<Session> = [],
}
  claim every session in @sessions {
    session.request.date == @date and @studios.has(session.studio)
  }
  // A session keeps its length, and lies inside its window.
  claim every session in @sessions { session.request.accepts(session.hours) }
  // Nobody is kept past her curfew.
  claim every session in @sessions {
    every member in session.request.members { session.hours.end <= member.curfew }
  }
  // Nobody goes over her daily limit. A rehearsal counts in full here, and not just her share.
  claim every trainee: Trainee { minutes_in(@sessions, trainee) <= trainee.daily_limit }
  // No studio and no trainee is in two sessions at once.
  claim every i in 0..@sessions.size {
    every j in 0..i { are_apart(@sessions[j], @sessions[i]) }
  }

spec fn minutes_in(sessions: [Session], trainee: Trainee) -> Int {
  sessions.sum(session => {
    if session.request.members.has(trainee) { session.hours.end - session.hours.start } else { 0 }
  })
}

spec fn at_different_times(a: Hours, b: Hours) -> Bool { a.end <= b.start or b.end <= a.start }

spec fn are_apart(a: Session, b: Session) -> Bool {
  at_different_times(a.hours, b.hours)
    or (a.studio != b.studio
      and every member in b.request.members { not a.request.members.has(member) })
}

// Why a request is turned away. The text is the name of the member who can't take part.
pub type Refusal =
  | past_curfew(Text)
  | over_limit(Text)
  | elsewhere(Text)
  | no_studio
  | no_other_hours  // on a turn to move

// An award is any session that's given. A move is an award of other hours than those asked for.
pub type Outcome = awarded(studio: Text, Hours) | refused(Refusal)

pub fn Outcome.is_award(self) -> Bool { self is :awarded(_, _) }

pub fn Outcome.hours(self) -> Hours? {
  if self is :awarded(_, hours) { hours } else { none }
}

// The session that it gives a request, or none for a refusal.
pub fn Outcome.session(self, request: Request) -> Session? {
  if self is :awarded(studio, hours) { Session { request, studio, hours } } else { none }
}

// What a request can get on its turn.
pub type Offer = hours_asked | other_hours

// The session that an outcome gives a request, if any.
pub spec fn sessions_for(request: Request, outcome: Outcome) -> [Session] {
  match outcome {
    :awarded(studio, hours) => [Session { request, studio, hours }]
    :refused(_) => []
  }
}

pub fn Plan.new(date: Date, studios: [Text]) -> Plan { Plan { date, studios } }

pub fn Plan.minutes(self, trainee: Trainee) -> Int {
  claim result == minutes_in(@sessions, trainee)

  @sessions.sum(session => if session.request.members.has(trainee) {
    session.hours.end - session.hours.start
  } else {
    0
  })
}

spec fn Plan.can_take_part(self, member: Trainee, hours: Hours) -> Bool {
  hours.end <= member.curfew
    and minutes_in(@sessions, member) + hours.end - hours.start <= member.daily_limit
    and every session in @sessions {
      at_different_times(session.hours, hours) or not session.request.members.has(member)
    }
}

spec fn Plan.is_free(self, studio: Text, hours: Hours) -> Bool {
  every held in @sessions {
    at_different_times(held.hours, hours) or held.studio != studio
  }
}

spec fn Plan.is_first_free(self, studio: Text, hours: Hours) -> Bool {
  @studios.find(studio) is some(at)
    and @is_free(studio, hours)
    and every earlier in 0..at { not @is_free(@studios[earlier], hours) }
}

// Whether a request could be given these hours.
pub spec fn Plan.fits(self, request: Request, hours: Hours) -> Bool {
  request.accepts(hours)
    and (every member in request.members { @can_take_part(member, hours) })
    and any studio in @studios { @is_free(studio, hours) }
}

// Whether a reason for turning a request away is true.
pub spec fn Plan.bears_out(self, reason: Refusal, request: Request) -> Bool {
  match reason {
    :past_curfew(name) => any member in request.members {
      member.name == name and request.end > member.curfew
    }
    :over_limit(name) => any member in request.members {
      member.name == name
        and minutes_in(@sessions, member) + request.end - request.start > member.daily_limit
    }
    :elsewhere(name) => any member in request.members {
      member.name == name and any held in @sessions {
        held.request.members.has(member) and not at_different_times(held.hours, request.hours())
      }
    }
    :no_studio => every studio in @studios { not @is_free(studio, request.hours()) }
    :no_other_hours => every hours: Hours { hours == request.hours() or not @fits(request, hours) }
  }
}

// Returns the first reason why one of the members can't take part.
pub fn Plan.refusal(self, request: Request) -> Refusal? {
  claim (result is none)
    == every member in request.members { @can_take_part(member, request.hours()) }
  claim if result is some(reason) {
    reason is not :no_other_hours and @bears_out(reason, request)
  }

  for member in request.members {
    if request.end > member.curfew { return :past_curfew(member.name) }
    if @minutes(member) + request.minutes() > member.daily_limit { return :over_limit(member.name) }
    if @sessions.any(
      held => held.hours.overlap(request.hours()) and held.request.members.has(member)
    ) {
      return :elsewhere(member.name)
    }
  }

  none
}

// What a request gets at the hours asked for: the first listed studio that's free, or why it can't.
pub fn Plan.at_hours_asked(self, request: Request) -> Outcome {
  claim (result is :awarded(_, _)) == @fits(request, request.hours())
  claim if result is :awarded(studio, hours) {
    hours == request.hours() and @is_first_free(studio, hours)
  }

  claim if result is :refused(reason) { @bears_out(reason, request) }
  claim result != :refused(:no_other_hours)

  if @refusal(request) is some(reason) { return :refused(reason) }

  var taken = List<Str>()
  for at, held in @sessions {
    invariant every studio in @studios {
      taken.has(studio) == any other in @sessions[..at] {
        other.studio == studio and not at_different_times(other.hours, request.hours())
      }
    }

    if held.hours.overlap(request.hours()) { taken.push(held.studio) }
  }

  studio = @studios.first_where(each => not taken.has(each)) else return :refused(:no_studio)
  :awarded(studio, request.hours())
}

// The one outcome that the rules allow on a turn.
pub fn Plan.right_outcome(self, request: Request, offer: Offer) -> Outcome {
  match offer {
    :hours_asked => @at_hours_asked(request)
    :other_hours => @at_other_hours(request)
  }
}

// Returns whether an outcome is the right one. If it is, this adds any session that it gives.
pub fn Plan.accept(
  edit self,
  request: Request,
  outcome: Outcome,
  offer: Offer = :hours_asked,
) -> Bool {
  claim @date == old @date and @studios == old @studios
  claim result == (request.date == @date and outcome == (old self).right_outcome(request, offer))
  claim @sessions
    == if result { old @sessions + sessions_for(request, outcome) } else { old @sessions }

  if request.date != @date or outcome != @right_outcome(request, offer) { return false }
  if outcome.session(request) is some(session) { @sessions.push(session) }
  true
}

// Frees a cancelled session's studio and its members' time.
pub fn Plan.cancel(edit self, id: Str) {
  claim @date == old @date and @studios == old @studios
  claim @sessions == (old @sessions).filter(session => session.request.id != id)

  @sessions.retain(session => session.request.id != id)
}
