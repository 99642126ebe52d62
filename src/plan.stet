// One day's sessions. Every award, from either queue, has to be added to a Plan, so the rules on
// this type hold whatever the Python answers.
import time { Date }
import ./term { Request, Trainee }

pub data Session { request: Request, studio: Text }

pub type Plan { pub readonly date: Date, pub readonly sessions: List<Session> = [] }
  claim every session in @sessions { session.request.date == @date }
  // Nobody is kept past her curfew.
  claim every session in @sessions {
    every member in session.request.members { session.request.end <= member.curfew }
  }
  // Nobody goes over her daily limit. A rehearsal counts in full here, and not just her share.
  claim every trainee: Trainee { minutes_in(@sessions, trainee) <= trainee.daily_limit }
  // No studio and no trainee is in two sessions at once.
  claim every i in 0..@sessions.size {
    every j in 0..i { are_apart(@sessions[j], @sessions[i]) }
  }

spec fn minutes_in(sessions: [Session], trainee: Trainee) -> Int {
  sessions.sum(session => {
    if session.request.members.has(trainee) {
      session.request.end - session.request.start
    } else {
      0
    }
  })
}

spec fn at_different_times(a: Request, b: Request) -> Bool { a.end <= b.start or b.end <= a.start }

spec fn are_apart(a: Session, b: Session) -> Bool {
  at_different_times(a.request, b.request)
    or (a.studio != b.studio
      and every member in b.request.members { not a.request.members.has(member) })
}

// Why a request is turned away. The text is the name of the member who can't take part.
pub type Refusal = past_curfew(Text) | over_limit(Text) | elsewhere(Text) | no_studio

pub type Outcome = awarded(studio: Text) | refused(Refusal)

pub fn Plan.new(date: Date) -> Plan { Plan { date } }

pub fn Plan.minutes(self, trainee: Trainee) -> Int {
  claim result == minutes_in(@sessions, trainee)

  @sessions.sum(session => if session.request.members.has(trainee) {
    session.request.minutes()
  } else {
    0
  })
}

fn overlap(a: Request, b: Request) -> Bool { a.start < b.end and b.start < a.end }

spec fn Plan.can_take_part(self, member: Trainee, request: Request) -> Bool {
  request.end <= member.curfew
    and minutes_in(@sessions, member) + request.end - request.start <= member.daily_limit
    and every session in @sessions {
      at_different_times(session.request, request) or not session.request.members.has(member)
    }
}

// Returns the first reason why one of the members can't take part.
pub fn Plan.refusal(self, request: Request) -> Refusal? {
  claim (result is none) == every member in request.members { @can_take_part(member, request) }

  for member in request.members {
    if request.end > member.curfew { return :past_curfew(member.name) }
    if @minutes(member) + request.minutes() > member.daily_limit { return :over_limit(member.name) }
    if @sessions.any(held => overlap(held.request, request) and held.request.members.has(member)) {
      return :elsewhere(member.name)
    }
  }

  none
}

// Adds the session and returns true, unless it would break a rule.
pub fn Plan.add(edit self, session: Session) -> Bool {
  claim @date == old @date
  claim @sessions == if result { old @sessions + [session] } else { old @sessions }
  claim result
    == old (session.request.date == @date
      and (every member in session.request.members { @can_take_part(member, session.request) })
      and every held in @sessions {
        at_different_times(held.request, session.request) or held.studio != session.studio
      })

  is_taken =
    @sessions.any(held => held.studio == session.studio and overlap(held.request, session.request))
  if session.request.date != @date or is_taken or @refusal(session.request) is not none {
    return false
  }

  @sessions.push(session)
  true
}

// Frees a cancelled session's studio and its members' time.
pub fn Plan.cancel(edit self, id: Str) {
  claim @date == old @date
  claim @sessions == (old @sessions).filter(session => session.request.id != id)

  @sessions.retain(session => session.request.id != id)
}
