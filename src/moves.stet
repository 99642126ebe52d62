// Finds other hours for a request that was turned away.
part of plan

spec fn distance(request: Request, hours: Hours) -> Int {
  max(hours.start - request.start, request.start - hours.start)
}

// No other hours that fit start nearer to those asked for, or as near and earlier.
spec fn Plan.is_nearest(self, request: Request, hours: Hours) -> Bool {
  hours != request.hours() and @fits(request, hours) and every other: Hours {
    if other != request.hours() and @fits(request, other) {
      distance(request, hours) < distance(request, other)
        or (distance(request, hours) == distance(request, other) and hours.start <= other.start)
    }
  }
}

// What a request gets on a turn to move: the nearest other hours in its window that fit, if any do.
pub fn Plan.at_other_hours(self, request: Request) -> Outcome {
  claim match result {
    :awarded(studio, hours) => @is_nearest(request, hours) and @is_first_free(studio, hours)
    :refused(reason) => reason is :no_other_hours and @bears_out(reason, request)
  }

  if request.members.any(member => @minutes(member) + request.minutes() > member.daily_limit) {
    return :refused(:no_other_hours)
  }

  obstacles = @obstacles_to(request)
  for minutes in 1..max(request.start - request.earliest, request.latest - request.end) + 1 {
    // Nothing nearer fits, so the first hours that do are the nearest.
    invariant every other: Hours {
      if 0 < distance(request, other) < minutes { not @fits(request, other) }
    }

    if @move_by(-minutes, request, obstacles) is some(earlier) { return earlier }
    if @move_by(minutes, request, obstacles) is some(later) { return later }
  }

  :refused(:no_other_hours)
}

// When a request's members are busy, and when each studio is taken. Every minute of a window may be
// tried, so these are picked out of the day's sessions just once.
data Obstacles { busy: List<Hours>, taken: List<List<Hours>> }

fn Plan.obstacles_to(self, request: Request) -> Obstacles {
  claim @has_obstacles(result, request)

  Obstacles { busy: @hours_of_members(request), taken: @studios.map(studio => @hours_in(studio)) }
}

spec fn Plan.has_obstacles(self, obstacles: Obstacles, request: Request) -> Bool {
  (every hours: Hours { avoids(hours, obstacles.busy) == @are_free(request, hours) })
    and obstacles.taken.size == @studios.size
    and every at, studio in @studios {
      every hours: Hours {
        avoids(hours, obstacles.taken[at]) == @is_free(studio, hours)
      }
    }
}

spec fn avoids(wanted: Hours, held: [Hours]) -> Bool {
  every hours in held { at_different_times(hours, wanted) }
}

spec fn Plan.are_free(self, request: Request, hours: Hours) -> Bool {
  every member in request.members {
    every held in @sessions {
      at_different_times(held.hours, hours) or not held.request.members.has(member)
    }
  }
}

fn Plan.hours_of_members(self, request: Request) -> List<Hours> {
  claim every hours: Hours { avoids(hours, result) == @are_free(request, hours) }

  @sessions.filter_map(held => if held.request.shares_a_member(request) {
    held.hours
  } else {
    none
  })
}

fn Plan.hours_in(self, studio: Text) -> List<Hours> {
  claim every hours: Hours { avoids(hours, result) == @is_free(studio, hours) }

  @sessions.filter_map(held => if held.studio == studio { held.hours } else { none })
}

// Moves a request this many minutes later, if it fits there.
fn Plan.move_by(self, minutes: Int, request: Request, obstacles: Obstacles) -> Outcome? {
  proved require @has_obstacles(obstacles, request)
  proved require every member in request.members {
    minutes_in(@sessions, member) + request.end - request.start <= member.daily_limit
  }

  claim if result is some(outcome) {
    outcome is :awarded(studio, hours)
      and hours.start == request.start + minutes
      and @fits(request, hours)
      and @is_first_free(studio, hours)
  } else {
    every hours: Hours {
      hours.start != request.start + minutes or not @fits(request, hours)
    }
  }

  hours = try request.shifted(minutes)
  if request.members.any(member => hours.end > member.curfew) { return none }
  if not is_clear(obstacles.busy, hours) { return none }

  at = try obstacles.taken.find_where(held => is_clear(held, hours))
  :awarded(@studios[at], hours)
}

fn is_clear(held: [Hours], wanted: Hours) -> Bool {
  claim result == avoids(wanted, held)

  not held.any(hours => hours.overlap(wanted))
}

// More sessions never make room.
pub proof fn only_fills_up(before: Plan, after: Plan, added: [Session]) {
  require after.studios == before.studios and after.sessions == before.sessions + added
  claim every request: Request, hours: Hours {
    if after.fits(request, hours) { before.fits(request, hours) }
  }
}
