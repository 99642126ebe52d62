// Finds other hours for a request that was turned away.
part of plan

spec fn distance(request: Request, hours: Hours) -> Int {
  max(hours.start - request.start, request.start - hours.start)
}

// No other hours that fit start nearer to those asked for, or as near and earlier.
spec fn Plan.is_nearest(self, request: Request, hours: Hours) -> Bool {
  hours != request.hours() and @fits(request, hours) and every other: Hours {
    if other != request.hours() and @fits(request, other) {
      distance(request, hours) < distance(request, other)
        or (distance(request, hours) == distance(request, other) and hours.start <= other.start)
    }
  }
}

// The one answer that the rules allow on a turn to move.
pub fn Plan.right_move(self, request: Request) -> Outcome {
  claim match result {
    :moved(studio, hours) => @is_nearest(request, hours) and @is_first_free(studio, hours)
    :refused(reason) => reason is :no_other_hours and @bears_out(reason, request)
    :awarded(_) => false
  }

  if request.members.any(member => @minutes(member) + request.minutes() > member.daily_limit) {
    return :refused(:no_other_hours)
  }

  // Every minute of the window may be tried, so the day's sessions are only gone through once.
  busy = @hours_of_members(request)
  taken = @studios.map(studio => @hours_in(studio))
  for minutes in 1..=max(request.start - request.earliest, request.latest - request.end) {
    for shift in [-minutes, minutes] {
      hours = request.shifted(shift) else continue
      if request.members.any(member => hours.end > member.curfew) or not is_clear(busy, hours) {
        continue
      }

      if taken.find_where(held => is_clear(held, hours)) is some(at) {
        return :moved(@studios[at], hours)
      }
    }
  }

  :refused(:no_other_hours)
}

fn Plan.hours_of_members(self, request: Request) -> List<Hours> {
  @sessions.filter_map(held => if held.request.shares_a_member(request) {
    held.hours
  } else {
    none
  })
}

fn Plan.hours_in(self, studio: Str) -> List<Hours> {
  @sessions.filter_map(held => if held.studio == studio { held.hours } else { none })
}

fn is_clear(held: [Hours], wanted: Hours) -> Bool { not held.any(hours => hours.overlap(wanted)) }
