// Recognizes a request that was entered twice, under two ids.
import time { Date }
import ./clock { Hours }
import ./term { Request, Trainee, ids_differ }

// It asks for just what `first` does, and `first` isn't cancelled on or before its day.
pub spec fn repeats(request: Request, first: Request) -> Bool {
  request.date == first.date
    and request.start == first.start
    and request.end == first.end
    and request.earliest == first.earliest
    and request.latest == first.latest
    and is_permutation(request.members, first.members)
    and stands(first)
}

spec fn stands(request: Request) -> Bool {
  not (request.cancelled is some(date) and date <= request.date)
}

// A copy repeats a request that's listed before it.
pub spec fn is_copy(request: Request, requests: [Request]) -> Bool {
  any at in 0..requests.size {
    requests[at] == request and any earlier in 0..at { repeats(request, requests[earlier]) }
  }
}

// All that a request asks for. Its members are sorted, so that their order makes no difference.
data Wanted { date: Date, hours: Hours, window: Hours, members: List<Trainee> }

fn wanted_by(request: Request) -> Wanted {
  Wanted {
    date: request.date,
    hours: request.hours(),
    window: Hours { start: request.earliest, end: request.latest },
    members: request.members.sorted(),
  }
}

// Returns the ids of the copies.
pub fn among(requests: [Request]) -> Set<Text> {
  proved require ids_differ(requests)
  claim every each in requests { result.has(each.id) == is_copy(each, requests) }

  var standing = Set<Wanted>(), ids = Set<Text>()
  for at, request in requests {
    invariant every wanted in standing {
      any earlier in 0..at {
        stands(requests[earlier]) and wanted == wanted_by(requests[earlier])
      }
    }

    invariant every earlier in 0..at {
      if stands(requests[earlier]) { standing.has(wanted_by(requests[earlier])) }
    }

    invariant every index, each in requests {
      ids.has(each.id)
        == (index < at and any earlier in 0..index { repeats(each, requests[earlier]) })
    }

    prove every earlier in 0..at {
      (wanted_by(requests[earlier]) == wanted_by(request) and stands(requests[earlier]))
        == repeats(request, requests[earlier])
    } by {
      same_members(request.members, requests[earlier].members)
    }

    wanted = wanted_by(request)
    if standing.has(wanted) { ids.add(request.id) }
    if not (request.cancelled is some(date) and date <= request.date) { standing.add(wanted) }
  }

  ids
}

proof fn same_members(a: List<Trainee>, b: List<Trainee>) {
  claim (a.sorted() == b.sorted()) == is_permutation(a, b)
}

// A copy is still one among fewer requests, so long as the one that it repeats is among them.
pub proof fn outlasts_a_filter(request: Request, requests: [Request], keep: fn(Request) -> Bool) {
  require is_copy(request, requests) and keep(request)
  claim is_copy(request, requests.filter(keep))
    or any first in requests { repeats(request, first) and not keep(first) }

  spec before = requests[..requests.size - 1]
  if is_copy(request, before) { outlasts_a_filter(request, before, keep) }
}
