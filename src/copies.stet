// Recognizes a request that was entered twice, under two ids.
import ./term { Request }

// It asks for just what `first` does, and `first` isn't cancelled on or before its day.
pub spec fn repeats(request: Request, first: Request) -> Bool {
  request.date == first.date
    and request.start == first.start
    and request.end == first.end
    and request.earliest == first.earliest
    and request.latest == first.latest
    and is_permutation(request.members, first.members)
    and stands(first)
}

spec fn stands(request: Request) -> Bool {
  not (request.cancelled is some(date) and date <= request.date)
}

// A copy repeats a request that's listed before it.
pub spec fn is_copy(request: Request, requests: [Request]) -> Bool {
  any at in 0..requests.size {
    requests[at] == request and any earlier in 0..at { repeats(request, requests[earlier]) }
  }
}

// A copy is still one among fewer requests, so long as the one that it repeats is among them.
pub proof fn outlasts_a_filter(request: Request, requests: [Request], keep: fn(Request) -> Bool) {
  require is_copy(request, requests) and keep(request)
  claim is_copy(request, requests.filter(keep))
    or any first in requests { repeats(request, first) and not keep(first) }

  spec before = requests[..requests.size - 1]
  if is_copy(request, before) {
    outlasts_a_filter(request, before, keep)
  } else {
    prove requests.filter(keep) == before.filter(keep) + [request]
    prove any first in before { repeats(request, first) }
  }
}
