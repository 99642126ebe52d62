// What may be blamed on the first difference. It's only for proofs.
part of spread

// The hours that a later request is given by the old queue, by the new one, and by the new one had
// the first day with a difference gone the old way.
spec data Fate { request: Request, in_old: Hours?, in_new: Hours?, otherwise: Hours? }

spec fn Spread.is_right(self, compared: Comparison, first: Int, later: [Day]) -> Bool {
  are_later_days(later, compared, first)
    and @sums_up(compared.disputed(first), fates(compared, first, later))
}

// A disagreement is blamed on the first if the queues would otherwise have agreed, and not if they
// would have disagreed anyway. `disputed` are the first day's differing awards.
spec fn Spread.sums_up(self, disputed: [Request], all: [Fate]) -> Bool {
  @knock_on == all.count(fate => fate.in_old != fate.in_new and fate.otherwise == fate.in_old)
    and @independent
      == all.count(fate => fate.in_old != fate.in_new and fate.otherwise != fate.in_old)
    and (every request: Request {
      @changes.count(change => change.request == request)
        == all.count(fate => fate.request == request and fate.otherwise != fate.in_new)
    })
    and every trainee: Trainee {
      @reached.has(trainee)
        == (is_in(disputed, trainee)
          or any change in @changes { change.request.members.has(trainee) })
    }
}

spec fn is_in(requests: [Request], trainee: Trainee) -> Bool {
  any request in requests { request.members.has(trainee) }
}

spec fn are_later_days(later: [Day], compared: Comparison, first: Int) -> Bool {
  0 <= first
    and first + 1 + later.size == compared.agendas.size
    and every offset, day in later { day.follows(compared.agendas[first + 1 + offset]) }
}

spec fn fate_of(request: Request, old_day: Day, new_day: Day, otherwise: Day) -> Fate {
  Fate {
    request,
    in_old: old_day.gives(request),
    in_new: new_day.gives(request),
    otherwise: otherwise.gives(request),
  }
}

spec fn fates_of(requests: [Request], old_day: Day, new_day: Day, otherwise: Day) -> [Fate] {
  requests.map(request => fate_of(request, old_day, new_day, otherwise))
}

// The fate of every request on the days in `later`, which come straight after `first`.
spec fn fates(compared: Comparison, first: Int, later: [Day]) -> [Fate] {
  require 0 <= first and first + later.size < compared.agendas.size

  otherwise = later.last() else return []
  at = first + later.size
  fates(compared, first, later[..later.size - 1]) + fates_of(
    compared.agendas[at].requests,
    compared.old_days[at],
    compared.new_days[at],
    otherwise,
  )
}

// What noting one more request does to a spread.
spec fn Spread.takes_in(self, before: Spread, fate: Fate) -> Bool {
  is_changed = fate.otherwise != fate.in_new
  is_disagreement = fate.in_old != fate.in_new
  is_blamed = fate.otherwise == fate.in_old
  @knock_on == before.knock_on + (if is_disagreement and is_blamed { 1 } else { 0 })
    and @independent == before.independent + (if is_disagreement and not is_blamed { 1 } else { 0 })
    and (if is_changed {
      @changes.size == before.changes.size + 1
        and identical(@changes[..before.changes.size], before.changes)
        and @changes[before.changes.size].request == fate.request
    } else {
      identical(@changes, before.changes)
    })
    and every trainee: Trainee {
      @reached.has(trainee)
        == (before.reached.has(trainee) or (is_changed and fate.request.members.has(trainee)))
    }
}

proof fn one_more(before: Spread, after: Spread, disputed: [Request], all: [Fate], next: Fate) {
  require before.sums_up(disputed, all)
  require after.takes_in(before, next)
  claim after.sums_up(disputed, all + [next])
}

proof fn in_any_order(
  spread: Spread,
  disputed: [Request],
  so_far: [Fate],
  sorted: [Request],
  requests: [Request],
  old_day: Day,
  new_day: Day,
  otherwise: Day,
) {
  require is_permutation(sorted, requests)
  require spread.sums_up(disputed, so_far + fates_of(sorted, old_day, new_day, otherwise))
  claim spread.sums_up(disputed, so_far + fates_of(requests, old_day, new_day, otherwise))

  permutation_map(sorted, requests, request => fate_of(request, old_day, new_day, otherwise))
}

proof fn first_reached(differences: [Pair], disputed: [Request]) {
  require is_permutation(differences.map(pair => pair.request), disputed)
  claim every trainee: Trainee {
    differences.flat_map(pair => pair.request.members).has(trainee) == is_in(disputed, trainee)
  }
}
