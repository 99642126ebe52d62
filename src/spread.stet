// Follows the effects of the first difference. Comparing the two queues can't show those, since
// their rules go on making new differences. So the new queue is compared with itself, in a replay
// where that one day went the old way.
import ./agenda { Agenda }
import ./clock { Hours }
import ./comparison { Comparison, Pair }
import ./day_log { Day }
import ./new_queue { NewQueue }
import ./replay
import ./rounds { Decision }
import ./term { Request, Trainee, ids_differ }

part blame

// An award that the first difference changed. `otherwise` is what would have happened.
pub data Change {
  request: Request,
  in_new: Decision,
  otherwise: Decision,
  newly_reached: List<Trainee>,
}

pub data Spread {
  changes: List<Change> = [],
  reached: Set<Trainee> = Set(),  // those whose awards changed, on the first day or later
  knock_on: Int = 0,  // later disagreements between the queues that the first one caused
  independent: Int = 0,  // those that would have come anyway
}

// `first` is the position of the first day with a difference.
pub fn Spread.new(compared: Comparison, first: Int) -> Spread {
  require 0 <= first < compared.agendas.size
  claim if succeeds {
    last replay_otherwise(compared, first) returned later
      and result.is_right(compared, first, later)
  }

  Spread.between(compared, first, replay_otherwise(compared, first))
}

// The later days as the new queue would have played them, had the day at `first` gone the old way.
fn replay_otherwise(compared: Comparison, first: Int) -> List<Day> {
  require 0 <= first < compared.agendas.size
  claim if succeeds { are_later_days(result, compared, first) }
  claim if succeeds {
    replay.all_took_turns<NewQueue>(
      compared.old_days[..first + 1] + result,
      compared.agendas,
      first + 1,
      compared.term.score_cap,
    )
  }

  earlier = compared.old_days[..first + 1]
  var queue = NewQueue.after(earlier, compared.term, compared.agendas)
  replay.run(edit queue, compared.term, compared.agendas, earlier)
}

fn Spread.between(compared: Comparison, first: Int, later: [Day]) -> Spread {
  proved require are_later_days(later, compared, first)
  claim result.is_right(compared, first, later)

  differences = compared.differences(first)
  var spread = Spread { reached: Set.of(differences.flat_map(pair => pair.request.members)) }
  proof first_reached(differences, compared.disputed(first))
  for offset, otherwise in later {
    // The spread accounts for every request of the days so far.
    invariant spread.sums_up(compared.disputed(first), fates(compared, first, later[..offset]))

    at = first + 1 + offset
    proof compared.agendas[at].ids_still_differ(compared.term.requests)
    spread.add_day(
      compared.agendas[at],
      compared.old_days[at],
      compared.new_days[at],
      otherwise,
      proof_only(compared.disputed(first)),
      proof_only(fates(compared, first, later[..offset])),
    )
  }

  spread
}

fn Spread.add_day(
  edit self,
  agenda: Agenda,
  old_day: Day,
  new_day: Day,
  otherwise: Day,
  disputed: ProofOnly<List<Request>>,
  so_far: ProofOnly<List<Fate>>,
) {
  proved require ids_differ(agenda.requests) and @sums_up(disputed, so_far)
  proved require old_day.follows(agenda) and new_day.follows(agenda) and otherwise.follows(agenda)
  claim @sums_up(disputed, so_far + fates_of(agenda.requests, old_day, new_day, otherwise))

  proof day_log.last_decision_tells(old_day, agenda)
  old_decisions = old_day.last_decisions()
  effects = comparison.pair_up(agenda, otherwise, new_day)
  for at, effect in effects {
    invariant @sums_up(
      disputed,
      so_far + fates_of(effects[..at].map(pair => pair.request), old_day, new_day, otherwise),
    )

    spec before = self
    @note(effect, old_decisions[effect.request.id].hours())
    proof one_more(
      before,
      self,
      disputed,
      so_far + fates_of(effects[..at].map(pair => pair.request), old_day, new_day, otherwise),
      fate_of(effect.request, old_day, new_day, otherwise),
    )
  }

  proof in_any_order(
    self,
    disputed,
    so_far,
    effects.map(pair => pair.request),
    agenda.requests,
    old_day,
    new_day,
    otherwise,
  )
}

// The pair's baseline is the spread's own replay. `in_old` are the hours that the old queue gave.
fn Spread.note(edit self, effect: Pair, in_old: Hours?) {
  claim @takes_in(old self, Fate {
    request: effect.request,
    in_old,
    in_new: effect.in_new.hours(),
    otherwise: effect.baseline.hours(),
  })

  if in_old != effect.in_new.hours() {
    if in_old == effect.baseline.hours() { @knock_on += 1 } else { @independent += 1 }
  }

  if not effect.differs() { return }
  newly_reached = effect.request.members.filter(member => not @reached.has(member))
  @reached.extend(newly_reached)
  @changes.push(Change {
    request: effect.request,
    in_new: effect.in_new,
    otherwise: effect.baseline,
    newly_reached,
  })
}
