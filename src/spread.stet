// Follows the effects of the first difference. Comparing the two queues can't show those, since
// their rules go on making new differences. So the new queue is compared with itself, in a replay
// where that one day went the old way.
import ./comparison { Comparison, Pair }
import ./new_queue { NewQueue }
import ./replay
import ./term { Trainee }

// An award that the first difference changed. The pair's `before` is what would have happened.
pub data Change { pair: Pair, newly_reached: List<Trainee> }

pub data Spread {
  changes: List<Change> = [],
  reached: Set<Trainee> = Set(),  // those who won or lost an award, on the first day or later
  knock_on: Int = 0,  // later disagreements between the queues that the first one caused
  independent: Int = 0,  // those that would have come anyway
}

// `first` is the position of the first day with a difference.
pub fn Spread.new(compared: Comparison, first: Int) -> Spread {
  earlier = compared.old_days[..first + 1]
  var queue = NewQueue.after(earlier, compared.term, compared.agendas)
  later_days = replay.run(edit queue, compared.term, compared.agendas, earlier)

  var spread = Spread {}
  for pair in compared.pairs(first) {
    if pair.differs() { spread.reached.extend(pair.request.members) }
  }

  for offset, otherwise in later_days {
    at = first + 1 + offset
    proof compared.agendas[at].ids_still_differ(compared.term.requests)
    effects = comparison.pair_up(compared.agendas[at], otherwise, compared.new_days[at])
    for position, old_and_new in compared.pairs(at) {
      spread.note(effects[position], is_disagreement: old_and_new.differs())
    }
  }

  spread
}

fn Spread.note(edit self, effect: Pair, is_disagreement: Bool) {
  if not effect.differs() {
    if is_disagreement { @independent += 1 }
    return
  }

  if is_disagreement { @knock_on += 1 }
  newly_reached = effect.request.members.filter(member => not @reached.has(member))
  @reached.extend(newly_reached)
  @changes.push(Change { pair: effect, newly_reached })
}
