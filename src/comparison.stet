// Lines up two replays of one term, request by request.
import ./agenda { Agenda }
import ./copies
import ./day_log { Day }
import ./new_queue { NewQueue }
import ./old_queue { OldQueue }
import ./replay
import ./rounds { Decision }
import ./term { Request, Term, ids_differ }

part rules

// The agendas and both replays have one item for each day.
pub type Comparison {
  pub readonly term: Term,
  pub readonly agendas: List<Agenda>,
  pub readonly old_days: List<Day>,
  pub readonly new_days: List<Day>,
}
  claim ids_differ(@term.requests) and agenda.are_days_of(@agendas, @term.requests)
  claim @old_days.size == @agendas.size and replay.follow(@old_days, @agendas)
  claim @new_days.size == @agendas.size and replay.follow(@new_days, @agendas)
  claim replay.all_took_turns<NewQueue>(@new_days, @agendas, 0, @term.score_cap)
  claim replay.all_took_turns<OldQueue>(@old_days, @agendas, 0, none)  // So it makes no moves.

pub fn Comparison.new(term: Term) -> Comparison {
  proved require ids_differ(term.requests)
  claim if succeeds { result.term == term }

  agendas = agenda.days_of(term.requests)
  var old_queue = OldQueue.new(term.studios)
  var new_queue = NewQueue.new(term.studios, term.score_cap)
  old_days = replay.run(edit old_queue, term, agendas)
  new_days = replay.run(edit new_queue, term, agendas)
  Comparison { term, agendas, old_days, new_days }
}

// What became of one request in the new queue, and in the replay that it's measured against. In a
// Comparison's pairs, that baseline is the old queue.
pub data Pair { request: Request, baseline: Decision, in_new: Decision }

// Pairs each of a day's requests with its last decisions, in order of the starts they asked for.
pub fn pair_up(agenda: Agenda, baseline: Day, new_day: Day) -> List<Pair> {
  proved require ids_differ(agenda.requests)
    and baseline.follows(agenda)
    and new_day.follows(agenda)
  claim are_pairs_of(result, agenda, baseline, new_day)

  proof day_log.last_decision_tells(baseline, agenda)
  proof day_log.last_decision_tells(new_day, agenda)
  baseline_decisions = baseline.last_decisions()
  new_decisions = new_day.last_decisions()
  in_order = agenda.requests.sorted_by(request => request.start)
  pairs = in_order.map(request => Pair {
    request,
    baseline: baseline_decisions[request.id],
    in_new: new_decisions[request.id],
  })

  prove pairs.map(pair => pair.request) == in_order
  pairs
}

pub spec fn are_pairs_of(pairs: [Pair], agenda: Agenda, baseline: Day, new_day: Day) -> Bool {
  is_permutation(pairs.map(pair => pair.request), agenda.requests)
    and (every i in 0..pairs.size {
      every j in 0..i { pairs[j].request.start <= pairs[i].request.start }
    })
    and every pair in pairs {
      pair.baseline.hours() == baseline.gives(pair.request)
        and pair.in_new.hours() == new_day.gives(pair.request)
    }
}

// The old and the new decisions of the day at this position.
pub fn Comparison.pairs(self, at: Int) -> List<Pair> {
  require 0 <= at < @agendas.size
  claim are_pairs_of(result, @agendas[at], @old_days[at], @new_days[at])

  pair_up(@agendas[at], @old_days[at], @new_days[at])
}

// A request that gets another studio at the same hours hasn't lost or gained anything.
pub fn Pair.differs(self) -> Bool { @baseline.hours() != @in_new.hours() }

// Both queues refused the hours asked for, and the new one then found others.
pub fn Pair.differs_only_by_a_move(self) -> Bool { @in_new.is_move() and not @baseline.is_award() }

// The requests of a day that don't get the same hours from both queues, or a refusal from both.
pub spec fn Comparison.disputed(self, at: Int) -> [Request] {
  require 0 <= at < @agendas.size

  @agendas[at].requests.filter(each => @old_days[at].gives(each) != @new_days[at].gives(each))
}

// The awards that differ on the day at this position. The earliest start asked for is first.
pub fn Comparison.differences(self, at: Int) -> List<Pair> {
  require 0 <= at < @agendas.size
  claim is_permutation(result.map(pair => pair.request), @disputed(at))
  claim every pair in result { result[0].request.start <= pair.request.start }

  pairs = @pairs(at)
  proof differing_pairs(pairs, @agendas[at], @old_days[at], @new_days[at])
  pairs.filter(pair => pair.differs())
}

pub proof fn differing_pairs(pairs: [Pair], agenda: Agenda, baseline: Day, new_day: Day) {
  require are_pairs_of(pairs, agenda, baseline, new_day)
  claim is_permutation(
    pairs.filter(pair => pair.differs()).map(pair => pair.request),
    agenda.requests.filter(each => baseline.gives(each) != new_day.gives(each)),
  )
}

// The position of the first day on which an award differs.
pub fn Comparison.first_difference(self) -> Int? {
  claim if result is some(at) { 0 <= at < @agendas.size and not @disputed(at).is_empty() }
  claim every earlier in 0..(result else @agendas.size) { @disputed(earlier).is_empty() }

  for at in 0..@agendas.size {
    if not @differences(at).is_empty() { return at }
  }

  none
}
