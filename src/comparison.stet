// Lines up two replays of one term, request by request.
import ./agenda { Agenda }
import ./new_queue { NewQueue }
import ./old_queue { OldQueue }
import ./replay { Day, Decision }
import ./term { Request, Term, ids_differ }

// The agendas and both replays have one item for each day.
pub type Comparison {
  pub readonly term: Term,
  pub readonly agendas: List<Agenda>,
  pub readonly old_days: List<Day>,
  pub readonly new_days: List<Day>,
}
  claim ids_differ(@term.requests) and agenda.are_days_of(@agendas, @term.requests)
  claim @old_days.size == @agendas.size and replay.follow(@old_days, @agendas)
  claim @new_days.size == @agendas.size and replay.follow(@new_days, @agendas)
  claim replay.all_took_turns<NewQueue>(@new_days, @agendas, 0)

pub fn Comparison.new(term: Term) -> Comparison {
  proved require ids_differ(term.requests)

  agendas = agenda.days_of(term.requests)
  var old_queue = OldQueue.new(term.studios), new_queue = NewQueue.new(term.studios)
  old_days = replay.run(edit old_queue, term, agendas)
  new_days = replay.run(edit new_queue, term, agendas)
  Comparison { term, agendas, old_days, new_days }
}

// What became of one request in two replays.
pub data Pair { request: Request, before: Decision, after: Decision }

// Pairs each of a day's requests with its last decisions, in order of their start times.
pub fn pair_up(requests: [Request], before: Day, after: Day) -> List<Pair> {
  decided_before = before.last_decisions()
  decided_after = after.last_decisions()
  requests.sorted_by(request => request.start).map(request => Pair {
    request,
    before: decided_before[request.id],
    after: decided_after[request.id],
  })
}

// The old and the new decisions of the day at this position.
pub fn Comparison.pairs(self, at: Int) -> List<Pair> {
  pair_up(@agendas[at].requests, @old_days[at], @new_days[at])
}

// A request that gets another studio at the same hours hasn't lost or gained anything.
pub fn Pair.differs(self) -> Bool { @before.is_award() != @after.is_award() }

// The position of the first day on which one queue awards a request that the other turns away.
pub fn Comparison.first_difference(self) -> Int? {
  for at in 0..@agendas.size {
    if @pairs(at).any(pair => pair.differs()) { return at }
  }

  none
}
