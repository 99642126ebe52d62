// A slow, plain version of the new queue. It shares no code with the real one: it keeps one list of
// sessions, fades each of them every night, and works everything out from that each time.
import time { Date }
import ./term { Request, Term, Trainee }

// `worths` is what each of its minutes has counted for on each day since, in billionths.
data Held { request: Request, studio: Text, start: Int, worths: List<Int> = [1_000_000_000] }

fn Held.worth(self) -> Int { @worths[@worths.size - 1] }

// `given` is the studio and the start.
pub data Turn { request: Request, score: Int, given: (Text, Int)? }

// Every turn in order, and the sessions that outlasted their day, with their studios and starts.
pub data Played { turns: List<Turn> = [], sessions: List<(Request, Text, Int)> = [] }

// The minutes are dealt out one at a time, like cards.
pub fn share(session: Request, trainee: Trainee) -> Int {
  var dealt = 0, minute = session.members.find(trainee) else return 0
  while minute < session.end - session.start {
    dealt += 1
    minute += session.members.size
  }

  dealt
}

fn scores(term: Term, held: [Held]) -> Map<Trainee, Int> {
  Map.of(term.trainees, trainee => (trainee, score(term, held, trainee)))
}

// Lives through a trainee's sessions in order. Whenever the minutes that count against her come to
// the cap, they're all swapped for the cap, as of that session.
fn score(term: Term, held: [Held], trainee: Trainee) -> Int {
  var counted = List<(Int, Int)>()  // some minutes, and the position of their session
  for at, each in held {
    if not each.request.members.has(trainee) { continue }

    counted.push((share(each.request, trainee), at))
    cap = term.score_cap else continue
    then = counted.sum(((minutes, earlier)) => {
      worths = held[earlier].worths
      minutes * worths[worths.size - each.worths.size]
    })

    if then >= cap * 1_000_000_000 { counted = [(cap, at)] }
  }

  counted.sum(((minutes, at)) => minutes * held[at].worth())
}

fn length(request: Request) -> Int { request.end - request.start }

fn free_studio(term: Term, todays: [Held], wanted: Request, start: Int) -> Text? {
  end = start + length(wanted)
  at_once =
    todays.filter(each => max(each.start, start) < min(each.start + length(each.request), end))
  for member in wanted.members {
    total =
      todays.sum(each => if each.request.members.has(member) { length(each.request) } else { 0 })
    if end > member.curfew or total + length(wanted) > member.daily_limit { return none }
    if at_once.any(each => each.request.members.has(member)) { return none }
  }

  term.studios.first_where(studio => at_once.all(each => each.studio != studio))
}

// On a turn to move, this tries every start in the window, and then picks the best.
fn place(term: Term, held: [Held], wanted: Request, may_move: Bool) -> (Text, Int)? {
  todays = held.filter(each => each.request.date == wanted.date)
  (first, last) = if may_move {
    (wanted.earliest, wanted.latest)
  } else {
    (wanted.start, wanted.end)
  }

  var places = List<(Text, Int)>()
  for start in first..=last - length(wanted) {
    if free_studio(term, todays, wanted, start) is some(studio) { places.push((studio, start)) }
  }

  places.min_by(((_, start)) => ((start - wanted.start).abs(), start))
}

fn serve(
  term: Term,
  edit held: List<Held>,
  take waiting: List<Request>,
  may_move: Bool = false,
) -> List<Turn> {
  var turns = List<Turn>()
  while not waiting.is_empty() {
    current = scores(term, held)
    line = waiting.map(each => Turn {
      request: each,
      score: each.members.sum(member => current[member]) / each.members.size,
      given: none,
    })

    // Those who are less than a thousandth of a minute above the lowest are tied.
    lowest = line.map(turn => turn.score).sorted()[0]
    next = line.filter(turn => (turn.score - lowest) * 1000 < 1_000_000_000)[0]

    waiting.retain(each => each.id != next.request.id)
    given = place(term, held, next.request, may_move)
    if given is some((studio, start)) { held.push(Held { request: next.request, studio, start }) }
    turns.push(Turn { ..next, given })
  }

  turns
}

fn still_waiting(asked: [Request], held: [Held]) -> List<Request> {
  asked.filter(
    each => each.cancelled != each.date and held.all(other => other.request.id != each.id)
  )
}

// What a request asks for, with its members in any order.
fn wish(request: Request) -> ([Int; 4], Set<Trainee>) {
  ([request.start, request.end, request.earliest, request.latest], Set.of(request.members))
}

// `asked` are the requests of one day that weren't cancelled before it.
fn is_copy(request: Request, asked: [Request]) -> Bool {
  first = asked.first_where(each => {
    each.id == request.id or (each.cancelled != each.date and wish(each) == wish(request))
  })

  first?.id != request.id
}

// Plays every day of a term. Up to and including `scripted_until`, it takes no turns, and just
// holds the sessions in `script`.
pub fn play(term: Term, script: [Request] = [], scripted_until: Date? = none) -> Played {
  dates = term.requests.map(each => each.date)
  var played = Played {}, held = List<Held>()
  first = dates.min() else return played
  for today in first.through(dates.max() else first) {
    for edit each in held { each.worths.push(each.worth() * 9 / 10) }
    held.retain(each => not (each.request.cancelled is some(date) and date <= today))
    if scripted_until is some(last) and today <= last {
      for each in script {
        if each.date == today {
          held.push(Held { request: each, studio: "", start: each.start })
        }
      }

      continue
    }

    asked = term.requests.filter(each => {
      each.date == today and not (each.cancelled is some(date) and date < today)
    })

    played.turns.extend(serve(term, edit held, asked))

    has_made_room = held.any(each => each.request.cancelled == today)
    held.retain(each => each.request.cancelled != today)
    second_turns = serve(term, edit held, still_waiting(asked, held))

    // Without a cancellation, a second turn wins nothing, so the real queue needn't give one.
    if has_made_room { played.turns.extend(second_turns) }

    // Nor need it give a turn to move to a request that has no window, unless that would place it.
    originals = still_waiting(asked, held).filter(each => not is_copy(each, asked))
    moves = serve(term, edit held, originals, may_move: true)
    played.turns.extend(moves.filter(turn => {
      turn.given is not none or turn.request.latest - turn.request.earliest > length(turn.request)
    }))

    for each in held {
      if each.request.date == today {
        played.sessions.push((each.request, each.studio, each.start))
      }
    }
  }

  played
}
