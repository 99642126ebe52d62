// A slow, plain version of the new queue. It shares no code with the real one: it keeps one list of
// sessions, fades each of them every night, and works everything out from that each time.
import time { Date }
import ./term { Request, Term, Trainee }

// `worth` is what each of its minutes still counts for, in billionths.
data Held { request: Request, studio: Text, worth: Int = 1_000_000_000 }

pub data Turn { request: Request, score: Int, studio: Text? }

// Every turn in order, and the sessions that outlasted their day.
pub data Played { turns: List<Turn> = [], sessions: List<(Request, Text)> = [] }

// The minutes are dealt out one at a time, like cards.
pub fn share(session: Request, trainee: Trainee) -> Int {
  var dealt = 0, minute = session.members.find(trainee) else return 0
  while minute < session.end - session.start {
    dealt += 1
    minute += session.members.size
  }

  dealt
}

fn scores(term: Term, held: [Held]) -> Map<Trainee, Int> {
  Map.of(term.trainees, trainee => {
    (trainee, held.sum(each => share(each.request, trainee) * each.worth))
  })
}

fn free_studio(term: Term, held: [Held], wanted: Request) -> Text? {
  todays = held.filter(each => each.request.date == wanted.date)
  at_once =
    todays.filter(each => max(each.request.start, wanted.start) < min(each.request.end, wanted.end))
  for member in wanted.members {
    hers = todays.filter(each => each.request.members.has(member))
    total = hers.sum(each => each.request.end - each.request.start) + wanted.end - wanted.start
    if wanted.end > member.curfew or total > member.daily_limit { return none }
    if at_once.any(each => each.request.members.has(member)) { return none }
  }

  term.studios.first_where(studio => at_once.all(each => each.studio != studio))
}

fn serve(term: Term, edit held: List<Held>, take waiting: List<Request>) -> List<Turn> {
  var turns = List<Turn>()
  while not waiting.is_empty() {
    current = scores(term, held)
    next = waiting
      .map(each => Turn {
        request: each,
        score: each.members.sum(member => current[member]) / each.members.size,
        studio: none,
      })
      .sorted_by(turn => turn.score)[0]

    waiting.retain(each => each.id != next.request.id)
    studio = free_studio(term, held, next.request)
    if studio is some(given) { held.push(Held { request: next.request, studio: given }) }
    turns.push(Turn { ..next, studio })
  }

  turns
}

// Plays every day of a term. Up to and including `scripted_until`, it takes no turns, and just
// holds the sessions in `script`.
pub fn play(term: Term, script: [Request] = [], scripted_until: Date? = none) -> Played {
  dates = term.requests.map(each => each.date)
  var played = Played {}, held = List<Held>()
  first = dates.min() else return played
  for today in first.through(dates.max() else first) {
    for edit each in held { each.worth = each.worth * 9 / 10 }
    held.retain(each => not (each.request.cancelled is some(date) and date <= today))
    if scripted_until is some(last) and today <= last {
      for each in script {
        if each.date == today { held.push(Held { request: each, studio: "" }) }
      }

      continue
    }

    asked = term.requests.filter(each => {
      each.date == today and not (each.cancelled is some(date) and date < today)
    })

    played.turns.extend(serve(term, edit held, asked))

    has_made_room = held.any(each => each.request.cancelled == today)
    held.retain(each => each.request.cancelled != today)
    second_turns = serve(term, edit held, asked.filter(each => {
      each.cancelled != today and held.all(other => other.request.id != each.id)
    }))

    // Without a cancellation, a second turn wins nothing, so the real queue needn't give one.
    if has_made_room { played.turns.extend(second_turns) }
    for each in held {
      if each.request.date == today { played.sessions.push((each.request, each.studio)) }
    }
  }

  played
}
