// A slow, plain version of the new queue, for terms of a few days. It shares no code with the real
// one: it keeps one list of sessions, and works everything out from that each time.
import time { Date }
import ./fixtures { day }
import ./term { Request, Term, Trainee }

pub data Held { request: Request, studio: Text }

// In billionths of a minute, which is exact for up to nine nights.
fn score(held: [Held], trainee: Trainee, today: Date) -> Int {
  var total = 0
  for each in held {
    // The minutes are dealt out one at a time, like cards.
    members = each.request.members
    var share = 0
    for minute in 0..each.request.end - each.request.start {
      if members[minute % members.size] == trainee { share += 1 }
    }

    nights = time.days_between(each.request.date, today)
    total += share * Int(9).pow(nights) * Int(10).pow(9 - nights)
  }

  total
}

fn free_studio(term: Term, held: [Held], wanted: Request) -> Text? {
  todays = held.filter(each => each.request.date == wanted.date)
  at_once =
    todays.filter(each => max(each.request.start, wanted.start) < min(each.request.end, wanted.end))
  for member in wanted.members {
    hers = todays.filter(each => each.request.members.has(member))
    total = hers.sum(each => each.request.end - each.request.start) + wanted.end - wanted.start
    if wanted.end > member.curfew or total > member.daily_limit { return none }
    if at_once.any(each => each.request.members.has(member)) { return none }
  }

  term.studios.first_where(studio => at_once.all(each => each.studio != studio))
}

fn serve(term: Term, edit held: List<Held>, take waiting: List<Request>) {
  while not waiting.is_empty() {
    // Twelve times the average is a whole number, for groups of up to four.
    next = waiting.sorted_by(each => {
      each.members.sum(member => score(held, member, each.date)) * 12 / each.members.size
    })[0]

    waiting.retain(each => each.id != next.id)
    if free_studio(term, held, next) is some(studio) { held.push(Held { request: next, studio }) }
  }
}

// Plays the days from `first` on, after the sessions in `history`. Returns each day's sessions.
pub fn sessions(term: Term, history: [Held] = [], first: Int = 1) -> List<Held> {
  var held = copy history, all = List<Held>()
  for number in first..=6 {
    today = day(number)
    held.retain(each => not (each.request.cancelled is some(date) and date <= today))
    asked = term.requests.filter(each => {
      each.date == today and not (each.cancelled is some(date) and date < today)
    })

    serve(term, edit held, asked)

    held.retain(each => each.request.cancelled != today)
    serve(term, edit held, asked.filter(each => {
      each.cancelled != today and held.all(other => other.request.id != each.id)
    }))

    all.extend(held.filter(each => each.request.date == today))
  }

  all
}
