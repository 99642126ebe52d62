// Trainees and requests for the tests.
import random
import time { Date }
import ./clock { Hours }
import ./term { Request, Term, Trainee }

pub const ara = Trainee { name: "Ara", daily_limit: 180, curfew: 1440 }
pub const bomi = Trainee { name: "Bomi", daily_limit: 180, curfew: 1440 }
pub const chae = Trainee { name: "Chae", daily_limit: 180, curfew: 1440 }

// The youngest has two hours a day, and has to leave by 22:00.
pub const dain = Trainee { name: "Dain", daily_limit: 120, curfew: 960 }

// Day 1 is the 1st of March.
pub fn day(number: Int) -> Date {
  Date.of(2027, 3, 1)?.plus_days(number - 1) else panic("the calendar has that day")
}

// Hours are written as in "19:00-20:30".
pub fn span(hours: Str) -> Hours {
  start = clock.parse_start(hours[..5]) else panic("that's a time")
  end = clock.parse_end(hours[6..]) else panic("that's a time")
  Hours { start, end }
}

pub fn request(id: Str, number: Int, hours: Str, members: [Trainee]) -> Request {
  Hours { start, end } = span(hours)
  Request { id, date: day(number), start, end, earliest: start, latest: end, members }
}

pub fn between(window: Str, asked: Request) -> Request {
  Request { ..asked, earliest: span(window).start, latest: span(window).end }
}

pub fn cancelled_on(number: Int, session: Request) -> Request {
  Request { ..session, cancelled: day(number) }
}

pub fn in_one_studio(requests: [Request]) -> Term {
  Term { studios: ["Moon"], trainees: [ara, bomi, chae, dain], requests }
}

// What a drawn term can have, beyond six crowded evenings.
pub type Feature =
  | long  // twelve weeks or more, in place of the six evenings
  | windows
  | copies
  | cap

// Makes a term that has just these features, in whatever order they're listed.
pub fn drawn_term(seed: u32, features: [Feature] = []) -> Term {
  var term = if features.has(:long) { long_term(seed) } else { crowded_term(seed) }

  // Windows come before copies, so that a copy has the window of the request that it repeats.
  if features.has(:windows) { term = with_windows(term, seed) }
  if features.has(:copies) { term = with_copies(term, seed) }
  if features.has(:cap) { term = with_cap(term, seed) }
  term
}

// Makes a small, crowded term from a seed: four trainees compete over six evenings.
fn crowded_term(seed: u32) -> Term {
  var rng = random.new(seed)
  count = rng.below(40)
  term_on_evenings(edit rng, count, [1, 2, 3, 4, 5, 6], cancelled_within: 3)
}

// Gives most of a term's requests a window. Each end may be a minute away, or up to three hours.
pub fn with_windows(take term: Term, seed: u32) -> Term {
  var rng = random.new(seed)
  for edit each in term.requests {
    each.earliest -= [0, 0, 1, 30, 60, rng.below(181)][rng.below(6)]
    each.latest += [0, 0, 1, 30, 60, rng.below(181)][rng.below(6)]
  }

  term
}

// Enters some of a term's requests again, anywhere in the list and with their members shuffled.
// Some of those have a cancellation of their own, or differ from the first in one detail.
fn with_copies(take term: Term, seed: u32) -> Term {
  var rng = random.new(seed)
  for number in 0..term.requests.size / 2 {
    var again = Request { ..term.requests[rng.below(term.requests.size)], id: "again{number}" }
    rng.shuffle(edit again.members)
    match rng.below(16) {
      0..=2 => again.cancelled = again.date.plus_days(rng.below(3) - 1)
      3 => again.cancelled = none
      4 => again.earliest -= 1
      5 => again.latest += 1
      6 => again.start += 1
      7 => again.end -= 1
      8 => again.members.truncate(1)
      9 => again.date = term.requests[0].date
      else => {}
    }

    term.requests.insert(rng.below(term.requests.size + 1), again)
  }

  term
}

// Gives a term a cap, from one that every session reaches to one that few trainees do.
pub fn with_cap(term: Term, seed: u32) -> Term {
  var rng = random.new(seed)
  Term { ..term, score_cap: [1, 30, 60, 100, 1 + rng.below(400), 1 + rng.below(400)][rng.below(6)] }
}

// A crowded term whose evenings are this many nights apart. With 0, they're all one evening.
pub fn spaced_term(seed: u32, nights: u8) -> Term {
  var term = crowded_term(seed)
  for edit each in term.requests {
    each.date = spaced(each.date, nights)
    each.cancelled = each.cancelled.map(date => spaced(date, nights))
  }

  term
}

fn spaced(date: Date, nights: u8) -> Date { day(1 + time.days_between(day(1), date) * nights) }

// Makes a term of twelve weeks or more. It has gaps of a weekend, a month or over half a year, in
// which scores fade to their last digits or to nothing, and sessions are cancelled weeks later.
fn long_term(seed: u32) -> Term {
  var rng = random.new(seed)
  var evenings: List<Int> = [1]
  while evenings.size < 30 or evenings[evenings.size - 1] < 84 {
    gap = if rng.below(20) == 0 {
      [30, 160 + rng.below(40)][rng.below(2)]
    } else {
      1 + rng.below(3)
    }

    evenings.push(evenings[evenings.size - 1] + gap)
  }

  term_on_evenings(edit rng, 4 * evenings.size, evenings, cancelled_within: [3, 40][rng.below(2)])
}

fn term_on_evenings(
  edit rng: random.Rng,
  count: Size,
  evenings: [Int],
  cancelled_within: Size,
) -> Term {
  var trainees: List<Trainee> = [ara, bomi, chae, dain]
  requests = List.filled_by(count, number => {
    rng.shuffle(edit trainees)
    evening = evenings[rng.below(evenings.size)]
    start = 780 + 30 * rng.below(7)
    end = start + [30, 47, 60, 91][rng.below(4)]
    Request {
      id: "r{number}",
      date: day(evening),
      start,
      end,
      earliest: start,
      latest: end,
      members: trainees[..[1, 1, 1, 2, 3, 4][rng.below(6)]],
      cancelled: if rng.below(4) == 0 {
        day(evening - 1 + rng.below(cancelled_within + 1))
      } else {
        none
      },
    }
  })

  studios: List<Text> = if rng.below(2) == 0 { ["Moon"] } else { ["Moon", "Star"] }
  Term { studios, trainees: [ara, bomi, chae, dain], requests }
}
