// Trainees and requests for the tests.
import random
import time { Date }
import ./clock
import ./term { Request, Term, Trainee }

pub const ara = Trainee { name: "Ara", daily_limit: 180, curfew: 1440 }
pub const bomi = Trainee { name: "Bomi", daily_limit: 180, curfew: 1440 }
pub const chae = Trainee { name: "Chae", daily_limit: 180, curfew: 1440 }

// The youngest has two hours a day, and has to leave by 22:00.
pub const dain = Trainee { name: "Dain", daily_limit: 120, curfew: 960 }

// Day 1 is the 1st of March.
pub fn day(number: Int) -> Date {
  Date.of(2027, 3, 1)?.plus_days(number - 1) else panic("the calendar has that day")
}

// `hours` is written as in "19:00-20:30".
pub fn request(id: Str, number: Int, hours: Str, members: [Trainee]) -> Request {
  start = clock.parse_start(hours[..5]) else panic("that's a time")
  end = clock.parse_end(hours[6..]) else panic("that's a time")
  Request { id, date: day(number), start, end, members }
}

pub fn cancelled_on(number: Int, session: Request) -> Request {
  Request { ..session, cancelled: day(number) }
}

// Makes a small, crowded term from a seed: four trainees compete over six evenings.
pub fn crowded_term(seed: u32) -> Term {
  var rng = random.new(seed)
  var trainees: List<Trainee> = [ara, bomi, chae, dain]
  requests = List.filled_by(rng.below(40), number => {
    rng.shuffle(edit trainees)
    evening = 1 + rng.below(6)
    start = 780 + 30 * rng.below(7)
    Request {
      id: "r{number}",
      date: day(evening),
      start,
      end: start + [30, 47, 60, 91][rng.below(4)],
      members: trainees[..[1, 1, 1, 2, 3, 4][rng.below(6)]],
      cancelled: if rng.below(4) == 0 { day(evening - 1 + rng.below(4)) } else { none },
    }
  })

  studios: List<Text> = if rng.below(2) == 0 { ["Moon"] } else { ["Moon", "Star"] }
  Term { studios, trainees: [ara, bomi, chae, dain], requests }
}
