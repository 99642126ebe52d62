// Reads a term from JSON, and refuses one that doesn't make sense.
import json { Json }
import time { Date }
import unicode
import ./clock
import ./term { DailyLimit, Request, ScoreCap, Term, Trainee }

type Name = Text where is_name(it), "can't be blank or have control characters"

fn is_name(text: Str) -> Bool {
  not unicode.trim(text).is_empty() and not text.chars.any(char => char.is_unsafe_to_print())
}

// Python has no year 0.
type Day = Date where it.year > 0, "can't be in the year 0"

// A cancellation that's dated any earlier than this before its request is taken to be a typo.
const most_days_of_notice = 180

data TermEntry {
  studios: List<Name>,
  trainees: List<TraineeEntry>,
  requests: List<RequestEntry>,
  score_cap: ScoreCap?,
}

data TraineeEntry { name: Name, daily_limit: DailyLimit, curfew: Text }

data RequestEntry {
  id: Name,
  date: Day,
  from: Text,
  to: Text,
  earliest: Text?,
  latest: Text?,
  members: List<Name>,
  cancelled: Day?,
}

TermEntry is Json

pub data InvalidTerm { message: Text }

pub fn parse(source: [u8]) -> Term {
  claim if succeeds { term.ids_differ(result.requests) }

  // A cancellation that's dated a year too early can't take a request out of the reports.
  claim if succeeds {
    every request in result.requests {
      if request.cancelled is some(date) {
        time.epoch_day(request.date) <= time.epoch_day(date) + 180
      }
    }
  }

  entry = json.decode_strict<TermEntry>(source) catch e { fail InvalidTerm { message: "{e}" } }
  refuse_repeats("studio", entry.studios)
  refuse_repeats("trainee", entry.trainees.map(trainee => trainee.name))
  refuse_repeats("request", entry.requests.map(request => request.id))

  trainees = entry.trainees.map(trainee => read_trainee(trainee))
  roster = Map.of(trainees, trainee => (unicode.name_key(trainee.name), trainee))
  requests = entry.requests.map(request => read_request(request, roster))
  Term { studios: entry.studios, trainees, requests, score_cap: entry.score_cap }
}

fn refuse_repeats(kind: Str, names: [Text]) {
  claim if succeeds {
    every i in 0..names.size {
      every j in 0..i { names[j] != names[i] }
    }
  }

  var seen = Set<Text>()
  for at, name in names {
    invariant every j in 0..at { seen.has(unicode.name_key(names[j])) }

    if not seen.add(unicode.name_key(name)) {
      fail InvalidTerm { message: "{kind} {name} is listed twice" }
    }
  }
}

fn read_trainee(entry: TraineeEntry) -> Trainee {
  curfew = clock.parse_end(entry.curfew)
    else fail InvalidTerm { message: "trainee {entry.name}: the curfew must be a time, as HH:MM" }
  Trainee { name: entry.name, daily_limit: entry.daily_limit, curfew }
}

fn read_request(entry: RequestEntry, roster: Map<Text, Trainee>) -> Request {
  claim if succeeds { result.id == entry.id }

  start = clock.parse_start(entry.from) else fail entry.invalid("from must be a time, as HH:MM")
  end = clock.parse_end(entry.to) else fail entry.invalid("to must be a time, as HH:MM")
  if end <= start {
    fail entry.invalid("it must end after it starts, and by 06:00")
  }

  earliest = clock.parse_start(entry.earliest else entry.from)
    else fail entry.invalid("earliest must be a time, as HH:MM")
  latest = clock.parse_end(entry.latest else entry.to)
    else fail entry.invalid("latest must be a time, as HH:MM")
  if earliest > start { fail entry.invalid("earliest can't be after from") }
  if latest < end { fail entry.invalid("latest can't be before to") }

  refuse_repeats("request {entry.id}: member", entry.members)
  members = entry.members.map(name => {
    roster.get(unicode.name_key(name)) else fail entry.invalid("{name} isn't a trainee")
  })

  if members.is_empty() { fail entry.invalid("it has no members") }

  if entry.cancelled is some(date) and time.days_between(date, entry.date) > most_days_of_notice {
    fail entry.invalid("cancelled can't be more than {most_days_of_notice} days before date")
  }

  Request {
    id: entry.id,
    date: entry.date,
    start,
    end,
    earliest,
    latest,
    members,
    cancelled: entry.cancelled,
  }
}

fn RequestEntry.invalid(self, problem: Str) -> InvalidTerm {
  InvalidTerm { message: "request {@id}: {problem}" }
}
