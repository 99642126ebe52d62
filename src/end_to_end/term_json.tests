// Writes term files for the tests. It shares nothing with the code that reads them, and checks
// nothing, so that a test can write a bad one.
import json { Json }

pub data TermFile {
  studios: List<Text> = ["Moon"],
  trainees: List<TraineeJson> = roster(["Ara", "Bomi", "Chae", "Dain"]),
  requests: List<RequestJson> = [],
  score_cap: Int? = none,
}

pub data TraineeJson { name: Text, daily_limit: Int, curfew: Text }

pub data RequestJson {
  id: Text,
  date: Text,
  from: Text,
  to: Text,
  members: List<Text>,
  earliest: Text?,
  latest: Text?,
  cancelled: Text?,
}

TermFile is Json

// A field that's none is left out.
pub fn TermFile.contents(self) -> Text { json.encode(self) }

pub fn trainee(name: Str, daily_limit: Int = 180, curfew: Str = "01:00") -> TraineeJson {
  TraineeJson { name, daily_limit, curfew }
}

pub fn roster(names: [Str]) -> List<TraineeJson> { names.map(name => trainee(name)) }

// Hours are written as in "19:00-20:30".
pub fn ask(
  id: Str,
  date: Str,
  hours: Str,
  members: [Text],
  earliest: Str? = none,
  latest: Str? = none,
  cancelled: Str? = none,
) -> RequestJson {
  RequestJson { id, date, from: hours[..5], to: hours[6..], members, earliest, latest, cancelled }
}
