// The pieces that the reports are made of.
import time { Date }
import unicode
import ./clock { Hours }
import ./comparison { Pair }
import ./plan { Refusal }
import ./rounds { Decision }
import ./term { Request, Trainee }

const weekdays = ["Mon", "Tue", "Wed", "Thu", "Fri", "Sat", "Sun"]

pub fn date(day: Date) -> Text { "{weekdays[day.weekday() - 1]} {day}" }

pub fn hours(span: Hours) -> Text { "{clock.format(span.start)}-{clock.format(span.end)}" }

pub fn names(trainees: [Trainee]) -> Text { trainees.map(trainee => trainee.name).join(", ") }

pub fn score(minutes: F64, places: Int = 1) -> Text { minutes.round_to(places).to_fixed(places) }

pub fn refusal(reason: Refusal) -> Text {
  match reason {
    :past_curfew(name) => "{name}'s curfew"
    :over_limit(name) => "{name}'s limit"
    :elsewhere(name) => "{name} is busy"
    :no_studio => "full"
    :no_other_hours => "no other hours"
  }
}

fn outcome(decision: Decision) -> Text {
  match decision.outcome {
    :awarded(studio, span) => if decision.is_move() { "{studio} at {hours(span)}" } else { studio }
    :refused(reason) => "no: {refusal(reason)}"
  }
}

// The last cell of a request's row, if there's anything to put in it.
pub fn notes(request: Request, newly_reached: [Trainee] = []) -> Text? {
  var parts = List<Text>()
  if request.cancelled is some(day) { parts.push("cancelled {day}") }
  if not newly_reached.is_empty() { parts.push("reaches {names(newly_reached)}") }
  if parts.is_empty() { none } else { parts.join(", ") }
}

// Shows what the old queue and the new one did with each request.
pub fn side_by_side(pairs: [Pair]) -> Text {
  var rows: List<List<Text>> = [
    ["Request", "Hours", "Members", "Score", "Old queue", "Score", "New queue"],
  ]
  for pair in pairs {
    var row: List<Text> = [
      pair.request.id,
      hours(pair.request.hours()),
      names(pair.request.members),
      score(pair.baseline.score),
      outcome(pair.baseline),
      score(pair.in_new.score),
      outcome(pair.in_new),
    ]
    if notes(pair.request) is some(cell) { row.push(cell) }
    rows.push(row)
  }

  unicode.format_table(rows, [:left, :left, :left, :right, :left, :right])
}

// Lays out rows that have some labels and then numbers.
pub fn numbers(rows: [List<Text>], labels: Int = 1) -> Text {
  alignments =
    List.filled_by(rows[0].size, at => if at < labels { unicode.Align.left } else { :right })
  unicode.format_table(rows, alignments)
}
