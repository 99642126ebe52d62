import ./fixtures { ara, bomi, chae, dain, request }
import ./term { Request, Term }

fn report(requests: [Request], studios: [Text] = ["Moon"]) -> Text {
  render(Comparison.new(Term { studios, trainees: [ara, bomi, chae, dain], requests }))
}

// Each trainee's old and new score, by her name.
type Scores = Map<Text, (F64, F64)>

// Reads the tables under WHY. A row ends with a name, four numbers for the old queue and three for
// the new one.
fn scores_under_why(text: Str) -> List<Scores> {
  section = text.split_text("\nWHY\n")[1].cut_text("\nHOW IT SPREADS\n").0
  section.split_text("\n\n").filter(paragraph => paragraph.contains("Old score")).map(paragraph => {
    var shown = Scores()
    for line in paragraph.lines() {
      [name, _, _, _, before, _, _, after] = line.words().list().last_items(8) else continue
      if before.to_float() is some(a) and after.to_float() is some(b) { shown[name] = (a, b) }
    }

    shown
  })
}

test "a term on which the queues agree has no first difference" {
  text = report([request("a", 1, "19:00-20:00", [ara])])
  expect text.starts_with("Replayed 1 request. The old and new queues make the same awards.\n")
  expect not text.contains("FIRST")
}

test "a difference that's only rounding is called that" {
  // After 300 nights, the old queue's float is still just above zero.
  text = report([
    request("a", 1, "19:00-20:00", [ara]),
    request("b", 301, "19:00-20:00", [ara]),
    request("c", 301, "19:00-20:00", [bomi]),
  ])
  expect text.contains("the new queue gives 19:00-20:00 to Ara, and the old one doesn't")
  expect text.contains("rounding broke a tie")
}

test "a difference from a rehearsal that has all but faded isn't blamed on rounding alone" {
  // The old queue still holds 0.0002 minutes against Ara, who booked, and nothing against Bomi.
  text = report([
    request("a", 1, "19:00-20:00", [ara, bomi]),
    request("b", 120, "19:00-20:00", [ara]),
    request("c", 120, "19:00-20:00", [bomi]),
  ])
  expect text.contains("the new queue gives 19:00-20:00 to Ara, and the old one doesn't")
  expect text.contains("rounding broke a tie, or practice that has all but faded did")
}

test "a difference is explained by a rehearsal of that same day" {
  text = report([
    request("group", 1, "17:00-18:00", [ara, bomi]),
    request("a", 1, "19:00-20:00", [ara]),
    request("b", 1, "19:00-20:00", [bomi]),
  ])
  expect scores_under_why(text) == [Scores.of_pairs([("Ara", (60.0, 30.0)), ("Bomi", (0.0, 30.0))])]
}

test "a difference is explained by the scores of those who only changed studios" {
  // Only Dain's award differs. Bomi and Chae swap studios, which decides whether one is left.
  requests = [
    request("group", 1, "17:00-18:00", [ara, bomi]),
    request("warm-up", 1, "19:00-21:00", [dain]),
    request("b", 2, "18:00-19:00", [bomi]),
    request("c", 2, "18:30-20:00", [chae]),
    request("c again", 2, "20:00-21:00", [chae]),
    request("d", 2, "19:30-20:30", [dain]),
  ]
  expect scores_under_why(report(requests, ["Moon", "Star"]))
    == [Scores.of_pairs([("Bomi", (0.0, 27.0)), ("Chae", (0.0, 0.0))])]
}
