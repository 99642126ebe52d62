import ./calendar_report
import ./fixtures {
  ara, between, bomi, cancelled_on, chae, dain, day, drawn_term, request, spaced_term,
}
import ./rounds { Decision }
import ./term { Request, ScoreCap, Term }

fn report(requests: [Request], studios: [Text] = ["Moon"], score_cap: ScoreCap? = none) -> Text {
  render(Comparison.new(Term { studios, trainees: [ara, bomi, chae, dain], requests, score_cap }))
}

// The cells of one of a table's rows.
fn cells_of(row: Str) -> List<Text> {
  row.split_text("  ").filter(cell => not cell.is_blank()).map(cell => "{cell.trim()}")
}

// A row's cells by their headings.
type Row = Map<Text, Text>

// Each table under WHY has a paragraph to itself, in which a line of one cell is a sentence.
fn tables_under_why(text: Str) -> List<List<Row>> {
  section = text.split_text("\nWHY\n")[1].cut_text("\nHOW IT SPREADS\n").0
  section.split_text("\n\n").filter_map(paragraph => {
    rows = paragraph.lines().map(line => cells_of(line)).filter(cells => cells.size > 1)
    headings = try rows.first()
    rows[1..].map(cells => row_of(headings, cells))
  })
}

fn row_of(headings: [Text], cells: [Text]) -> Row {
  expect cells.size == headings.size
  var row = Row()
  for at, heading in headings { row[heading] = cells[at] }
  row
}

// Each trainee's old and new score, by her name.
type Scores = Map<Text, (F64, F64)>

fn scores_under_why(text: Str) -> List<Scores> {
  tables_under_why(text).map(rows => {
    Map.of(rows, row => (row["Trainee"], (number(row["Old score"]), number(row["New score"]))))
  })
}

fn number(cell: Str) -> F64 { cell.to_float() else panic("{cell} isn't a number") }

test "a term on which the queues agree has no first difference" {
  text = report([request("a", 1, "19:00-20:00", [ara])])
  expect text.starts_with("Replayed 1 request. The old and new queues make the same awards.\n")
  expect not text.contains("FIRST")
}

test "a difference that's only rounding is called that" {
  // After 300 nights, the old queue's float is still just above zero.
  text = report([
    request("a", 1, "19:00-20:00", [ara]),
    request("b", 301, "19:00-20:00", [ara]),
    request("c", 301, "19:00-20:00", [bomi]),
  ])
  expect text.contains("the new queue gives 19:00-20:00 to Ara, and the old one doesn't")
  expect text.contains("rounding broke a tie")
}

test "a difference from a rehearsal that has all but faded isn't blamed on rounding alone" {
  // The old queue still holds 0.0002 minutes against Ara, who booked, and nothing against Bomi.
  text = report([
    request("a", 1, "19:00-20:00", [ara, bomi]),
    request("b", 120, "19:00-20:00", [ara]),
    request("c", 120, "19:00-20:00", [bomi]),
  ])
  expect text.contains("the new queue gives 19:00-20:00 to Ara, and the old one doesn't")
  expect text.contains("rounding broke a tie, or practice that has all but faded did")
}

test "a difference from a rehearsal that's cancelled that day isn't blamed on rounding" {
  // The rehearsal costs Bomi her first turn. By her second, every score is back at zero.
  text = report([
    cancelled_on(1, request("group", 1, "17:00-18:00", [ara, bomi])),
    request("b", 1, "19:00-20:00", [bomi]),
    request("c", 1, "19:00-20:00", [chae]),
  ])
  expect text.contains("The new one put c (0.0) before b (30.0).")
  expect not text.contains("rounding")
}

test "a difference that's only rounding is called that, even if it moves a later score" {
  text = report([
    request("a", 1, "19:00-20:00", [ara]),
    request("b", 301, "19:00-20:00", [ara]),
    request("c", 301, "19:00-20:00", [bomi]),
    request("d", 301, "21:00-22:00", [bomi]),
  ])
  expect text.contains("rounding broke a tie")
}

test "scores that differ by a few hundredths of a minute aren't shown as a tie" {
  text = report([
    request("a", 1, "19:00-20:00", [ara, bomi]),
    request("b", 72, "19:00-20:00", [ara]),
    request("c", 72, "19:00-20:00", [bomi]),
  ])
  expect text.contains("The old queue put c (0.000) before b (0.034).")
  expect not text.contains("rounding")
}

test "a difference is explained by a rehearsal of that same day" {
  text = report([
    request("group", 1, "17:00-18:00", [ara, bomi]),
    request("a", 1, "19:00-20:00", [ara]),
    request("b", 1, "19:00-20:00", [bomi]),
  ])
  expect scores_under_why(text) == [Scores.of_pairs([("Ara", (60.0, 30.0)), ("Bomi", (0.0, 30.0))])]
}

test "a difference is explained by the scores of those who only changed studios" {
  // Only Dain's award differs. Bomi and Chae swap studios, which decides whether one is left.
  requests = [
    request("group", 1, "17:00-18:00", [ara, bomi]),
    request("warm-up", 1, "19:00-21:00", [dain]),
    request("b", 2, "18:00-19:00", [bomi]),
    request("c", 2, "18:30-20:00", [chae]),
    request("c again", 2, "20:00-21:00", [chae]),
    request("d", 2, "19:30-20:30", [dain]),
  ]
  expect scores_under_why(report(requests, ["Moon", "Star"]))
    == [Scores.of_pairs([("Bomi", (0.0, 27.0)), ("Chae", (0.0, 0.0))])]
}

// The requests that want the same time or the same trainee, and that two rounds took in opposite
// orders. The old round's choice is first in each pair.
fn reversed_rivals(old_round: [Decision], new_round: [Decision]) -> List<(Request, Request)> {
  new_order = new_round.map(decision => decision.request)
  var rivals = List<(Request, Request)>()
  for at, decision in old_round {
    a = decision.request
    ahead_in_new = new_order[..(new_order.find(a) else 0)]
    for b in old_round[at + 1..].map(later => later.request) {
      are_rivals = (a.start < b.end and b.start < a.end) or a.shares_a_member(b)
      if are_rivals and ahead_in_new.has(b) { rivals.push((a, b)) }
    }
  }

  rivals
}

// Whether a reader can work out from these scores that the old queue would take `a` first, and the
// new one `b`. An average of printed scores may be off by what printing rounded away.
fn accounts_for(shown: Scores, a: Request, b: Request) -> Bool {
  if not (a.members + b.members).all(member => shown.has(member.name)) { return false }

  old_lead = shown[b.members[0].name].0 - shown[a.members[0].name].0
  new_lead = average_in(shown, a) - average_in(shown, b)
  old_lead >= 0.0 and new_lead >= -0.1 and max(old_lead, new_lead) > 1e-9
}

fn average_in(shown: Scores, wanted: Request) -> F64 {
  wanted.members.sum(member => shown[member.name].1) / F64(wanted.members.size)
}

fn expect_an_explanation(term: Term) {
  compared = Comparison.new(term)
  at = compared.first_difference() else return
  (old_day, new_day) = (compared.old_days[at], compared.new_days[at])
  rivals = reversed_rivals(old_day.first_round, new_day.first_round)
    + reversed_rivals(old_day.second_round, new_day.second_round)

  text = render(compared)
  shown = scores_under_why(text)
  unexplained = shown.count(scores => not rivals.any(((a, b)) => accounts_for(scores, a, b)))
  expect not shown.is_empty() and unexplained <= text.count("rounding broke a tie")
}

test "WHY shows why the queues took two rivals in opposite orders, or says that they tied" (
  seed: u32,
) {
  expect_an_explanation(drawn_term(seed))
}

test "WHY accounts for the order of two rivals under a cap" (seed: u32) {
  expect_an_explanation(drawn_term(seed, [:cap]))
}

test "WHY accounts for the order of two rivals however far the scores have faded" (
  seed: u32,
  nights: u8,
) {
  // Without the first evening's rivalries, the first difference comes after a gap.
  var term = spaced_term(seed, nights)
  term.requests = term.requests.filter(each => each.date != day(1))
    + [request("group", 1, "17:00-18:00", [ara, bomi]), request("solo", 1, "18:00-18:40", [chae])]
  expect_an_explanation(term)
}

test "rounding is never blamed within one evening, where nothing has faded" (seed: u32) {
  for requests in spaced_term(seed, 0).requests.chunks(each(3, 4, 40)) {
    expect not report(requests).contains("rounding")
  }
}

test "rounding is blamed when there's no group or cancellation to blame" (seed: u32, nights: u8) {
  solos = spaced_term(seed, nights).requests
    .filter(each => { each.members.size == 1 and each.cancelled is none })

  text = report(solos)
  expect text.contains("rounding broke a tie") == text.contains("FIRST DIFFERING AWARD")
}

test "awards that differ only by a move are listed by the hours asked for, and are all of WHY" {
  text = report([
    request("a", 1, "19:00-20:00", [ara]),
    between("17:00-20:30", request("b", 1, "19:30-20:30", [bomi])),
    between("19:00-21:00", request("c", 1, "19:00-20:00", [chae])),
  ])
  expect text.contains("the new queue gives 20:00-21:00 to Chae, and the old one doesn't")
  expect text.contains(
    "\nWHY\nFor c, b: both queues refused the hours asked for, and only the new one tries other hours.\n\nHOW"
  )
}

test "a move away from hours that the old queue gave isn't told as a gain" {
  text = report([
    request("g", 1, "17:00-19:00", [ara, bomi, chae]),
    request("s", 1, "19:00-20:00", [bomi]),
    between("19:00-22:00", request("b", 2, "19:00-20:00", [bomi])),
    request("a", 2, "19:00-21:00", [ara]),
  ])
  expect text.lines().has(
    "On Tue 2027-03-02 the old queue gives 19:00-20:00 to Bomi, and the new one moves that session to 21:00-22:00."
  )
}

test "the opening sentence tells just what the row below it shows, for both queues" (seed: u32) {
  term = drawn_term(seed, [:windows])
  section = report(term.requests, term.studios).cut_text("FIRST DIFFERING AWARD\n").1 else return
  [sentence, _, _, row, ..] = section.lines() else panic("a table follows the sentence")
  [_, asked, names, _, in_old, _, in_new, ..] = cells_of(row) else panic("it has seven columns")
  given = in_new.cut_text(" at ").1 else asked
  expect sentence.ends_with(match (in_old.starts_with("no: "), in_new.starts_with("no: ")) {
    (false, true) => "the old queue gives {asked} to {names}, and the new one doesn't."
    (true, false) => "the new queue gives {given} to {names}, and the old one doesn't."
    (false, false) =>
      "the old queue gives {asked} to {names}, and the new one moves that session to {given}."
    (true, true) => panic("two refusals don't differ")
  })
}

test "every row that shows a request's answer says if it's cancelled, in either report" (
  seed: u32,
) {
  term = drawn_term(seed, [:windows])
  compared = Comparison.new(term)
  text = render(compared) + calendar_report.render(compared, none)
  rows = text.lines().map(line => cells_of(line))
  for asked in term.requests {
    for row in rows.filter(
      cells => cells.has(asked.id) and cells.has(tables.hours(asked.hours()))
    ) {
      notes = row[7..].join("  ")
      if asked.cancelled is some(date) {
        expect notes.cut_text(", reaches ").0 == "cancelled {date}"
      } else {
        expect notes.is_empty() or notes.starts_with("reaches ")
      }
    }
  }
}

test "a move that's cancelled later is counted as a move, but not in the minutes" {
  text = report([
    request("a", 1, "19:00-20:00", [ara]),
    cancelled_on(2, between("19:00-21:00", request("b", 1, "19:00-20:00", [bomi]))),
  ])
  expect text.lines()[1] == "The new queue moved 1 session to other hours."
  expect text.lines().any(line => cells_of(line) == ["Bomi", "0", "0", "0"])
}

test "WHY names each differing award once, and blames a move only if neither queue gave its hours" (
  seed: u32,
) {
  compared = Comparison.new(drawn_term(seed, [:windows]))
  at = compared.first_difference() else return
  lines = render(compared).lines().filter(line => line.starts_with("For ")).map(line => "{line}")
  for pair in compared.differences(at) {
    [line] = lines.filter(each => each[4..].cut(':').0.split_text(", ").has(pair.request.id))
      else panic("just one line names {pair.request.id}")
    got_its_hours = [pair.baseline, pair.in_new].any(each => each.hours() == pair.request.hours())
    expect line.contains("both queues refused") == not got_its_hours
  }
}

test "a tie at the cap isn't blamed on rounding" {
  requests = [
    request("a", 1, "14:00-16:30", [ara]),
    request("b", 1, "17:00-19:00", [bomi]),
    request("c", 2, "19:00-20:00", [ara]),
    request("d", 2, "19:00-20:00", [bomi]),
  ]
  text = report(requests, score_cap: 100)
  expect text.contains("The new one put c (90.0) before d (90.0).")
  expect not text.contains("rounding")
}

test "a cap that nobody reaches still gets its column of zeros, and a note without commas" (
  seed: u32,
) {
  text = report(drawn_term(seed).requests, score_cap: 100_000)
  if not text.contains("WHY") { return }

  expect text.contains(
    "average.\nCapped: the new queue forgives whatever would take a score over 100000.\n\nHOW"
  )
  shown = tables_under_why(text)
  expect text.count("Shared  Capped  New score\n") == shown.size
  for rows in shown { expect rows.all(row => row["Capped"] is "0.0" | "0.000") }
}

test "if awards differ only by a move, WHY has no table, and so no note about the cap" {
  requests = [
    request("a", 1, "19:00-20:00", [ara]),
    between("19:00-21:00", request("b", 1, "19:00-20:00", [bomi])),
  ]
  expect report(requests, score_cap: 10) == report(requests)
}
