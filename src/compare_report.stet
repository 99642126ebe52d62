// The compare command's report.
import unicode
import ./comparison { Comparison, Pair }
import ./spread { Change, Spread }
import ./tables
import ./totals
import ./why

pub fn render(compared: Comparison) -> Text {
  var sections: List<Text> = [summary(compared)]
  if compared.first_difference() is some(at) {
    differing = compared.differences(at)
    sections.push(first_difference(differing))
    sections.push(why.render(compared, at, differing))
    sections.push(effects(Spread.new(compared, at), compared.term.trainees.size))
  }

  if not compared.term.trainees.is_empty() { sections.push(totals.render(compared)) }
  sections.join("\n")
}

fn summary(compared: Comparison) -> Text {
  var requests = 0, differing = 0, moved = 0
  for at, agenda in compared.agendas {
    requests += agenda.requests.size
    pairs = compared.pairs(at)
    differing += pairs.count(pair => pair.differs())
    moved += pairs.count(pair => pair.in_new.is_move())
  }

  verdict = if differing == 0 { "make the same awards" } else { "disagree on {differing}" }
  var text =
    "Replayed {requests.with_noun("request", "requests")}. The old and new queues {verdict}.\n"
  if moved > 0 {
    text += "The new queue moved {moved.with_noun("session", "sessions")} to other hours.\n"
  }

  text
}

fn first_difference(differing: [Pair]) -> Text {
  first = differing[0]
  (giver, hours, contrast) = match (first.baseline.hours(), first.in_new.hours()) {
    (some(asked), some(moved)) =>
      ("old", asked, "the new one moves that session to {tables.hours(moved)}")
    (some(asked), none) => ("old", asked, "the new one doesn't")
    (none, some(given)) => ("new", given, "the old one doesn't")
    (none, none) => panic("two refusals don't differ")
  }

  """
    FIRST DIFFERING AWARD
    On {tables.date(first.request.date)} the {giver} queue gives {tables.hours(hours)} to {tables.names(first.request.members)}, and {contrast}.

    {tables.side_by_side(differing)}
    """
}

fn effects(spread: Spread, trainees: Int) -> Text {
  var text = """
    HOW IT SPREADS
    The new queue was run again, with that day awarded the old way.

    """
  if spread.changes.is_empty() {
    text += "No later award turns on that day.\n"
  } else {
    text += "These later awards turn on that day. Otherwise is the score in that replay.\n\n{changes_table(spread)}\n"
  }

  text += "It reaches {spread.reached.size} of {trainees.with_noun("trainee", "trainees")}.\n"
  later = spread.knock_on + spread.independent
  if later > 0 {
    text += "Of {later.with_noun("later disagreement", "later disagreements")} between the queues, "
    text += "it causes {spread.knock_on}, and {spread.independent} would have come anyway.\n"
  }

  text
}

fn changes_table(spread: Spread) -> Text {
  var rows: List<List<Text>> = [
    ["Day", "Request", "Hours", "Members", "Effect", "Score", "Otherwise"],
  ]
  for change in spread.changes {
    var row: List<Text> = [
      tables.date(change.request.date),
      change.request.id,
      tables.hours(change.request.hours()),
      tables.names(change.request.members),
      effect(change),
      tables.score(change.in_new.score),
      tables.score(change.otherwise.score),
    ]
    if tables.notes(change.request, change.newly_reached) is some(cell) { row.push(cell) }
    rows.push(row)
  }

  unicode.format_table(rows, [:left, :left, :left, :left, :left, :right, :right])
}

fn effect(change: Change) -> Text {
  if change.in_new.outcome is :refused(reason) { return "lost: {tables.refusal(reason)}" }
  if change.otherwise.is_award() { "other hours" } else { "won" }
}
