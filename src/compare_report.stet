// The compare command's report.
import unicode
import ./causes
import ./comparison { Comparison, Pair }
import ./spread { Spread }
import ./swap { Swap }
import ./tables
import ./totals

// Scores that are closer than this many minutes may only differ in how they were rounded.
const rounding = 0.001

pub fn render(compared: Comparison) -> Text {
  var sections: List<Text> = [summary(compared)]
  if compared.first_difference() is some(at) {
    differing = compared.differences(at)
    sections.push(first_difference(differing))
    sections.push(why(compared, at, differing))
    sections.push(effects(Spread.new(compared, at), compared.term.trainees.size))
  }

  if not compared.term.trainees.is_empty() { sections.push(totals.render(compared)) }
  sections.join("\n")
}

fn summary(compared: Comparison) -> Text {
  var requests = 0, differing = 0, moved = 0
  for at, agenda in compared.agendas {
    requests += agenda.requests.size
    pairs = compared.pairs(at)
    differing += pairs.count(pair => pair.differs())
    moved += pairs.count(pair => pair.after.is_move())
  }

  verdict = if differing == 0 { "make the same awards" } else { "disagree on {differing}" }
  var text =
    "Replayed {requests.with_noun("request", "requests")}. The old and new queues {verdict}.\n"
  if moved > 0 {
    text += "The new queue moved {moved.with_noun("session", "sessions")} to other hours.\n"
  }

  text
}

fn first_difference(differing: [Pair]) -> Text {
  first = differing[0]
  (giver, hours, contrast) = match (first.before.hours(), first.after.hours()) {
    (some(asked), some(moved)) =>
      ("old", asked, "the new one moves that session to {tables.hours(moved)}")
    (some(asked), none) => ("old", asked, "the new one doesn't")
    (none, some(given)) => ("new", given, "the old one doesn't")
    (none, none) => panic("two refusals don't differ")
  }

  """
    FIRST DIFFERING AWARD
    On {tables.date(first.request.date)} the {giver} queue gives {tables.hours(hours)} to {tables.names(first.request.members)}, and {contrast}.

    {tables.side_by_side(differing)}
    """
}

fn why(compared: Comparison, at: Int, differing: [Pair]) -> Text {
  only_moved = differing.filter(pair => pair.differs_only_by_a_move()).map(pair => pair.request.id)
  others = differing.filter(pair => not pair.differs_only_by_a_move())
  var parts = List<Text>()
  if not only_moved.is_empty() {
    reason = "both queues refused the hours asked for, and only the new one tries other hours"
    parts.push("For {only_moved.join(", ")}: {reason}.\n")
  }

  if not others.is_empty() { parts.push(swaps_behind(compared, at, others)) }
  "WHY\n{parts.join("\n")}"
}

// Explains awards for which just one queue gave the hours asked for.
fn swaps_behind(compared: Comparison, at: Int, differing: [Pair]) -> Text {
  var swaps = List<(Swap, List<Text>)>()
  for pair in differing {
    found = swap.behind(compared.old_days[at], compared.new_days[at], pair.request)
    if swaps.find_where(((known, _)) => known == found) is some(index) {
      swaps[index].1.push(pair.request.id)
    } else {
      swaps.push((found, [pair.request.id]))
    }
  }

  var text = """
    The lowest score goes first, and a tie goes to the request that's listed first.
    These were the scores as each queue chose, in faded minutes, with that day's awards so far.

    {swaps.map(((swapped, ids)) => explanation(compared, at, swapped, ids)).join("\n")}
    Booked: the old queue charges a whole rehearsal to whoever booked it, and ranks it by her score.
    Refunds: it refunds a cancelled session in full, even the part that had already faded.
    Shared: the new queue splits a rehearsal among its members, and ranks it by their average.

    """
  if compared.term.score_cap is some(cap) {
    text += "Capped: the new queue forgives whatever would take a score over {cap}.\n"
  }

  text
}

// Explains the swap that's behind the differing awards with these ids.
fn explanation(compared: Comparison, at: Int, swapped: Swap, ids: [Text]) -> Text {
  (a, b) = (swapped.old_choice.decision.request, swapped.new_choice.decision.request)
  (old_a, new_a) = causes.ranks(compared, at, swapped, a)
  (old_b, new_b) = causes.ranks(compared, at, swapped, b)

  // If neither queue saw a gap that shows in tenths of a minute, the scores get more places.
  gap = max((old_a - old_b).abs(), (new_a - new_b).abs())
  places = if gap < 0.1 { 3 } else { 1 }

  has_cap = compared.term.score_cap is not none
  var headings: List<Text> = [
    "Request", "Trainee", "Solo", "Booked", "Refunds", "Old score", "Solo", "Shared",
  ]
  if has_cap { headings.push("Capped") }
  headings.push("New score")

  var rows: List<List<Text>> = [headings]
  for request in [a, b] {
    for member in request.members {
      parts = causes.of(compared, at, swapped, member)
      old_parts = [parts.old_solo, parts.booked, parts.refunds, parts.old_score]
      var new_parts: List<F64> = [parts.new_solo, parts.shared]
      if has_cap { new_parts.push(parts.capped) }
      new_parts.push(parts.new_score)

      cells = (old_parts[..] + new_parts).map(part => tables.score(part, places))
      rows.push([request.id, member.name] + cells)
    }
  }

  var text = """
    For {ids.join(", ")}:
    The old queue put {a.id} ({tables.score(old_a, places)}) before {b.id} ({tables.score(old_b, places)}).
    The new one put {b.id} ({tables.score(new_b, places)}) before {a.id} ({tables.score(new_a, places)}).
    {tables.numbers(rows, labels: 2)}
    """
  if gap < rounding {
    text += "In each queue, these two requests' scores agree to a thousandth of a minute.\n"
    text += "Either rounding broke a tie, or practice that has all but faded did.\n"
  }

  text
}

fn effects(spread: Spread, trainees: Int) -> Text {
  var text = """
    HOW IT SPREADS
    The new queue was run again, with that day awarded the old way.

    """
  if spread.changes.is_empty() {
    text += "No later award turns on that day.\n"
  } else {
    text += "These later awards turn on that day. Otherwise is the score in that replay.\n\n{changes_table(spread)}\n"
  }

  text += "It reaches {spread.reached.size} of {trainees.with_noun("trainee", "trainees")}.\n"
  later = spread.knock_on + spread.independent
  if later > 0 {
    text += "Of {later.with_noun("later disagreement", "later disagreements")} between the queues, "
    text += "it causes {spread.knock_on}, and {spread.independent} would have come anyway.\n"
  }

  text
}

fn changes_table(spread: Spread) -> Text {
  var rows: List<List<Text>> = [
    ["Day", "Request", "Hours", "Members", "Effect", "Score", "Otherwise"],
  ]
  for change in spread.changes {
    pair = change.pair
    var row: List<Text> = [
      tables.date(pair.request.date),
      pair.request.id,
      tables.hours(pair.request.hours()),
      tables.names(pair.request.members),
      effect(pair),
      tables.score(pair.after.score),
      tables.score(pair.before.score),
    ]
    if tables.notes(pair.request, change.newly_reached) is some(cell) { row.push(cell) }
    rows.push(row)
  }

  unicode.format_table(rows, [:left, :left, :left, :left, :left, :right, :right])
}

fn effect(changed: Pair) -> Text {
  if changed.after.outcome is :refused(reason) { return "lost: {tables.refusal(reason)}" }
  if changed.before.is_award() { "other hours" } else { "won" }
}
