// The compare command's report.
import ./causes
import ./comparison { Comparison, Pair }
import ./tables

// Scores that are closer than this many minutes only differ in how they were rounded.
const rounding = 0.001

pub fn render(compared: Comparison) -> Text {
  var sections: List<Text> = [summary(compared)]
  if compared.first_difference() is some(at) {
    differing = compared.pairs(at).filter(pair => pair.differs())
    sections.push(first_difference(differing))
    sections.push(why(compared, at, differing))
  }

  sections.join("\n")
}

fn summary(compared: Comparison) -> Text {
  var requests = 0, differing = 0
  for at, agenda in compared.agendas {
    requests += agenda.requests.size
    differing += compared.pairs(at).count(pair => pair.differs())
  }

  verdict = if differing == 0 { "make the same awards" } else { "disagree on {differing}" }
  "Replayed {requests.with_noun("request", "requests")}. The old and new queues {verdict}.\n"
}

fn first_difference(differing: [Pair]) -> Text {
  first = differing[0]
  request = first.request
  (giver, refuser) = if first.after.is_award() { ("new", "old") } else { ("old", "new") }
  """
    FIRST DIFFERING AWARD
    On {tables.date(request.date)} the {giver} queue gives {tables.hours(request)} to {tables.names(request.members)}, and the {refuser} one doesn't.

    {tables.side_by_side(differing)}
    """
}

fn why(compared: Comparison, at: Int, differing: [Pair]) -> Text {
  var rows: List<List<Text>> = [
    ["Trainee", "Solo", "Booked", "Refunds", "Old score", "Solo", "Shared", "New score"],
  ]
  for trainee in Set.of(differing.flat_map(pair => pair.request.members)) {
    parts = causes.of(compared, at, trainee)
    old_parts = [parts.solo, parts.booked, parts.refunds, parts.old_score]
    new_parts = [parts.solo, parts.shared, parts.new_score]
    rows.push([trainee.name] + (old_parts[..] + new_parts).map(part => tables.score(part)))
  }

  var text = """
    WHY
    The lowest score goes first. These were the scores that morning, in faded minutes.

    {tables.numbers(rows)}
    Booked: the old queue charges a whole rehearsal to whoever booked it, and ranks it by her score.
    Refunds: it refunds a cancelled session in full, even the part that had already faded.
    Shared: the new queue splits a rehearsal among its members, and ranks it by their average.

    """
  if compared.pairs(at).all(pair => (pair.before.score - pair.after.score).abs() < rounding) {
    text += "Here both queues had the same scores, and rounding broke a tie differently.\n"
  }

  text
}
