// The WHY section of the compare command's report, which explains the first day's differing awards.
import ./causes { Causes, RequestCauses }
import ./comparison { Comparison, Pair }
import ./new_queue
import ./scores
import ./swap { Swap }
import ./tables
import ./term { ScoreCap }

// The new queue's margin for a tie, in minutes. The old queue has no margin, so a gap within it can
// be all that makes the queues differ. WHY has to say so for every such gap, so it shares it.
const tie_margin = scores.in_minutes(new_queue.tie_margin)

const tie_note = """
  In each queue, these two requests' scores agree to a thousandth of a minute.
  Either rounding broke a tie, or practice that has all but faded did.

  """

// `differing` are the awards that differ on the day at position `at`.
pub fn render(compared: Comparison, at: Int, differing: [Pair]) -> Text {
  only_moved = differing.filter(pair => pair.differs_only_by_a_move()).map(pair => pair.request.id)
  others = differing.filter(pair => not pair.differs_only_by_a_move())
  var parts = List<Text>()
  if not only_moved.is_empty() {
    reason = "both queues refused the hours asked for, and only the new one tries other hours"
    parts.push("For {only_moved.join(", ")}: {reason}.\n")
  }

  if not others.is_empty() { parts.push(explain_by_scores(compared, at, others)) }
  "WHY\n{parts.join("\n")}"
}

// Explains awards for which just one queue gave the hours asked for.
fn explain_by_scores(compared: Comparison, at: Int, differing: [Pair]) -> Text {
  explanations = swaps_behind(compared, at, differing)
    .map(((swapped, ids)) => "For {ids.join(", ")}:\n{explain_swap(compared, at, swapped)}")

  """
    The lowest score goes first, and a tie goes to the request that's listed first.
    These were the scores as each queue chose, in faded minutes, with that day's awards so far.

    {explanations.join("\n")}
    {legend(compared.term.score_cap)}
    """
}

// Each swap once, with the ids of the differing awards that it's behind.
fn swaps_behind(compared: Comparison, at: Int, differing: [Pair]) -> List<(Swap, List<Text>)> {
  var swaps = List<(Swap, List<Text>)>()
  for pair in differing {
    found = swap.behind(compared.old_days[at], compared.new_days[at], pair.request)
    if swaps.find_where(((known, _)) => known == found) is some(index) {
      swaps[index].1.push(pair.request.id)
    } else {
      swaps.push((found, [pair.request.id]))
    }
  }

  swaps
}

fn explain_swap(compared: Comparison, at: Int, swapped: Swap) -> Text {
  old_choice = causes.of_request(compared, at, swapped, swapped.old_choice.decision.request)
  new_choice = causes.of_request(compared, at, swapped, swapped.new_choice.decision.request)
  gap = wider_gap(old_choice, new_choice)
  places = places_to_show(gap)

  text = who_went_first(old_choice, new_choice, places)
    + causes_table([old_choice, new_choice], columns_for(compared.term.score_cap), places)
  if gap < tie_margin { text + tie_note } else { text }
}

// The gap between two requests' scores, in the queue where it's wider.
fn wider_gap(a: RequestCauses, b: RequestCauses) -> F64 {
  max((a.old_score - b.old_score).abs(), (a.new_score - b.new_score).abs())
}

// If neither queue saw a gap that shows in tenths of a minute, the scores get more places.
fn places_to_show(gap: F64) -> Int {
  if gap < 0.1 { 3 } else { 1 }
}

fn who_went_first(old_choice: RequestCauses, new_choice: RequestCauses, places: Int) -> Text {
  in_old =
    [old_choice, new_choice].map(each => "{each.id} ({tables.score(each.old_score, places)})")
  in_new =
    [new_choice, old_choice].map(each => "{each.id} ({tables.score(each.new_score, places)})")
  """
    The old queue put {in_old.join(" before ")}.
    The new one put {in_new.join(" before ")}.

    """
}

table Column | heading: Str {
  old_solo   | "Solo"
  booked     | "Booked"
  refunds    | "Refunds"
  old_score  | "Old score"
  new_solo   | "Solo"
  shared     | "Shared"
  capped     | "Capped"
  new_score  | "New score"
}

fn Column.minutes(self, member: Causes) -> F64 {
  match self {
    :old_solo => member.old_solo
    :booked => member.booked
    :refunds => member.refunds
    :old_score => member.old_score
    :new_solo => member.new_solo
    :shared => member.shared
    :capped => member.capped
    :new_score => member.new_score
  }
}

fn columns_for(cap: ScoreCap?) -> List<Column> {
  Column.all.filter(column => column is not :capped or cap is not none)
}

// Has a row for each member of each request.
fn causes_table(requests: [RequestCauses], columns: [Column], places: Int) -> Text {
  var rows: List<List<Text>> = [["Request", "Trainee"] + columns.map(column => "{column.heading}")]
  for request in requests {
    for member in request.members {
      cells = columns.map(column => tables.score(column.minutes(member), places))
      rows.push([request.id, member.name] + cells)
    }
  }

  tables.numbers(rows, labels: 2)
}

fn legend(cap: ScoreCap?) -> Text {
  text = """
    Booked: the old queue charges a whole rehearsal to whoever booked it, and ranks it by her score.
    Refunds: it refunds a cancelled session in full, even the part that had already faded.
    Shared: the new queue splits a rehearsal among its members, and ranks it by their average.

    """
  most = cap else return text
  "{text}Capped: the new queue forgives whatever would take a score over {most}.\n"
}
