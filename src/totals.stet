// The end of the compare command's report: each trainee's minutes under both queues.
import ./comparison { Comparison }
import ./day_log { Day }
import ./tables
import ./term { Trainee }

pub fn render(compared: Comparison) -> Text {
  old_minutes = minutes_practiced(compared.old_days)
  new_minutes = minutes_practiced(compared.new_days)
  var rows: List<List<Text>> = [["Trainee", "Old queue", "New queue", "Change"]]
  for trainee in compared.term.trainees {
    in_old = old_minutes.get(trainee) else 0
    in_new = new_minutes.get(trainee) else 0
    sign = if in_new > in_old { "+" } else { "" }
    rows.push([trainee.name, "{in_old}", "{in_new}", "{sign}{in_new - in_old}"])
  }

  """
    WHO GETS THE HOURS
    Minutes in a studio over the whole term, without cancelled sessions.

    {tables.numbers(rows)}
    """
}

// The minutes that each trainee spent in sessions that were never cancelled.
fn minutes_practiced(days: [Day]) -> Map<Trainee, Int> {
  var minutes = Map<Trainee, Int>()
  for day in days {
    for session in day.plan.sessions {
      if session.request.cancelled is not none { continue }
      for member in session.request.members {
        minutes.get_or_insert(member, 0) += session.request.minutes()
      }
    }
  }

  minutes
}
