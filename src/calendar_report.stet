// The calendar command's report: every request, and what each queue did with it.
import time { Date }
import ./comparison { Comparison }
import ./tables

pub fn render(compared: Comparison, only: Date?) -> Text {
  var sections = List<Text>()
  for at, agenda in compared.agendas {
    if agenda.requests.is_empty() or (only is some(date) and date != agenda.date) { continue }
    sections.push("{tables.date(agenda.date)}\n{tables.side_by_side(compared.pairs(at))}")
  }

  if sections.is_empty() { "There are no requests to show.\n" } else { sections.join("\n") }
}
