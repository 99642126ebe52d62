// Sorts a term's requests and cancellations into days.
import time { Date }
import ./term { Request }

pub data Agenda {
  date: Date,
  late_cancellations: List<Request> = [],  // sessions of earlier days that are cancelled today
  requests: List<Request> = [],            // in the term's order
}

// Returns the days on which something happens, in order. A request that's cancelled before its day
// never reaches a queue.
pub fn days_of(requests: [Request]) -> List<Agenda> {
  var by_date = Map<Date, Agenda>()
  for request in requests {
    if request.cancelled is some(date) {
      if date < request.date { continue }
      if date > request.date {
        by_date.get_or_insert(date, Agenda { date }).late_cancellations.push(request)
      }
    }

    by_date.get_or_insert(request.date, Agenda { date: request.date }).requests.push(request)
  }

  by_date.values().sorted_by(agenda => agenda.date)
}
