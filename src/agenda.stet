// Sorts a term's requests and cancellations into days.
import time { Date }
import ./term { Request }

pub data Agenda {
  date: Date,
  late_cancellations: List<Request> = [],  // sessions of earlier days that are cancelled today
  requests: List<Request> = [],            // in the term's order
}

// A request that's cancelled before its day never reaches a queue.
pub spec fn is_asked_on(request: Request, date: Date) -> Bool {
  request.date == date and not (request.cancelled is some(cancelled) and cancelled < date)
}

pub spec fn is_cancelled_late_on(request: Request, date: Date) -> Bool {
  request.cancelled == date and request.date < date
}

// A day has all of its own requests and cancellations, and no others.
pub spec fn Agenda.is_from(self, requests: [Request]) -> Bool {
  @requests == requests.filter(each => is_asked_on(each, @date))
    and @late_cancellations == requests.filter(each => is_cancelled_late_on(each, @date))
}

// The days are in order, and none on which something happens is left out.
pub spec fn are_days_of(agendas: [Agenda], requests: [Request]) -> Bool {
  (every agenda in agendas { agenda.is_from(requests) })
    and (every i in 0..agendas.size {
      every j in 0..i { agendas[j].date < agendas[i].date }
    })
    and every request in requests {
      (if is_asked_on(request, request.date) {
        any agenda in agendas { agenda.date == request.date }
      })
        and if request.cancelled is some(date) and request.date < date {
          any agenda in agendas { agenda.date == date }
        }
    }
}

pub proof fn Agenda.ids_still_differ(self, requests: [Request]) {
  require @is_from(requests) and term.ids_differ(requests)
  claim term.ids_differ(@requests)
}

// Returns the days on which something happens.
pub fn days_of(requests: [Request]) -> List<Agenda> {
  claim are_days_of(result, requests)

  var by_date = Map<Date, Agenda>()
  for at, request in requests {
    invariant every date, agenda in by_date {
      agenda.date == date and agenda.is_from(requests[..at])
    }

    invariant every each in requests[..at] {
      (if is_asked_on(each, each.date) { by_date.has(each.date) })
        and if each.cancelled is some(date) and each.date < date { by_date.has(date) }
    }

    if request.cancelled is some(date) {
      if date < request.date { continue }
      if date > request.date {
        by_date.get_or_insert(date, Agenda { date }).late_cancellations.push(request)
      }
    }

    by_date.get_or_insert(request.date, Agenda { date: request.date }).requests.push(request)
  }

  by_date.values().sorted_by(agenda => agenda.date)
}
