// The older Python module, legacy/practice_queue.py. legacy.py answers the port.
import time { Date }
import ./clock { Hours }
import ./plan { Refusal }
import ./term { Request }

// The room calendar by itself, which the new queue goes on using.
pub foreign type Calendar

// The whole old queue, which has a calendar of its own.
pub foreign type PracticeQueue

// The old queue only ever gives the hours asked for, so its verdict doesn't name any.
pub type Verdict = given(studio: Text) | refused(Refusal)

pub data Answer { id: Text, score: F64, verdict: Verdict }

pub port Legacy {
  Calendar.open(studios: [Text]) -> Calendar

  // Returns the studio that it booked, or none if they're all taken.
  Calendar.book(edit self, id: Str, date: Date, hours: Hours) -> Text?
  Calendar.release(edit self, id: Str, date: Date)

  PracticeQueue.start(studios: [Text]) -> PracticeQueue
  PracticeQueue.advance_to(edit self, date: Date)

  // The answers are in the order in which the requests were served.
  PracticeQueue.award(edit self, requests: [Request]) -> List<Answer>
  PracticeQueue.cancel(edit self, id: Str)
  PracticeQueue.score(self, name: Str) readonly -> F64
}
