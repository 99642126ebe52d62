# Notes

## Open questions about the spec
- **"Keeps the room calendar"** is read as "goes on using the Python module's calendar". Both queues
  book studios in it, and only scoring and awards are replaced.
- **"What they would have been without it"** is read as being about scores alone. Awards that were
  made before the cancellation stand, even if the cancelled session's cost had decided them. That's so
  even on its own day: if Ara's 17:00 is cancelled, she doesn't get back the 19:00 that it cost her.
  The alternative is to decide such a day again without the session.
- **The spec doesn't say how the old queue scores.** Here it ranks a group by the trainee who booked,
  charges her all of the minutes, and refunds a cancellation at full price, however far it has faded.
  It obeys limits and curfews, and fades at the new queue's rate, though it rounds differently.
- **"Practiced least recently"** is read as "has the lowest fading score", and not as "has gone the
  longest without a session".
- **Should a group go by its members' average?** It does, so a trainee with a score of 108 who lists
  two idle friends goes ahead of one with 54. The alternative is its highest member's score.
- **Does an award that's cancelled on its own day count as the first difference?** It does, though it
  changes nobody's hours. The report then has no spread to show, and doesn't follow the first
  difference that lasts. The alternative is to compare just the sessions that outlast their day.
- **Which score should the reports show after a second turn?** They show the second turn's, unmarked.
  So someone who lost at 60 can be shown losing at 0 to a rival at 9. The alternative is to show both.

## Rules that must always hold
1. The shares charged for a rehearsal add up exactly to its minutes.
2. No award takes a trainee over her daily limit, or keeps her past her curfew.
3. When the academy cancels a session, its members' scores become what they would have been without
   it, and nobody else's score moves.
4. Those who have practiced least of late are served first.
5. No studio is given out twice at once, and nobody is due in two studios at once.
6. The award that's shown as the first to differ is the first, and nothing is blamed on it that
   would have happened anyway.
7. Every request that reaches a queue is decided, and none is turned away for a reason that isn't so.

## Other rules that a user would notice
- A day's requests are all decided that morning, one at a time. An award is charged at once, so it
  counts against its members' other requests that day. Ties go to the request that's listed first.
- A request gets its exact hours in the first listed studio that's free, or nothing.
- Minutes that don't divide evenly go one each to the first members listed.
- A rehearsal counts in full toward each member's daily limit. A session may end right at a curfew.
- A request that's cancelled before its day reaches neither queue, and isn't in the reports.
- A session that's cancelled on its own day is awarded first. Its studio and its members' time are
  then freed, and those who were turned away get a second turn. The reports show their last answer.
- A later cancellation changes scores from the morning of its date, before that day's awards.
- The new queue rounds down to a billionth of a minute: what a minute counts for after each night,
  and a group's average. So practice counts for nothing after about six months.
- Awards differ when one queue gives a request a studio and the other doesn't, even if the session
  is then cancelled. Getting another studio isn't a difference.
- All the differing awards of the first such day are shown, and are followed as one cause. The one
  that starts earliest is named as the first.
- WHY names one pair of requests for each differing award, even if several pairs had a part in it.
  Both of the pair may have got a studio in both queues. Rounding is only named as a possible cause
  if the pair's scores are within a thousandth of a minute of each other in both queues.
- Names and ids are matched without regard to case, and can't repeat. An unknown field is an error,
  and so is a date in the year 0.
