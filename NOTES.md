# Notes

## Rules that must always hold
1. The shares charged for a rehearsal add up exactly to its minutes.
2. No award takes a trainee over her daily limit, or keeps her past her curfew. Nor does a move.
3. When the academy cancels a session, its members' scores become what they would have been without
   it, and nobody else's score moves. That holds under a cap too.
4. Those who have practiced least of late are served first. What a cap has forgiven doesn't count.
   In the new queue, of two waiting requests with equal scores, the first listed goes first. "Equal"
   means equal as the new queue keeps them, after its rounding. Nobody goes ahead of a score that's
   lower by a thousandth of a minute or more.
5. No studio is given out twice at once, and nobody is due in two studios at once.
6. The award that's shown as the first to differ is the first, and nothing is blamed on it that
   would have happened anyway.
7. Every request that reaches a queue is decided, and none is turned away for a reason that isn't so.
8. A day's moves never change who gets the hours that she asked for that day.
9. A moved session lies inside its window.
10. After a day's moves, no request that's still turned away, and isn't cancelled that day, could
    fit anywhere in its window. Copies are the one exception.
11. No score in the new queue is ever over the term's cap.
12. A term without a cap has nothing forgiven, and its reports don't mention a cap.
13. A copy never gets a studio in the new queue.

## Other rules that a user would notice
### Turns and scores
- A day's requests are all decided that morning, one at a time. An award is charged at once, so it
  counts against its members' other requests that day. Ties go to the request that's listed first.
- On every turn in the new queue, a request is tied for lowest if its score is less than a thousandth
  of a minute above the lowest waiting score. The old queue only ties scores that are identical.
- "Practiced least recently" means "has the lowest fading score", and not "has gone the longest
  without a session".
- A group goes by its members' average, even if listing idle friends lowers it.
- On its turn, a request gets its exact hours in the first listed studio that's free, or nothing.
- Minutes that don't divide evenly go one each to the first members listed.
- A rehearsal counts in full toward each member's daily limit. A session may end right at a curfew.
- The new queue rounds down to a billionth of a minute: what a minute counts for after each night,
  and a group's average. So practice counts for nothing after about six months.
- The old queue obeys limits and curfews, and fades at the new queue's rate, but rounds differently.

### The cap
- Whenever a charge would take a trainee's score in the new queue over the cap, her score becomes the
  cap. That goes for moves, the spread's replay and `--exact`. The old queue has no cap.
- A score at the cap fades just as one solo session of that many minutes would. So does one that
  lands exactly on it, so trainees who reach the cap on one day stay tied until one is charged again.
- A rehearsal is shared first, and then each member's score is capped. A group goes by the average of
  the capped scores. What one member is forgiven isn't passed to another.
- Daily limits and total minutes count every minute, forgiven or not.
- After a cancellation, the cap is applied afresh to the sessions that still stand. So a score may
  not fall at all, and minutes that were only forgiven because of that session count again.

### Cancellations
- A request that's cancelled before its day reaches neither queue, and isn't in the reports.
- A session that's cancelled on its own day is awarded first. Its studio and its members' time are
  then freed, and those who were turned away get a second turn. The reports show their last answer,
  with the second turn's score, unmarked.
- A later cancellation changes scores from the morning of its date, before that day's awards.
- Awards that were made before a cancellation stand, even on its own day: if Ara's 17:00 is
  cancelled, she doesn't get back the 19:00 that it cost her.

### Moves
- Only the new queue moves sessions, after the day's cancellations and second turns. Each request
  that's still turned away, for any reason, and isn't cancelled that day or a copy, gets one turn to
  move. The lowest current score goes first, with the usual ties, and a move is charged at once.
- A move keeps its length and members. It takes the start nearest to `from`, to the minute, at which
  it fits, and the earlier of two equally near. It gets the first listed studio that's free then.
- A moved request shows its score on that turn. One that can't move keeps its answer and its score.
- A copy has its turns for the hours asked, and keeps its answer and score. The reports don't mark it.
  It stays a copy if the request that it repeats is cancelled on a later day. The old queue knows
  nothing of copies, so it can award a group's copy that another member booked.
- A moved session counts like any other for shares, later cancellations and total minutes.
- `--exact` makes no moves in any replay, but still refuses a bad window.

### Reports
- The Hours columns and the order of rows go by the hours asked for.
- Two awards differ unless both are refusals or both give the same hours, even if the session is
  then cancelled. Getting another studio isn't a difference. So an award that's cancelled on its own
  day can be the first difference.
- `compare`'s second line counts the moved sessions, if there are any, even those cancelled later.
- All the differing awards of the first such day are shown, and are followed as one cause. The one
  that asked for the earliest start is named as the first, with its new hours if it moved. If both
  queues award it, the sentence gives the old queue's hours, and then those that the new one moves it to.
- WHY first lists the awards that differ only by a move, where both queues refused the hours asked
  for. For each other one it names one pair of requests, from the turns for the hours asked, even if
  several pairs had a part in it. Both of the pair may have got a studio in both queues. Rounding is
  only named as a possible cause if the pair's scores are within a thousandth of a minute of each
  other in both queues. The new queue's choice can show the higher score, by up to that much, if it
  won a tie.
- Every score of the new queue is shown capped. If the term has a cap, even one that nobody reaches,
  each table under WHY has a `Capped` column, which is New score less Solo and Shared. Those two are
  without the cap. The notes under the tables then end with a line that gives the cap.
- The spread's replay makes moves on the days after the first difference. A request that it and the
  new queue place at different hours has the effect `other hours`. A later disagreement is blamed on
  the first only if that replay's award doesn't differ from the old queue's. So if all three differ,
  it counts as coming anyway.
- In the spread, a cancelled request's row ends with `cancelled` and the date, whether it won or lost,
  and then any `, reaches`. It counts like any other row.

### Term files
- Names and ids are matched without regard to case, and can't repeat. An unknown field is an error,
  and so is a date in the year 0.
- A bad time in a window, an `earliest` after `from` or a `latest` before `to` is an error that names
  the request and the field. As with `from`, a value that isn't a string is reported by the request's
  position, and not its id. A window's end that's `null` counts as left out.
- A `score_cap` that's `null` counts as left out. Anything else but a whole number from 1 to 100000
  is an error that names `score_cap`. As with `daily_limit`, that includes `100.0` and `1e2`.
