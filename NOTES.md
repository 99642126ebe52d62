# Notes

## Rules that must always hold
1. The shares charged for a rehearsal add up exactly to its minutes.
2. No award, moved or not, takes a trainee over her daily limit or keeps her past her curfew.
3. When the academy cancels a session, its members' scores become what they would have been without
   it, and nobody else's score moves.
4. The lowest score is served first, and a tie goes to the request that's listed first. In the new
   queue, a score ties with the lowest waiting one if it's less than a thousandth of a minute above
   it. So of two scores that are equal as that queue keeps them, the first listed goes first, and
   nobody goes ahead of a score that's lower by a thousandth of a minute or more.
5. No studio is given out twice at once, and nobody is due in two studios at once.
6. The award that's shown as the first to differ is the first, and nothing is blamed on it that
   would have happened anyway.
7. Every request that reaches a queue is decided, and none is turned away for a reason that isn't so.
8. A day's moves never change who gets the hours that she asked for that day.
9. A moved session lies inside its window.
10. A copy never gets a studio in the new queue. After a day's moves, no other request that's still
    turned away, and isn't cancelled that day, could fit anywhere in its window.
11. No score in the new queue is ever over the term's cap. Without a cap, nothing is forgiven.

## Other rules that a user would notice
### Turns and scores
- In SPEC.md, "practiced least recently" means "has the lowest fading score", and not "has gone the
  longest without a session".
- A day's requests are all decided that morning, one at a time. An award, moved or not, is charged at
  once, so it counts against its members' other requests that day.
- Minutes that don't divide evenly go one each to the first members listed.
- A rehearsal counts in full toward each member's daily limit. A session may end right at a curfew.
- The new queue rounds down what a minute counts for after each night, so practice counts for nothing
  after about six months. The old queue rounds differently.
- A score that reaches the cap, even exactly, fades just as one solo session of that many minutes
  would. So trainees who reach it on one day stay tied until one is charged again.
- Turns to move come after the day's cancellations and second turns. It doesn't matter why a request
  was turned away, and its new start can be any minute.

### Cancellations
- A request that's cancelled before its day isn't in the reports.
- A session that's cancelled on its own day is awarded first. Its studio and its members' time are
  then freed for the second turns.

### Reports
- A request shows its last answer, with its score on that turn, and a second turn isn't marked. A turn
  to move that finds no hours leaves the earlier answer and score.
- The Hours columns and the order of rows go by the hours asked for.
- `compare`'s second line counts the moved sessions, if there are any, even those cancelled later.
- All the differing awards of the first such day are shown, and are followed as one cause. The opening
  sentence gives the first one's new hours if it moved. If both queues award it, the sentence gives
  the old queue's hours, and then those that the new one moves it to.
- WHY first lists the awards that differ only by a move, where both queues refused the hours asked
  for. For each other one it names one pair of requests, from the turns for the hours asked, even if
  several pairs had a part in it. Both of the pair may have got a studio in both queues.
- WHY only names rounding as a possible cause if the pair's scores are within a thousandth of a minute
  of each other in both queues. The new queue's choice can show the higher score, by up to that much.
- WHY's `Capped` column is there even if nobody reaches the term's cap. It's New score less Solo and
  Shared, which are without the cap. The notes under the tables then end with a line that gives the cap.
- In the spread, a request that its replay and the new queue place at different hours has the effect
  `other hours`. A cancelled request counts like any other, and its row ends with `cancelled` and the
  date, whether it won or lost, and then any `, reaches`.

### Term files
- Names and ids are matched without regard to case, and can't repeat. An unknown field is an error,
  and so is a date in the year 0. A window's end or a `score_cap` that's `null` counts as left out.
- A bad time in a window, an `earliest` after `from` or a `latest` before `to` is an error that names
  the request and the field, even with `--exact`. A time that isn't a string is reported by the
  request's position, and not its id.
- A `score_cap` or a `daily_limit` that isn't a whole number in its range is an error that names the
  field. That includes `100.0` and `1e2`.
