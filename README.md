# Fair Turns in the Studio

Trainees at a pop academy compete for a few studios, and those who have practiced least of late go
first. This command replays a term through the academy's old Python queue and through a new one. It
shows the first award on which they differ, why it differs, and how its effects spread.

Both queues book studios in the Python module's room calendar, and both fade a score by a tenth each
night. The new one replaces the scoring and the awards:

| | Old queue (legacy/practice_queue.py) | New queue |
|-|-|-|
| A rehearsal is charged to | whoever booked it | all its members, in even shares |
| A group is ranked by | the score of whoever booked | its members' average |
| A cancellation | refunds the full minutes, even those that had faded | leaves no trace in any score |
| A tie with the lowest score is | the very same score | less than a thousandth of a minute above it |
| A score | has no limit | stops at the term's cap, if it has one |
| A request that's turned away | gets nothing | moves to the nearest hours in its window that fit |

## Running it
Building needs Python 3.11 or later and a C compiler. Keep tmp/main.foreign beside the program.

    stet build
    tmp/main compare terms/first-week.json
    tmp/main calendar terms/first-week.json --date 2027-03-09

`compare` prints [this report](terms/first-week.txt). It traces each of the first day's differing
awards to two requests that the queues took in opposite orders, and takes their scores apart, unless
the award differs only by a move. To tell the first difference's effects from later, unrelated ones,
it runs the new queue once more with that one day awarded the old way.

`calendar` shows what each queue did with every request, or just with one day's:

    Tue 2027-03-09
    Request  Hours        Members  Score  Old queue  Score  New queue
    tue-1    19:00-20:30  Sora      48.0  Moon        54.0  no: full
    tue-2    19:00-20:30  Hana     108.0  no: full    36.0  Moon
    tue-3    20:30-22:00  Yuna       0.0  Moon         0.0  Moon

A moved request's answer is shown as `Moon at 20:00-21:00`. Both commands take `--exact`, which makes
no moves, so that the scoring alone can be compared.

For a whole made-up term, of 12 trainees, 2 studios and 84 days, with windows that reach 120 minutes
either side of each request (leave that number out for none):

    python3 terms/make_term.py 12 2 84 120 > tmp/term.json
    tmp/main compare tmp/term.json
    tmp/main compare tmp/term.json --exact

The exit code is 0 whether or not the queues differ, 1 if an answer from the Python would break a
rule, 2 for a bad command line or term file, and 3 if the output couldn't be written. If the Python
itself crashes, it's 101. A closed pipe, as with `| head`, ends it quietly with 141.

## A term file
    {
      "studios": ["Moon", "Star"],
      "score_cap": 400,
      "trainees": [
        {"name": "Hana", "daily_limit": 180, "curfew": "01:00"},
        {"name": "Yuna", "daily_limit": 120, "curfew": "22:00"}
      ],
      "requests": [
        {"id": "a", "date": "2027-03-08", "from": "19:00", "to": "20:30",
         "earliest": "17:00", "latest": "22:00",
         "members": ["Hana", "Yuna"], "cancelled": "2027-03-10"}
      ]
    }

A request is for any one studio, and its first member is the one who booked. `daily_limit` is in
minutes. `cancelled` is optional, and is the date on which the academy cancelled the session. A day
runs from 06:00 to 06:00, so 01:00 is the night after `date`, and a curfew of 06:00 means none.
`cancelled` goes by the same day as `date`, so a cancellation at 00:30 takes the date of the evening
before. It can be at most 180 days before `date`, which catches a mistyped year, or any time after.

`earliest` and `latest` are the request's window: the earliest start and the latest end that it
accepts. Each is optional, and they default to `from` and `to`. Only the new queue uses them.
NOTES.md has the rules for moves.

A request is a *copy* if one that's listed before it, and isn't cancelled on or before its day, has
the same date, hours, window and members, whatever the members' order. A copy gets no turn to move.
Only such exact copies are recognized: one that differs by a minute or a member can be awarded too.

`score_cap` is optional, and is a whole number of minutes from 1 to 100000. The new queue forgives
whatever would take a trainee's score over it. With a cap of 100, a 120-minute session leaves her at
100, and at 90 the next morning. The tables under WHY then have a `Capped` column, which shows how
much lower her score is for it. To try another cap on a past term, change the number and run it again.

## What's proved, and what's only tested
Proved, for any term whose replay finishes, and whatever the Python answers. The proofs start from
the term as it was read, and stop before the report is printed.
- **Shares.** The new queue's shares of a rehearsal add up exactly to its minutes, and are within a
  minute of each other.
- **Limits.** Neither queue takes a trainee over her daily limit or past her curfew, or has a studio
  or a trainee in two sessions at once. That goes for moved sessions too.
- **Answers.** If the hours that a request asked for fit on its turn, it gets them in the first listed
  studio that's free. Otherwise it's turned away for a reason that's true.
- **Turns.** In both queues, each request gets one turn on its own day, unless it was cancelled
  earlier. If an award is cancelled that same day, each request that was turned away gets a second
  turn. In the new queue, each that's still turned away and has a window then gets one turn to move,
  unless it's a copy. A request that's cancelled that day gets neither of those extra turns.
- **Moves.** A moved session keeps its length and members, and lies inside its window. It takes the
  nearest start that fits, or the earlier of two, in the first listed studio that's free. A move never
  takes hours from anyone who was awarded them that day. After a day's moves, no request that's still
  turned away, and isn't cancelled that day or a copy, fits anywhere in its window.
- **Copies.** The new queue never gives a copy a studio, at the hours asked for or any others.
- **Lowest score first.** On every turn, including those to move, the new queue ranks the waiting
  requests by their members' average score. It takes the first listed of those that are less than a
  thousandth of a minute above the lowest. So of two equal scores the first listed goes first, and
  nobody goes ahead of a score that's lower by a thousandth of a minute or more.
- **Scores.** In the new queue, a trainee's score is her share of each session that stands, moved or
  not, less what a cap forgives. It loses a tenth of what's left each night. The fade and a group's
  average are rounded down to a billionth of a minute, and the turns go by those rounded scores.
- **The cap.** No trainee's score in the new queue is ever over the term's cap, and nor is a group's
  average. A share that takes her to the cap or over it leaves her at the cap, and she fades from
  there. Any other share counts in full. That goes for moves, the spread's replay and `--exact` too.
- **Cancellations.** After a cancellation, every score in the new queue is what the other sessions
  come to, with any cap applied afresh. That's so from the morning of the cancellation, or from the
  second turns if it's on the session's own day. Other awards aren't undone, so a studio that someone
  lost because of the session's cost stays lost.
- **The first difference.** Two awards differ unless both are refusals or both give the same hours.
  The queues disagree on the day that's found, and on no earlier one. If none is found, they never
  do. All of that day's differing awards are found, and the one that asked for the earliest start
  comes first.
- **The spread.** Its replay keeps the old queue's sessions through that day, and follows the new
  queue's rules from then on. The spread has just the later awards that differ between that replay and
  the new queue. It reaches the members of those, and of the first day's differing awards. A later
  disagreement between the queues is blamed on the first only if that replay sides with the old queue.
  Otherwise it counts as coming anyway.
- **Ids.** A term in which two requests have the same id is refused.
- **Early cancellations.** So is one with a `cancelled` that's more than 180 days before its `date`.

Checked on every run: nothing is proved about the Python. If the old queue or the room calendar gives
an answer that breaks the rules under Limits, Answers or Moves, or the old queue doesn't answer each
request once, the replay stops. The old queue's scores, and the order in which it serves requests,
aren't checked.

Only tested:
- The Python, and that a replay with the real Python finishes.
- The rest of reading a term, such as its limits, curfews, times, windows and cap, that any other
  `cancelled` is accepted, and that a name always means the same trainee.
- That `--exact` makes no moves and changes nothing else.
- That the studios on offer each day are the term's.
- All that's under WHY, including its capped scores, and the scores as they're shown in minutes.
- That a cap doesn't change the old queue, and that a term without one is reported as it always was.
- Whether each change in the spread is a win, a loss or other hours, their order, and who each newly
  reaches.
- Each trainee's total minutes, the count of moves, the exit codes, and all that's printed.
- That rounding the fade costs a score under a hundred-millionth of the minutes behind it.
- That two trainees who have practiced equally still tie after that rounding, if nobody who's waiting
  has a lower score. One that's almost exactly a thousandth of a minute lower can split them.

The new queue's turns, moves, scores and sessions, and the spread, are also compared with a plain
model on generated terms. Terms of six days are tried with windows, a cap, both and neither, and with
requests entered twice. Terms of twelve weeks or more are never tried with both, and their spread is
only tried with neither.

A script checks limits, curfews, double bookings, windows, unused room, copies, the cap and the
reasons for refusals in the printed calendar of a term with 200 trainees and 24,000 requests. That takes
about four seconds to compare, or six with three hours of window either side, with or without a cap.
