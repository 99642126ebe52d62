# Fair Turns in the Studio

Trainees at a pop academy compete for a few studios. Each has a *score*, which counts the minutes that
she has practiced and fades by a tenth each night, and the request with the lowest score goes first.
This command replays a term of requests through the academy's old Python queue and through a new
one, so that the academy can see who would gain or lose hours under the new one, and why.

Both queues book studios in the Python module's room calendar, and both keep to each trainee's daily
limit and curfew. They differ in these ways:

| | Old queue (legacy/practice_queue.py) | New queue |
|-|-|-|
| A rehearsal is charged to | whoever booked it | all its members, in even shares |
| A group is ranked by | the score of whoever booked | its members' average |
| A cancellation | refunds the full minutes, even those that had faded | leaves no trace in any score |
| A tie with the lowest score is | the very same score | less than a thousandth of a minute above it |
| A score | has no limit | stops at the term's *cap*, if it has one |
| A request that's turned away | gets nothing | *moves* to the nearest hours that fit, if it accepts others |

An *award* is any session that a queue gives, at the hours asked for or by a move.

## Comparing the queues
Building needs Stet, Python 3.11 or later and a C compiler. From the top of the project, these
commands build the program and compare the queues on a sample week. If you move tmp/main, keep
tmp/main.foreign beside it.

    stet build
    tmp/main compare terms/first-week.json

The report opens with the first day on which the queues disagree. This academy has one studio, Moon.

    Replayed 18 requests. The old and new queues disagree on 8.

    FIRST DIFFERING AWARD
    On Tue 2027-03-09 the old queue gives 19:00-20:30 to Sora, and the new one doesn't.

    Request  Hours        Members  Score  Old queue  Score  New queue
    tue-1    19:00-20:30  Sora      48.0  Moon        54.0  no: full
    tue-2    19:00-20:30  Hana     108.0  no: full    36.0  Moon

The next section, *WHY*, finds two requests that the queues took in opposite orders, and takes their
scores apart. On Monday, Hana booked a two-hour rehearsal for three. The old queue charged her for all
of it, and the new one for a third. The old queue also refunded Sora 60 minutes for a cancelled hour
that had already faded to 54.

    WHY
    The lowest score goes first, and a tie goes to the request that's listed first.
    These were the scores as each queue chose, in faded minutes, with that day's awards so far.

    For tue-1, tue-2:
    The old queue put tue-1 (48.0) before tue-2 (108.0).
    The new one put tue-2 (36.0) before tue-1 (54.0).
    Request  Trainee  Solo  Booked  Refunds  Old score  Solo  Shared  New score
    tue-1    Sora     54.0     0.0     -6.0       48.0  54.0     0.0       54.0
    tue-2    Hana      0.0   108.0      0.0      108.0   0.0    36.0       36.0

    Booked: the old queue charges a whole rehearsal to whoever booked it, and ranks it by her score.
    Refunds: it refunds a cancelled session in full, even the part that had already faded.
    Shared: the new queue splits a rehearsal among its members, and ranks it by their average.

Whoever wins a studio is charged for it, so one difference can lead to others. The later awards that
it changes are its *spread*. Here Sora wasn't charged for Tuesday, so on Wednesday she has 48.6 in
place of 129.6, and goes ahead of Yuna.

    HOW IT SPREADS
    The new queue was run again, with that day awarded the old way.
    These later awards turn on that day. Otherwise is the score in that replay.

    Day             Request  Hours        Members             Effect      Score  Otherwise
    Wed 2027-03-10  wed-1    19:00-20:00  Sora                won          48.6      129.6
    Wed 2027-03-10  wed-2    19:00-20:00  Yuna                lost: full   81.0       81.0  reaches Yuna
    Thu 2027-03-11  thu-1    18:00-19:30  Yuna                won          72.9      126.9
    Thu 2027-03-11  thu-2    18:00-19:30  Minseo              lost: full   83.2       83.2  reaches Minseo
    Fri 2027-03-12  fri-1    19:00-20:30  Minseo, Sora, Yuna  won         103.1      125.0
    Fri 2027-03-12  fri-2    19:00-20:30  Jiwoo, Hana         lost: full  113.0       80.2  reaches Jiwoo

    It reaches 5 of 5 trainees.
    Of 6 later disagreements between the queues, it causes 6, and 0 would have come anyway.

[The whole report](terms/first-week.txt) ends with each trainee's total minutes under both queues.

To try a longer term, make one up. This one has 12 trainees, 2 studios and 84 days, and each request
may move by up to 120 minutes either way. Leave that last number out for requests that can't move.
With `--exact`, the new queue makes no moves, so that the scoring alone is compared.

    python3 terms/make_term.py 12 2 84 120 > tmp/term.json
    tmp/main compare tmp/term.json
    tmp/main compare tmp/term.json --exact

## Seeing every request
`calendar` shows what each queue did with every request, or just with one day's. It takes `--exact` too.

    tmp/main calendar terms/first-week.json --date 2027-03-09

That prints the table below. A request that had moved would show an answer like `Moon at 20:00-21:00`.

    Tue 2027-03-09
    Request  Hours        Members  Score  Old queue  Score  New queue
    tue-1    19:00-20:30  Sora      48.0  Moon        54.0  no: full
    tue-2    19:00-20:30  Hana     108.0  no: full    36.0  Moon
    tue-3    20:30-22:00  Yuna       0.0  Moon         0.0  Moon

Both commands exit with 0 whether or not the queues differ, with 1 if an answer from the Python would
break a rule, with 2 for a bad command line or term file, and with 3 if the output couldn't be written.
If the Python itself crashes, the code is 101. A closed pipe, as with `| head`, quietly gives 141.

## Writing a term file
A term is a JSON file that lists the studios, the trainees and their requests.

    {
      "studios": ["Moon", "Star"],
      "score_cap": 400,
      "trainees": [
        {"name": "Hana", "daily_limit": 180, "curfew": "01:00"},
        {"name": "Yuna", "daily_limit": 120, "curfew": "22:00"}
      ],
      "requests": [
        {"id": "a", "date": "2027-03-08", "from": "19:00", "to": "20:30",
         "earliest": "17:00", "latest": "22:00",
         "members": ["Hana", "Yuna"], "cancelled": "2027-03-10"}
      ]
    }

A request is for any one studio, and its first member is the one who booked. `daily_limit` is in
minutes. A day runs from 06:00 to 06:00, so 01:00 is the night after `date`, and a curfew of 06:00
means none.

`earliest` and `latest` are the request's *window*: the earliest start and the latest end that it
accepts. Each is optional, and they default to `from` and `to`. Only the new queue uses them.

`cancelled` is optional, and is the date on which the academy cancelled the session. It goes by the
same day as `date`, so a cancellation at 00:30 takes the date of the evening before. It can be at most
180 days before `date`, which catches a mistyped year, or any time after.

`score_cap` is optional, and is a whole number of minutes from 1 to 100000. The new queue forgives
whatever would take a trainee's score over it. With a cap of 100, a 120-minute session leaves her at
100, and at 90 the next morning. A rehearsal is shared first, and what one member is forgiven isn't
passed to another. Daily limits and total minutes count every minute, forgiven or not. The tables
under WHY get a `Capped` column, which shows how much lower a score is for the cap.

A request is a *copy* if one that's listed before it, and isn't cancelled on or before its day, has
the same date, hours, window and members, whatever the members' order. A copy has its turns for the
hours asked, but none to move, and the new queue never awards it. The old queue knows nothing of
copies, so it can award a group's copy that another member booked. The reports don't mark a copy. A
request that differs by a minute or a member isn't one, and can be awarded too.

[NOTES.md](NOTES.md) has the finer rules.

## What to watch out for
- Listing idle friends lowers a group's score, so it can be used to jump the queue. It also uses up
  their daily limits, which can cost them their own requests.
- Awards stand after a cancellation. If Ara's 17:00 is cancelled, even that same day, she doesn't get
  back the 19:00 that went to someone else because of its cost.
- The first difference can be a session that's cancelled that day, though nobody practiced in it.
- Trainees at the cap are tied, so the order of the file decides between them. The lower the cap, the
  more that order matters.
- WHY rounds the scores that it prints, so a small real gap can look like a tie.
- WHY's Refunds are whatever part of an old score the standing sessions don't explain. So any drift in
  the Python's scores would show up there, with no warning.
- Two scores are equal if they're equal as the new queue keeps them, to a billionth of a minute.
  Equal practice on different days can be rounded a little differently. That still ties, except in the
  rare case that a third waiting score is almost exactly a thousandth of a minute lower. Then the one
  that was rounded lower goes ahead of the other, wherever it's listed.

## What's proved, and what's only tested
The rules below are proved for any term whose replay finishes, whatever the Python answers. The proofs
start from the term as it was read, and stop before the report is printed.
- **Shares.** The new queue's shares of a rehearsal add up exactly to its minutes, and are within a
  minute of each other.
- **Limits.** Neither queue takes a trainee over her daily limit or past her curfew, or has a studio
  or a trainee in two sessions at once. That goes for moved sessions too.
- **Answers.** If the hours that a request asked for fit on its turn, it gets them in the first listed
  studio that's free. Otherwise it's turned away for a reason that's true.
- **Turns.** In both queues, each request gets one turn on its own day, unless it was cancelled
  earlier. If an award is cancelled that same day, each request that was turned away gets a second
  turn. In the new queue, each that's still turned away and has a window then gets one turn to move,
  unless it's a copy. A request that's cancelled that day gets neither of those extra turns.
- **Moves.** A moved session keeps its length and members, and lies inside its window. It takes the
  nearest start that fits, or the earlier of two, in the first listed studio that's free. A move never
  takes hours from anyone who was awarded them that day. After a day's moves, no request that's still
  turned away, and isn't cancelled that day or a copy, fits anywhere in its window.
- **Copies.** The new queue never gives a copy a studio, at the hours asked for or any others.
- **Lowest score first.** On every turn, including those to move, the new queue ranks the waiting
  requests by their members' average score. It takes the first listed of those that are less than a
  thousandth of a minute above the lowest. So of two equal scores the first listed goes first, and
  nobody goes ahead of a score that's lower by a thousandth of a minute or more.
- **Scores.** In the new queue, a trainee's score is her share of each session that stands, moved or
  not, less what a cap forgives. It loses a tenth of what's left each night. The fade and a group's
  average are rounded down to a billionth of a minute, and the turns go by those rounded scores.
- **The cap.** No trainee's score in the new queue is ever over the term's cap, and nor is a group's
  average. A share that takes her to the cap or over it leaves her at the cap, and she fades from
  there. Any other share counts in full. That goes for moves, the spread's replay and `--exact` too.
- **Cancellations.** After a cancellation, every score in the new queue is what the other sessions
  come to, with any cap applied afresh. That's so from the morning of the cancellation, or from the
  second turns if it's on the session's own day.
- **The first difference.** Two awards differ unless both are refusals or both give the same hours.
  The queues disagree on the day that's found, and on no earlier one. If none is found, they never
  do. All of that day's differing awards are found, and the one that asked for the earliest start
  comes first.
- **The spread.** Its replay keeps the old queue's sessions through that day, and follows the new
  queue's rules from then on. The spread has just the later awards that differ between that replay and
  the new queue. It reaches the members of those, and of the first day's differing awards. A later
  disagreement between the queues is blamed on the first only if that replay sides with the old queue.
  Otherwise it counts as coming anyway.
- **Bad terms.** A term is refused if two of its requests have the same id, or if a `cancelled` is
  more than 180 days before its `date`.

Nothing is proved about the Python itself, so its answers are checked on every run. If the old queue
or the room calendar gives an answer that breaks the rules under Limits, Answers or Moves, or the old
queue doesn't answer each request once, the replay stops. The old queue's scores, and the order in
which it serves requests, aren't checked.

The rest is only tested:
- The Python behaves as described here, and a replay with it finishes.
- A term's limits, curfews, times, windows and cap are read correctly, any other `cancelled` is
  accepted, and a name always means the same trainee.
- `--exact` makes no moves and changes nothing else.
- The studios on offer each day are the term's.
- WHY names the right requests and takes their scores apart correctly, with or without a cap.
- A cap doesn't change the old queue, and the reports don't mention a cap unless the term has one.
- The spread's changes are in order, and each says whether it's a win, a loss or other hours, and
  whom it newly reaches.
- The exit codes and all that's printed are right, including the scores in minutes, each trainee's
  total and the count of moves.
- Rounding the fade costs a score under a hundred-millionth of the minutes behind it.
- Two trainees who have practiced equally still tie after that rounding, if nobody who's waiting has
  a lower score.

The new queue's turns, moves, scores and sessions, and the spread, are also compared with a plain
model on generated terms. Terms of six days are tried with windows, a cap, both and neither, and with
requests entered twice. Terms of twelve weeks or more are tried with windows, a cap or neither, and
their spread only with neither.

A script checks limits, curfews, double bookings, windows, unused room, copies, the cap and the
reasons for refusals in the printed calendar of a term with 200 trainees and 24,000 requests. That takes
about four seconds to compare, or six with three hours of window either side, with or without a cap.
