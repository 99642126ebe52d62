# Fair Turns in the Studio

Trainees at a pop academy compete for a few studios, and those who have practiced least of late go
first. This command replays a term through the academy's old Python queue and through a new one. It
shows the first award on which they differ, why it differs, and how its effects spread.

Both queues book studios in the Python module's room calendar, and both fade a score by a tenth each
night. The new one replaces the scoring and the awards:

| | Old queue (legacy/practice_queue.py) | New queue |
|-|-|-|
| A rehearsal is charged to | whoever booked it | all its members, in even shares |
| A group is ranked by | the score of whoever booked | its members' average |
| A cancellation | refunds the full minutes, even those that had faded | leaves no trace in any score |

## Running it
Building needs Python 3.11 or later and a C compiler. Keep tmp/main.foreign beside the program.

    stet build
    tmp/main compare terms/first-week.json
    tmp/main calendar terms/first-week.json --date 2027-03-09

`compare` prints [this report](terms/first-week.txt). To tell the first difference's effects from
later, unrelated ones, it runs the new queue once more with that one day awarded the old way.
`calendar` shows what each queue did with every request, or just with one day's:

    Tue 2027-03-09
    Request  Hours        Members  Score  Old queue  Score  New queue
    tue-1    19:00-20:30  Sora      48.0  Moon        54.0  no: full
    tue-2    19:00-20:30  Hana     108.0  no: full    36.0  Moon
    tue-3    20:30-22:00  Yuna       0.0  Moon         0.0  Moon

For a whole made-up term, of 12 trainees, 2 studios and 84 days:

    python3 terms/make_term.py 12 2 84 > tmp/term.json
    tmp/main compare tmp/term.json

The exit code is 0 whether or not the queues differ, 1 if an answer from the Python would break a
rule, 2 for a bad command line or term file, and 3 if the output couldn't be written.

## A term file
    {
      "studios": ["Moon", "Star"],
      "trainees": [
        {"name": "Hana", "daily_limit": 180, "curfew": "01:00"},
        {"name": "Yuna", "daily_limit": 120, "curfew": "22:00"}
      ],
      "requests": [
        {"id": "a", "date": "2027-03-08", "from": "19:00", "to": "20:30",
         "members": ["Hana", "Yuna"], "cancelled": "2027-03-10"}
      ]
    }

A request is for any one studio, and its first member is the one who booked. `daily_limit` is in
minutes. `cancelled` is optional, and is the date on which the academy cancelled the session. A day
runs from 06:00 to 06:00, so 01:00 is the night after `date`, and a curfew of 06:00 means none.

## What's proved, and what's only tested
Proved:
- The shares charged for a rehearsal add up exactly to its minutes, and are within a minute of each
  other.
- A day's plan never takes a trainee over her daily limit or past her curfew, and never has a studio
  or a trainee in two sessions at once. It accepts every session of that day that fits.
- In the new queue's ledger, cancelling a session leaves every trainee's score exactly what it would
  have been without it, whatever else was charged or cancelled in between. This takes it that no two
  requests have one id. Refusing a file in which they do is only tested.
- The new queue picks the lowest score in its line, and the first listed of equal ones. Keeping those
  scores up to date is only tested.

Checked on every run: nothing is proved about the Python, so each award of the old queue, and each
studio that the calendar offers the new one, has to be accepted by the day's plan, or the replay stops.

Only tested: the Python, reading the term, the rate of fading, sorting requests and cancellations
into days, finding and explaining the first difference, its spread, and all that's printed. The new
queue and the spread are compared with a plain model on generated terms. A script checks limits,
curfews and double bookings in the printed calendar of a term with 200 trainees and 24,000 requests,
which takes about two seconds to replay.
