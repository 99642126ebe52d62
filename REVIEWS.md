# Reviews

## 2027-01-07, at 191ebd1
**No bug found.**

### What was tried
- **Drawn terms.** Both reports were compared with a separate model on 10,000 terms, with groups,
  ties, tight limits and curfews, windows, caps, `--exact`, every kind of cancellation, shuffled
  requests and gaps of up to 200 days. That covered each answer and score, the counts, the spread,
  the totals, and the new queue's columns and both queues' scores in about 10,000 tables under WHY.
  All agreed. With exact fractions in place of the rounding that NOTES.md gives, 105 of 3,000 terms
  differed, all with scores within 0.00001 of a minute of each other and drawn with long gaps.
- **Term files.** 22 values of `score_cap`; times and windows around 06:00; the years 1 and 9999; no
  studios; Korean names in both Unicode forms, and names with commas, braces and emoji. Files that
  were empty, cut short, doubled, deeply nested, in UTF-16, with a byte order mark, behind a link or
  piped in. A full disk for the output. Each got the right report, or a refusal and the right exit code.
- **Size.** `compare` took 3 to 7 s for 24,000 requests, even with all-day windows, teams of 20, or
  every session cancelled on one day under a cap. It took 18 s for 1,000 trainees over 30 days, and
  16 s for 12 trainees whose two years of capped sessions were all cancelled on one day.

### For the owner to decide
Each of these follows NOTES.md, so none is a bug, but each could hurt a trainee or mislead a reader.
All were seen with one studio.
1. **Listing idle friends jumps the queue.** On Monday A practices 120 minutes and B 60. On Tuesday
   both ask for 19:00, and A lists two friends who haven't practiced. A's group goes first, at 36
   against B's 54, though A's own score is 108.
2. **A cancelled session can still cost its member another.** A asks for 17:00 and 19:00, and B, listed
   last, for 19:00. The academy cancels A's 17:00 that day. B keeps the 19:00, which A would have had
   without that session, so A gets nothing. The calendar shows her losing at 0.0 to B's 0.0, though
   she's listed first, since it shows her second turn's score unmarked.
3. **The first difference can be one that changes nobody's hours.** If just one queue awards a
   request that's cancelled on its own day, the report can name that as the first difference and say
   that no later award turns on it. A later difference that lasts is then counted, but not explained.
4. **Rounding can break an exact tie.** A practices 100 minutes on 1 March, and B 90 on 2 March, so
   their scores are equal from then on. On 11 March both ask for 19:00, with B listed first. The new
   queue gives it to A. WHY does name rounding as a possible cause, but only explains the first day
   that differs.
5. **At the cap, the order of the file decides.** With a cap of 100, A has 336 faded minutes and B has
   100. A is listed first, and gets the studio. The ticket asks for this, but the lower the cap, the
   more it matters how the academy orders its requests.

## 2027-01-07, a second look, at 285cf13
**No bug found.** This review looked where the one above didn't.

### What was tried
- **Long terms with both windows and a cap,** which README.md says the tests leave out. On 400 terms
  of 84 to 240 days, a separate model agreed with all 290,000 rows of the calendar.
- **The reports' sentences,** on those terms and 5,000 with a few crowded days. Each row of the spread
  had the right effect and scores, and newly reached the right trainees. Each of the 4,900 pairs under
  WHY really was taken in opposite orders in one round. Two looked like ties and weren't (see 6).
- **The command line and the Python.** Bad and repeated options, odd file names, an empty environment,
  decoy Python modules on `PYTHONPATH`, the program moved or linked, no main.foreign, closed standard
  streams, and 24 runs at once. Repeated JSON keys, studios named `0`, `None` and `full`, and sessions
  of one minute and of 24 hours. Each got the right report or a clean refusal.
- **Other shapes of large term.** `compare` took 2 s for rehearsals of 200 or for 5,000 requests on one
  day, 5 s for a year with cancellations up to 300 days late, 12 s for 100 studios, and 20 s for ten
  years. The slowest was 31 s, for 48,000 quarter-hour requests from 40 trainees. None took 300 MB.

### For the owner to decide
None of these breaks SPEC.md, README.md or NOTES.md, but each could hurt a trainee or mislead a
reader. All were seen with one studio, and the dates are in 2027.

6. **WHY can show a tie that goes against its own tie rule, and not say why.** A practices 100 minutes on
   1 March, and C books 180 with B on 2 March. On 11 March B and then A ask for 19:00. Their new
   scores are exactly equal but for rounding, so rounding alone makes the queues differ. WHY says that
   ties go to the first listed, and then `The new one put a (34.9) before b (34.9)`. It doesn't name
   rounding as item 4 says it does, since the old queue saw a gap. A real gap of 0.03 in just one
   queue is shown in the same way, as `a (2.5) before b (2.5)`.
7. **A request that's entered twice can be awarded twice.** A's 19:00-20:00, with `latest` 21:00, is in
   the file under two ids. The old queue refuses the copy, as she's busy. The new one moves it to
   20:00, so she gets both hours, and B, with the same window and a score of 108, gets none.
8. **Being listed by someone else can cost a trainee her own request.** B has a limit of 120 and a score
   of 54. A, at 0, lists B for 17:00-19:00. That goes first, and B's own 20:00 is refused for her limit.
   So the idle friends of item 1 pay too, and nothing says that they agreed.
9. **The headline can make a loss read as a gain.** B asks for 19:00. The old queue gives it to her,
   and the new one moves her to 21:00. The report opens with `the new queue gives 21:00-22:00 to B, and
   the old one doesn't`. Only the table below shows that she lost the hour that she wanted.
10. **The spread doesn't mark cancelled sessions,** as the other tables do. One that's cancelled on its
    own day is listed as `won` or `lost: full`, though nobody practiced under either outcome.
11. **A slip in `cancelled` passes in silence.** With 2026 typed for 2027, the request is in neither
    report, and its rival gets the studio. And if the 01:00 session of 1 March is cancelled at 00:30
    and given the calendar's date, 2 March, that's a later cancellation, so the studio isn't offered again.
12. **Any drift in the old queue's scores is shown as Refunds.** README.md says that those scores aren't
    checked. In a copy with the Python's fade changed to 0.8, the first week's WHY gave Hana a refund
    of -12.0 in place of 0.0, with no warning. It only matters if the Python is ever changed.
