# Reviews

## 2027-01-07, at 191ebd1
**No bug found.**

### What was tried
- **Drawn terms.** Both reports were compared with a separate model on 10,000 terms, with groups,
  ties, tight limits and curfews, windows, caps, `--exact`, every kind of cancellation, shuffled
  requests and gaps of up to 200 days. That covered each answer and score, the counts, the spread,
  the totals, and the new queue's columns and both queues' scores in about 10,000 tables under WHY.
  All agreed. With exact fractions in place of the rounding that NOTES.md gives, 105 of 3,000 terms
  differed, all with scores within 0.00001 of a minute of each other and drawn with long gaps.
- **Term files.** 22 values of `score_cap`; times and windows around 06:00; the years 1 and 9999; no
  studios; Korean names in both Unicode forms, and names with commas, braces and emoji. Files that
  were empty, cut short, doubled, deeply nested, in UTF-16, with a byte order mark, behind a link or
  piped in. A full disk for the output. Each got the right report, or a refusal and the right exit code.
- **Size.** `compare` took 3 to 7 s for 24,000 requests, even with all-day windows, teams of 20, or
  every session cancelled on one day under a cap. It took 18 s for 1,000 trainees over 30 days, and
  16 s for 12 trainees whose two years of capped sessions were all cancelled on one day.

### For the owner to decide
Each of these follows NOTES.md, so none is a bug, but each could hurt a trainee or mislead a reader.
All were seen with one studio.
1. **Listing idle friends jumps the queue.** On Monday A practices 120 minutes and B 60. On Tuesday
   both ask for 19:00, and A lists two friends who haven't practiced. A's group goes first, at 36
   against B's 54, though A's own score is 108.
2. **A cancelled session can still cost its member another.** A asks for 17:00 and 19:00, and B, listed
   last, for 19:00. The academy cancels A's 17:00 that day. B keeps the 19:00, which A would have had
   without that session, so A gets nothing. The calendar shows her losing at 0.0 to B's 0.0, though
   she's listed first, since it shows her second turn's score unmarked.
3. **The first difference can be one that changes nobody's hours.** If just one queue awards a
   request that's cancelled on its own day, the report can name that as the first difference and say
   that no later award turns on it. A later difference that lasts is then counted, but not explained.
4. **Rounding can break an exact tie.** A practices 100 minutes on 1 March, and B 90 on 2 March, so
   their scores are equal from then on. On 11 March both ask for 19:00, with B listed first. The new
   queue gives it to A. WHY does name rounding as a possible cause, but only explains the first day
   that differs.
5. **At the cap, the order of the file decides.** With a cap of 100, A has 336 faded minutes and B has
   100. A is listed first, and gets the studio. The ticket asks for this, but the lower the cap, the
   more it matters how the academy orders its requests.
