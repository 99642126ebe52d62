Replayed 18 requests. The old and new queues disagree on 8.

FIRST DIFFERING AWARD
On Tue 2027-03-09 the old queue gives 19:00-20:30 to Sora, and the new one doesn't.

Request  Hours        Members  Score  Old queue  Score  New queue
tue-1    19:00-20:30  Sora      48.0  Moon        54.0  no: full
tue-2    19:00-20:30  Hana     108.0  no: full    36.0  Moon

WHY
The lowest score goes first, and a tie goes to the request that's listed first.
These were the scores as each queue chose, in faded minutes, with that day's awards so far.

For tue-1, tue-2:
The old queue put tue-1 (48.0) before tue-2 (108.0).
The new one put tue-2 (36.0) before tue-1 (54.0).
Request  Trainee  Solo  Booked  Refunds  Old score  Solo  Shared  New score
tue-1    Sora     54.0     0.0     -6.0       48.0  54.0     0.0       54.0
tue-2    Hana      0.0   108.0      0.0      108.0   0.0    36.0       36.0

Booked: the old queue charges a whole rehearsal to whoever booked it, and ranks it by her score.
Refunds: it refunds a cancelled session in full, even the part that had already faded.
Shared: the new queue splits a rehearsal among its members, and ranks it by their average.

HOW IT SPREADS
The new queue was run again, with that day awarded the old way.
These later awards turn on that day. Otherwise is the score in that replay.

Day             Request  Hours        Members             Effect      Score  Otherwise
Wed 2027-03-10  wed-1    19:00-20:00  Sora                won          48.6      129.6
Wed 2027-03-10  wed-2    19:00-20:00  Yuna                lost: full   81.0       81.0  reaches Yuna
Thu 2027-03-11  thu-1    18:00-19:30  Yuna                won          72.9      126.9
Thu 2027-03-11  thu-2    18:00-19:30  Minseo              lost: full   83.2       83.2  reaches Minseo
Fri 2027-03-12  fri-1    19:00-20:30  Minseo, Sora, Yuna  won         103.1      125.0
Fri 2027-03-12  fri-2    19:00-20:30  Jiwoo, Hana         lost: full  113.0       80.2  reaches Jiwoo

It reaches 5 of 5 trainees.
Of 6 later disagreements between the queues, it causes 6, and 0 would have come anyway.

WHO GETS THE HOURS
Minutes in a studio over the whole term, without cancelled sessions.

Trainee  Old queue  New queue  Change
Hana           420        420       0
Jiwoo          330        240     -90
Minseo         270        270       0
Sora           150        210     +60
Yuna           150        270    +120
