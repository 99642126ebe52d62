Replayed 18 requests. The old and new queues disagree on 8.

FIRST DIFFERING AWARD
On Tue 2027-03-09 the old queue gives 19:00-20:30 to Sora, and the new one doesn't.

Request  Hours        Members  Score  Old queue  Score  New queue
tue-1    19:00-20:30  Sora      48.0  Moon        54.0  no: full
tue-2    19:00-20:30  Hana     108.0  no: full    36.0  Moon

WHY
The lowest score goes first. These were the scores that morning, in faded minutes.

Trainee  Solo  Booked  Refunds  Old score  Solo  Shared  New score
Sora     54.0     0.0     -6.0       48.0  54.0     0.0       54.0
Hana      0.0   108.0      0.0      108.0   0.0    36.0       36.0

Booked: the old queue charges a whole rehearsal to whoever booked it, and ranks it by her score.
Refunds: it refunds a cancelled session in full, even the part that had already faded.
Shared: the new queue splits a rehearsal among its members, and ranks it by their average.
