00:00           team 1 checks in
00:00  REFUSED  team 1 goes in: there's no standby team
00:00           team 2 checks in
00:00           team 3 checks in
00:00           team 1 goes in
00:00  time     team 1 turns back at 28:20, for tally 12
00:30           team 1 reaches hall
00:30  time     team 1 turns back at 28:00, for tally 12
01:10           team 1 reaches stairs
01:10  time     team 1 turns back at 26:00, for tally 12
02:00           team 1 reaches cellar
02:00  time     team 1 turns back at 24:40, for tally 12
05:00  CALL     ask tally 11 for a reading
05:00  CALL     ask tally 12 for a reading
05:00           tally 11 reads 266 bar
05:00  ended    ask tally 11 for a reading
05:00           tally 12 reads 230 bar
05:00  time     team 1 turns back at 12:25, for tally 12
05:00  ended    ask tally 12 for a reading
07:00           passage 1 is blocked
07:00  time     team 1 turns back at 10:45, for tally 12
10:00  CALL     ask tally 11 for a reading
10:00  CALL     ask tally 12 for a reading
10:00           tally 11 reads 233 bar
10:00  ended    ask tally 11 for a reading
10:00           tally 12 reads 172 bar
10:00  time     team 1 turns back at 10:55, for tally 12
10:00  ended    ask tally 12 for a reading
10:55  CALL     withdraw team 1 (time is up), go stairs > yard > outside
11:45           team 1 reaches stairs
11:45  time     team 1 turns back at 12:15, for tally 12
11:45  revised  withdraw team 1 (time is up), go yard > outside
12:29           team 1 misses a radio check
12:29  CALL     ask tally 11 for a reading
12:29  CALL     ask tally 12 for a reading
13:14           team 1 misses a radio check
13:14  CALL     relieve team 1 (out of contact): send team 2, go yard > stairs
13:14           team 2 goes in for team 1
13:14  time     team 2 turns back at 40:13, for tally 22
13:14  revised  relieve team 1 (out of contact): team 2 is sent, go yard > stairs
13:59           team 1 misses a radio check
14:15           team 2 reaches yard
14:15  time     team 2 turns back at 38:13, for tally 22
14:15  revised  relieve team 1 (out of contact): team 2 is sent, go stairs
14:44           team 1 misses a radio check
15:15           team 2 reaches stairs
15:15  time     team 2 turns back at 36:13, for tally 22
15:15  revised  relieve team 1 (out of contact): team 2 is sent, no legs left
15:15           tally 11 reads 198 bar
15:15  ended    ask tally 11 for a reading
15:15  revised  relieve team 1 (low on air): team 2 is sent, no legs left
15:15           tally 12 reads 110 bar
15:15  time     team 1 turns back at 12:20, for tally 12
15:15  ended    relieve team 1 (low on air): team 2 is sent, no legs left
15:15  ended    ask tally 12 for a reading
15:20  CALL     relieve team 1 (low on air): team 2 is sent, no legs left
16:15           team 1 reaches yard
16:15  time     team 1 turns back at 14:20, for tally 12
16:15  ended    relieve team 1 (low on air): team 2 is sent, no legs left
16:15  revised  withdraw team 1 (time is up), go outside
16:20  CALL     relieve team 1 (low on air): team 2 is sent, go yard
17:15           team 1 reaches outside
17:15  time     team 1 turns back at 16:20, for tally 12
17:15  ended    relieve team 1 (low on air): team 2 is sent, go yard
17:15  revised  withdraw team 1 (time is up), no legs left
17:15           tally 11 checks out
17:15           tally 12 checks out
17:15  ended    withdraw team 1 (time is up), no legs left
17:15  CALL     withdraw team 2 (relief is done), go yard > outside
17:20           team 2 reaches yard
17:20  time     team 2 turns back at 38:13, for tally 22
17:20  revised  withdraw team 2 (relief is done), go outside
18:14  CALL     ask tally 21 for a reading
18:14  CALL     ask tally 22 for a reading
18:14           tally 21 reads 259 bar
18:14  time     team 2 turns back at 37:33, for tally 21
18:14  ended    ask tally 21 for a reading
18:14           tally 22 reads 243 bar
18:14  ended    ask tally 22 for a reading
18:20           team 2 reaches outside
18:20  time     team 2 turns back at 39:33, for tally 21
18:20  revised  withdraw team 2 (relief is done), no legs left
18:20           tally 21 checks out
18:20  time     team 2 turns back at 40:00, for tally 22
18:20           tally 22 checks out
18:20  ended    withdraw team 2 (relief is done), no legs left

00:00           team 1 checks in
00:00           team 2 checks in
00:00           team 3 checks in
00:00           a job opens at cellar, for stays of at least 05:00
00:00  time     the job at cellar has no team, and no due time
00:00  CALL     take over at cellar: send team 1, go hall > stairs > cellar
00:00           team 1 is put on the job at cellar
00:00  time     team 1 turns back at 28:20, for tally 12
00:00  time     the job at cellar has team 1, and the next is due at 20:20
00:00  ended    take over at cellar: send team 1, go hall > stairs > cellar
00:30           team 1 reaches hall
00:30  time     team 1 turns back at 28:00, for tally 12
01:10           team 1 reaches stairs
01:10  time     team 1 turns back at 26:00, for tally 12
02:00           team 1 reaches cellar
02:00  time     team 1 turns back at 24:40, for tally 12
05:00  CALL     ask tally 11 for a reading
05:00  CALL     ask tally 12 for a reading
05:00           tally 11 reads 266 bar
05:00  ended    ask tally 11 for a reading
05:00           tally 12 reads 231 bar
05:00  time     team 1 turns back at 12:43, for tally 12
05:00  time     the job at cellar has team 1, and the next is due at 08:23
05:00  ended    ask tally 12 for a reading
08:23  CALL     take over at cellar: send team 2, go hall > stairs > cellar
08:23           team 2 is put on the job at cellar
08:23  time     team 2 turns back at 35:22, for tally 22
08:23  time     the job at cellar has team 2, and the next is due at 27:22
08:23  ended    take over at cellar: send team 2, go hall > stairs > cellar
08:53           team 2 reaches hall
08:53  time     team 2 turns back at 35:02, for tally 22
09:33           team 2 reaches stairs
09:33  time     team 2 turns back at 33:02, for tally 22
10:00  CALL     ask tally 11 for a reading
10:00  CALL     ask tally 12 for a reading
10:00           tally 11 reads 233 bar
10:00  ended    ask tally 11 for a reading
10:00           tally 12 reads 172 bar
10:00  ended    ask tally 12 for a reading
10:23           team 2 reaches cellar
10:23  time     team 2 turns back at 31:42, for tally 22
10:23  CALL     withdraw team 1 (handed over), go stairs > hall > outside
11:13           team 1 reaches stairs
11:13  time     team 1 turns back at 14:03, for tally 12
11:13  revised  withdraw team 1 (handed over), go hall > outside
11:53           team 1 reaches hall
11:53  time     team 1 turns back at 16:03, for tally 12
11:53  revised  withdraw team 1 (handed over), go outside
12:23           team 1 reaches outside
12:23  time     team 1 turns back at 16:23, for tally 12
12:23  revised  withdraw team 1 (handed over), no legs left
12:23           tally 11 checks out
12:23           tally 12 checks out
12:23  ended    withdraw team 1 (handed over), no legs left
13:23  CALL     ask tally 21 for a reading
13:23  CALL     ask tally 22 for a reading
13:23           tally 21 reads 259 bar
13:23  time     team 2 turns back at 31:02, for tally 21
13:23  time     the job at cellar has team 2, and the next is due at 26:42
13:23  ended    ask tally 21 for a reading
13:23           tally 22 reads 243 bar
13:23  ended    ask tally 22 for a reading
14:00           the job closes at cellar
14:00  CALL     withdraw team 2 (job is done), go stairs > hall > outside
14:50           team 2 reaches stairs
14:50  time     team 2 turns back at 32:22, for tally 21
14:50  revised  withdraw team 2 (job is done), go hall > outside
15:30           team 2 reaches hall
15:30  time     team 2 turns back at 34:22, for tally 21
15:30  revised  withdraw team 2 (job is done), go outside
16:00           team 2 reaches outside
16:00  time     team 2 turns back at 34:42, for tally 21
16:00  revised  withdraw team 2 (job is done), no legs left
16:00           tally 21 checks out
16:00  time     team 2 turns back at 35:09, for tally 22
16:00           tally 22 checks out
16:00  ended    withdraw team 2 (job is done), no legs left
