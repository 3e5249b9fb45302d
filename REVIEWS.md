# Reviews

## 2027-01-09, at 56b26d1
**No bug found.**

### What was tried
All of it went through the built library, from callers that aren't committed.
- 10,000 random drills of 150 reports, beside a separate model of README.md and the tickets. Every
  refusal, call, estimate, turn-back time and due time agreed. They had corrections, jobs, blockages,
  reused team numbers, a clock that goes back, and numbers at the ends of their ranges.
- 63,000 buildings made to have equally quick routes, with a relief team following its call as it's
  revised. The route never switched from the one that was offered.
- An hour's drill with a third of the teams silent and relief on its way to each: 2 s for 50 teams in
  900 rooms, 15 s for 50 in 10,000, and 34 s for 400 in 900.
- README.md's example, and the C tests and the simulator linked with the address and leak sanitizers.
- The limits that README.md and NOTES.md name, but for the size of a plan.

### For the owner to decide
Each of these follows the rules as they're written, but could hurt a drill. The worst come first. They
use the house, procedure and sets of the tickets' cases. Unless one says otherwise, teams 1 to 3 check
in at 0, and team 1 goes in then and reports the cellar at 120.

1. **Should a team that's walking to a job be told of a blockage?** Team 1 is assigned to the cellar at
   0, by the hall and stairs. That ends the call, and README.md says to keep its route. Hall–stairs is
   blocked at 20. No call or status gives the way by the yard, and there's no call at all until 1111.
   NOTES.md's rule 6 is "Nobody is directed through a blocked passage".
2. **Should a relief team still count as help once it can't arrive?** Team 4 checks in too, and team 2
   has 245 bar in 3000 ml, planned at 60. Team 1 misses checks at 130 and 140, and team 2 is offered
   and sent. It reports the hall at 170, when hall–stairs is blocked. It's routed back out and round by
   the yard, which it hasn't the air for, and is called out on the stairs at 320. Only then is team 3
   offered, though it was free at 170. The silent crew waits 150 s longer.
3. **Should a correction take back a withdrawal that the slip caused?** This is NOTES.md's open
   question, but a large slip leaves no time at all to correct it. At 300, any figure of 201 or less
   calls the team out at once. With 162 typed for 261, and corrected in the same second, the turn-back
   time is 1416 and the team stays called out as `time_up`.
4. **Should a correction be refused if the person's last reading was?** Tally 11 reads 261 at 300. At
   600, 322 is typed for 222, and refused. A correction to 222 at 610 is accepted, as the figure for
   300. The turn-back time goes from 1416 to 493, and the team is called out for good. README.md
   advises a new reading, which gives 1426, but the library gives no warning.
5. **Should a check-out show that a team has reached the outside?** Team 1 reports the hall at 400, and
   its report of the outside never comes. Tally 11 checks out at 440, and tally 12 doesn't. Nobody
   counts as left behind, so unless radio checks are missed, no relief is called until 1791.
6. **Should a refused reading count as hearing from the team?** Both read 263 at 300, and the team
   misses a check at 302. Both answer 263 at 305, which is true, and is refused. One more missed check,
   at 420, makes two "in a row": the team is called out as out of contact, and relief is called.
7. **Should a slip made outside be correctable?** Tally 11 checks in with 2500 for 250, and goes in.
   That can't be corrected, and a true 213 at 300 calls the team out and calls relief. And with only
   team 2 standing by, 30 typed for its 300 calls team 1 out for good, even if 300 follows at once.
8. **Is the advice on a job's stay enough?** Not if a checkpoint on the way has a long passage. Add a
   loft 200 s from the hall, give four teams 300 bar in 3000 ml planned at 60, and open a job on the
   stairs at 0 with a stay of 250, above its relief time of 220. Each team's report of the hall calls
   for the next. Three are in by 60, and the first two are handed over after 30 s of work each.

The limits that the owner has settled already behave as README.md says: a sticking gauge, a fall in
under a minute, a missed reading, a team beyond a blockage, no margin for an offered team, and a job
whose team is elsewhere.
