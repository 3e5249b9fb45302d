# Reviews
The owner has decided all 18 questions below. Cases 1, 2, 4, 5, 9, 10, 12, 14 and 16 led to changes, so
they describe the program as it was. The rest stand as built, and are among README.md's limits.

## 2027-01-09, at 56b26d1
**No bug found.**

### What was tried
All of it went through the built library, from callers that aren't committed.
- 10,000 random drills of 150 reports, beside a separate model of README.md and the tickets. Every
  refusal, call, estimate, turn-back time and due time agreed. They had corrections, jobs, blockages,
  reused team numbers, a clock that goes back, and numbers at the ends of their ranges.
- 63,000 buildings made to have equally quick routes, with a relief team following its call as it's
  revised. The route never switched from the one that was offered.
- An hour's drill with a third of the teams silent and relief on its way to each: 2 s for 50 teams in
  900 rooms, 15 s for 50 in 10,000, and 34 s for 400 in 900.
- README.md's example, and the C tests and the simulator linked with the address and leak sanitizers.
- The limits that README.md and NOTES.md name, but for the size of a plan.

### For the owner to decide
Each of these follows the rules as they're written, but could hurt a drill. The worst come first. They
use the house, procedure and sets of the tickets' cases. Unless one says otherwise, teams 1 to 3 check
in at 0, and team 1 goes in then and reports the cellar at 120.

1. **Should a team that's walking to a job be told of a blockage?** Team 1 is assigned to the cellar at
   0, by the hall and stairs. That ends the call, and README.md says to keep its route. Hall–stairs is
   blocked at 20. No call or status gives the way by the yard, and there's no call at all until 1111.
   NOTES.md's rule 6 is "Nobody is directed through a blocked passage".
2. **Should a relief team still count as help once it can't arrive?** Team 4 checks in too, and team 2
   has 245 bar in 3000 ml, planned at 60. Team 1 misses checks at 130 and 140, and team 2 is offered
   and sent. It reports the hall at 170, when hall–stairs is blocked. It's routed back out and round by
   the yard, which it hasn't the air for, and is called out on the stairs at 320. Only then is team 3
   offered, though it was free at 170. The silent crew waits 150 s longer.
3. **Should a correction take back a withdrawal that the slip caused?** This is NOTES.md's open
   question, but a large slip leaves no time at all to correct it. At 300, any figure of 201 or less
   calls the team out at once. With 162 typed for 261, and corrected in the same second, the turn-back
   time is 1416 and the team stays called out as `time_up`.
4. **Should a correction be refused if the person's last reading was?** Tally 11 reads 261 at 300. At
   600, 322 is typed for 222, and refused. A correction to 222 at 610 is accepted, as the figure for
   300. The turn-back time goes from 1416 to 493, and the team is called out for good. README.md
   advises a new reading, which gives 1426, but the library gives no warning.
5. **Should a check-out show that a team has reached the outside?** Team 1 reports the hall at 400, and
   its report of the outside never comes. Tally 11 checks out at 440, and tally 12 doesn't. Nobody
   counts as left behind, so unless radio checks are missed, no relief is called until 1791.
6. **Should a refused reading count as hearing from the team?** Both read 263 at 300, and the team
   misses a check at 302. Both answer 263 at 305, which is true, and is refused. One more missed check,
   at 420, makes two "in a row": the team is called out as out of contact, and relief is called.
7. **Should a slip made outside be correctable?** Tally 11 checks in with 2500 for 250, and goes in.
   That can't be corrected, and a true 213 at 300 calls the team out and calls relief. And with only
   team 2 standing by, 30 typed for its 300 calls team 1 out for good, even if 300 follows at once.
8. **Is the advice on a job's stay enough?** Not if a checkpoint on the way has a long passage. Add a
   loft 200 s from the hall, give four teams 300 bar in 3000 ml planned at 60, and open a job on the
   stairs at 0 with a stay of 250, above its relief time of 220. Each team's report of the hall calls
   for the next. Three are in by 60, and the first two are handed over after 30 s of work each.

The limits that the owner has settled already behave as README.md says: a sticking gauge, a fall in
under a minute, a missed reading, a team beyond a blockage, no margin for an offered team, and a job
whose team is elsewhere.

## 2027-01-09, at 653c8a5
**No bug found.** This looked where the review above didn't.

### What was tried
All of it went through the release build, made as README.md says, from C callers that aren't committed.
- The timeline, in 5,000 random drills of 200 reports. Its turn-back and due times always matched
  `status`, no entry was needless, and each call was rightly entered as new, revised or ended. Playing
  its reports into a new drill gave the same timeline, and so did reading it in pieces.
- What C may do, in those drills: overwrite or free its arguments, overwrite results, pass a result
  back in, move the handle, keep a timeline after its drill is freed, and run four drills at once on
  small stacks. 150 of them had their debriefings printed under valgrind, with no error or leak.
- The search that isn't proved: 320,000 routes for a relief team on its way, with doubled and blocked
  passages, beside a separate search. All were the quickest. A route of over 2^32 s had its right time.
- The largest plan, of 2^26 - 1 passages, which takes 8 s to make and gives the right way out. One more
  passage is refused.
- A day's drill with 20 readings every second and reused numbers: under a second, and time grows in
  step with its length.

### For the owner to decide
These too follow the tickets' rules, but could hurt a drill. The worst come first. They begin as the
cases above do, and their numbers go on from those. Small sets are 3000 ml, planned at 60.

9. **Should a correction say which reading it's for?** At 300, 281 is typed for tally 11's 251. At 600
   it reads a true 200. Tally 12 reads 275 and 250 at those times. The slip is noticed at 610, and the
   correction to 251 is accepted, as the figure for 600. The turn-back time goes from 688 to 1714, and
   the right figures give 993. So the team is called out 291 s after tally 11 is down to the reserve.
   Unlike case 4, this one gives time that nobody has.
10. **Should a check-out be believed for a team that's deep inside?** Tally 12 reads 230 at 300, and at
    310 it's checked out by mistake, with its team in the cellar. The team is called out as split, but
    tally 12's air is forgotten, and no report brings it back. If they don't get out, relief is called
    at 1691 and not 766, though tally 12 is down to the reserve at 1026.
11. **Should one member's answer end a rescue?** Team 1 misses checks at 130 and 140, and team 2 is sent
    and reports the hall at 170. Tally 11 reads 278 at 180, and tally 12 never answers. The call for
    relief ends, and nobody asks for tally 12 any more. Team 2 is left inside with no route and no call.
    Unless more checks are missed, relief is next called at 1691.
12. **Should the team that's offered be able to reach where a search is about to start?** Team 4 checks
    in too, and team 2 has small sets at 244 bar. Team 1 reports the outside at 430, tally 11 checks out
    at 440, and checks are missed at 445 and 450. Team 2 is offered with a route of no legs, and sent.
    At 500 tally 12 counts as left behind, and the route now leads to the cellar. Team 2 follows it, and
    is called out for time as it arrives, at 620. Only then is team 3 offered. No passage changed, so
    NOTES.md's rule 9 holds only for the route that was first offered, which it doesn't say.
13. **Should a crew go without relief when a swap would serve both?** Teams 4 and 5 check in too, with
    small sets at 244 bar. Team 2 goes in at 10. Team 1 reports only the hall, and team 2 the cellar.
    Both miss checks at 200 and 210. Team 3 is offered for the hall, and nobody for the cellar. Sending
    team 4 to the hall and team 3 to the cellar is accepted, and both arrive.
14. **Should a relief team be called out for want of a standby?** As case 11, but team 1 stays silent.
    Tally 31 checks out at 255, and team 4 checks in at the same second. Team 2 is 5 s from the silent
    crew, and is called out for good. The call for relief names nobody, even once team 2 is with them.
15. **Is a team that has never reported a checkpoint "at the door"?** Team 4 checks in too. Team 1
    reports none, and is low on air at 1801, when team 3 is offered. Team 2 went in at 600, and is cut
    off in the cellar at 1810. Team 3 then goes to that call, which has no route and 10 minutes in hand,
    and team 1 gets nobody.
16. **Should a second relief team get a route?** Team 4 checks in too. Team 1 is silent as in case 11,
    and team 2 is sent at 140 and team 3 at 200. The call shows only team 2. Team 3 reports the hall at
    230, and hall–stairs is blocked at 240. No call gives it the way round.
17. **Should a refused report move the clock?** At 300, a reading for an unknown tally comes with 3000
    as its time. It's refused, but team 1 is called out and relief is called. Every true report is then
    refused until 3000, even a blockage or a check-out, and the timeline shows them all at 3000.
18. **Should relief be called for a team that's walking out on time?** Add a loft 300 s from the hall.
    Team 1 turns back at 1521, and reports the stairs at 1571 and the hall at 1611. That report calls
    relief for low air, though it's 30 s from the door with over 40 bar above its reserve.
