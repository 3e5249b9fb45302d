# Notes

## Open questions
None.

## Rules that always hold
1. A team turns back when its first member has to, with air for the way out and for a relief team
   to reach it.
2. A missing reading never gives anyone more time.
3. No team goes in unless another is ready outside, not even a relief team.
4. Everyone stays on the board until they themselves are checked out, and nobody is on it twice.
5. A team whose time is up is called out, and that call is never taken back, even by a correction.
6. Nobody is directed through a blocked passage, by a call or by their route ahead, and a team that's
   cut off gets a call for relief.
7. The timeline has every report and every call, in order, and is never rewritten.
8. Once a team inside has been partly checked out for the grace, there's a call for relief for it.
9. A team that's offered with a route, is sent at once and keeps to its plan arrives without being
   called out for time, while no passage changes and the call's route keeps the same end.
10. A call for relief names nobody only if at most one ready team is left to offer, or none of those
    left can reach the crew. The same goes for a call to take over that has a route, where a team also
    has to be able to stay.
11. Every open job has a call to take over, or a current team whose due time is still ahead.
12. No team is called out as handed over unless a fresh one, not called out, has reported the job's
    place.
13. Opening a job changes no call for relief, and no job puts off anyone's withdrawal.
14. After a correction, a person's estimated air and rate are exactly what the right figure would have
    given.
15. A correction changes only the reading whose time it gives, and so nobody else's air. A refused one
    changes nobody's.
16. A relief team is shown as on its way only while it can reach the crew.

## Other rules that a user would notice
- A reading from inside that isn't lower than that person's last is refused, and counts as missing.
  So after one that's mistyped too low, true ones are refused until it's corrected, and stay refused.
- If two of a person's readings were accepted in one second, a correction for that second is for the
  later one.
- A correction makes no call for the time before it. If the right figure would have called a team out,
  but the team has since moved to where it has time in hand, it isn't called out.
- A reading from outside is always taken, since a cylinder can be changed there. Air only starts
  running when the team is sent in.
- A rate is measured between every two of a person's readings, counting the pressure that they went
  in with, and as if over at least a minute.
- What comes due at a second is called before a report at that same second is taken in.
- A call is timed when the library was able to make it, which is later than it was due if the
  simulator skipped those seconds.
- An accepted reading or checkpoint ends a team's run of missed radio checks.
- A checkpoint is believed even if it isn't next to the last one.
- Passages can be walked both ways, in the same time. A plan in which some place has no way out is
  refused, and so is one with 2^26 passages or more.
- A team that has reached the outside still counts as inside, and still gets calls, until each member
  is checked out. To go in again or stand by, it checks in again, and may reuse its numbers.
- A standby team's member can always be checked out. If no ready team is left, all teams are called
  out, except those that went in as relief.
- A withdrawal keeps its first reason, though its route is revised.
- If two crews in the same group have air until the same second, the one that went in first is served
  first.
- Relief is a rescue. A relief team doesn't take over the job of the team that it helps.
- A relief team has a turn-back time of its own. Once it's called out, it no longer counts as help.
- A team that's offered, as relief or for a job, has no margin for a reading on its way.
- A job that's opened again is a new one, and comes last in the order. Its old teams stay called out.
- A team that checks in again has no job, even if it reuses its number.
- The timeline has an entry when a job opens, and whenever its current team or its due time changes.
