# Notes

## Rules that always hold
1. A team turns back when its first member has to, with air for the way out and for a relief team
   to reach it. It's called out then, and that call is never taken back, even by a correction.
2. A missing reading never gives anyone more time.
3. No team goes in unless another is ready outside, not even a relief team.
4. Everyone stays on the board until they themselves are checked out, and nobody is on it twice.
5. Nobody is directed through a blocked passage, by a call or by their route ahead.
6. There's a call for relief for each team that's cut off, or has been partly checked out for the grace.
7. A team is offered with a route, or shown as on its way, only while it can get there. One that's sent
   at once and keeps to its plan arrives without being called out for time, while no passage changes and
   the call's route keeps the same end.
8. A call for relief names nobody only if at most one ready team is left to offer, or none of those
   left can get there. The same goes for a call to take over that has a route, where a team also has to
   be able to stay.
9. Every open job has a call to take over, or a current team whose due time is still ahead.
10. No team is called out as handed over unless a fresh one, not called out, has reported the job's
    place.
11. Opening a job changes no call for relief, and no job puts off anyone's withdrawal.
12. A correction changes only the reading whose time it gives, and leaves that person's estimated air
    and rate exactly as the right figure would have. A refused one changes nobody's.
13. The timeline has every report and every call, in order, and is never rewritten.

## Other rules that a user would notice
- Passages can be walked both ways, in the same time. A plan in which some place has no way out is
  refused, and so is one with 2^26 passages or more.
- What comes due at a second is called before a report at that same second is taken in.
- A call is timed when the library was able to make it, which is later than it was due if the
  simulator skipped those seconds.
- A checkpoint is believed even if it isn't next to the last one.
- A reading from outside is always taken, even a higher one, since a cylinder can be changed there.
- If two of a person's readings were accepted in one second, a correction for that second is for the
  later one.
- A correction makes no call for the time before it. If the right figure would have called a team out,
  but the team has since moved to where it has time in hand, it isn't called out.
- A standby team's member can always be checked out.
- To go in again or stand by, a team checks in again. It may reuse its numbers, and has no job.
- A relief team doesn't take over the job of the team that it helps.
- A job that's opened again is a new one, and comes last in the order. Its old teams stay called out.
