# Notes

## Open questions
1. **Should an offered team have a margin for readings on its way?** Whether it can reach a crew goes
   by its planned rates alone. A gauge shows whole bars, so a reading that's rounded down can bring
   forward the turn-back time of a team that's breathing just as planned. One that had little to spare
   is then called out, and the next is offered. A margin would pass over some teams that could arrive.

## Rules that always hold
1. A team turns back when its first member has to, with air for the way out and for a relief team
   to reach it.
2. A missing reading never gives anyone more time.
3. No team goes in unless another is ready outside, not even a relief team.
4. Everyone stays on the board until they themselves are checked out, and nobody is on it twice.
5. A team whose time is up is called out, and that call is never taken back.
6. Nobody is directed through a blocked passage, and a team that's cut off gets a call for relief.
7. The timeline has every report and every call, in order, and is never rewritten.
8. Whenever someone is left behind, there's a call for relief for their team.
9. A team that's offered with a route, is sent at once and keeps to its plan arrives without being
   called out for time, if no passage changes.
10. A call names nobody only if at most one ready team is left to offer, or none of those left can
    reach the crew.

## Other rules that a user would notice
- A reading from inside that isn't lower than that person's last is refused, and counts as missing.
  So a reading that's mistyped too low can't be corrected, and the team is called out.
- A reading from outside is always taken, since a cylinder can be changed there. Air only starts
  running when the team is sent in.
- A rate is measured between every two of a person's readings, counting the pressure that they went
  in with, and as if over at least a minute.
- What comes due at a second is called before a report at that same second is taken in.
- A call is timed when the library was able to make it, which is later than it was due if the
  simulator skipped those seconds.
- An accepted reading or checkpoint ends a team's run of missed radio checks.
- A checkpoint is believed even if it isn't next to the last one.
- Passages can be walked both ways, in the same time. A plan in which some place has no way out is
  refused, and so is one with 2^26 passages or more.
- A team that has reached the outside still counts as inside, and still gets calls, until each member
  is checked out. To go in again or stand by, it checks in again, and may reuse its numbers.
- A standby team's member can always be checked out. If no ready team is left, all teams are called
  out.
- A withdrawal keeps its first reason, though its route is revised.
- If two crews in the same group have air until the same second, the one that went in first is served
  first.
- Relief is a rescue. Nothing is called to take over a team's job.
- A relief team has a turn-back time of its own. Once it's called out, it no longer counts as help.
