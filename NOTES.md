# Notes

## Open questions
1. **May a relief team go in when it's the only standby team?** SPEC.md says that no team goes in
   without a standby team outside, so it may not. The library calls for another team, and the
   rescue waits for that. If the academy makes an exception for emergencies, this has to change.
2. **Is a relief team a rescue, or a change of shift?** It's taken to be a rescue, since SPEC.md
   makes its time part of the turn-back time. Nothing is called to take over a team's job.
3. **What are the academy's numbers?** SPEC.md gives no reserve, entry pressure or intervals, so the
   caller passes them in. The formula for the turn-back time, and the least team of two, are ours,
   and a training officer should look them over.
4. **Should a fall in under a minute be taken at face value?** It counts as if it took a minute, so
   10 bar in 20 seconds is planned for as 10 bar a minute, and not 30. Face value would catch a leak
   sooner, but a reading that's corrected or relayed late could then end a team's drill.
5. **Should a reading that's too good be doubted?** Any lower one is believed, so a sticking gauge
   that drops 1 bar in 5 minutes earns nearly 5 minutes. Doubting it needs a least breathing rate.
6. **Does "a missing reading never extends anyone's time" mean more than that silence moves no
   time?** A reading that never came may have shown a hard spell, which the next one averages away.
   The team is called out when the grace ends, but its relief is timed by the lower rate. The
   alternative is a penalty rate after a missed reading.
9. **Where is a team when the passage that it's in is blocked?** It's taken to be on its last
   checkpoint's side. If it's beyond, its way out is wrong, and it isn't known to be cut off until
   it reports a checkpoint or goes silent. The alternative is to assume the worse side, which would
   call relief for some teams that are safe.

## Rules that always hold
1. A team turns back when its first member has to, with air for the way out and for a relief team
   to reach it.
2. A missing reading never gives anyone more time.
3. No team goes in unless another is ready outside.
4. Everyone stays on the board until they themselves are checked out, and nobody is on it twice.
5. A team whose time is up is called out, and that call is never taken back.
6. Nobody is directed through a blocked passage, and a team that's cut off gets a call for relief.
7. The timeline has every report and every call, in order, and is never rewritten.
8. Whenever someone is left behind, there's a call for relief for their team.
9. A team that's offered with a route, is sent at once and keeps to its plan arrives without being
   called out for time, if no passage changes.
10. A call names nobody only if at most one ready team is left to offer, or none of those left can
    reach the crew.

## Other rules that a user would notice
- A reading from inside that isn't lower than that person's last is refused, and counts as missing.
  So a reading that's mistyped too low can't be corrected, and the team is called out.
- A reading from outside is always taken, since a cylinder can be changed there. Air only starts
  running when the team is sent in.
- A rate is measured between every two of a person's readings, counting the pressure that they went
  in with, and as if over at least a minute.
- What comes due at a second is called before a report at that same second is taken in.
- A call is timed when the library was able to make it, which is later than it was due if the
  simulator skipped those seconds.
- An accepted reading or checkpoint ends a team's run of missed radio checks.
- A checkpoint is believed even if it isn't next to the last one.
- A team is taken to be on its last checkpoint's side of a blockage, until it reports another.
- Passages can be walked both ways, in the same time. A plan in which some place has no way out is
  refused, and so is one with 2^26 passages or more.
- A team that has reached the outside still counts as inside, and still gets calls, until each member
  is checked out. To go in again or stand by, it checks in again, and may reuse its numbers.
- A standby team's member can always be checked out. If no ready team is left, all teams are called
  out.
- A withdrawal keeps its first reason, though its route is revised.
- If two crews in the same group have air until the same second, the one that went in first is served
  first.
- A relief team has a turn-back time of its own. Once it's called out, it no longer counts as help.
