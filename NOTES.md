# Notes

## Open questions
1. **May a relief team go in when it's the only standby team?** SPEC.md says that no team goes in
   without a standby team outside, so it may not. The library calls for another team, and the
   rescue waits for that. If the academy makes an exception for emergencies, this has to change.
2. **Is a relief team a rescue, or a change of shift?** It's taken to be a rescue, since SPEC.md
   makes its time part of the turn-back time. Nothing is called to take over a team's job.
3. **What are the academy's numbers?** SPEC.md gives no reserve, entry pressure or intervals, so the
   caller passes them in. The formula for the turn-back time, and the least team of two, are ours,
   and a training officer should look them over.

## Rules that always hold
1. A team turns back when its first member has to, with air for the way out and for a relief team
   to reach it.
2. A missing reading never gives anyone more time.
3. No team goes in unless another is ready outside.
4. Everyone stays on the board until they themselves are checked out.
5. A team whose time is up is called out, and that call is never taken back.
6. Nobody is directed through a blocked passage, and a team that's cut off gets a call for relief.
7. The timeline has every report and every call, in order, and is never rewritten.
