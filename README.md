# Breathing air drill controller
A library for a drill simulator in C. The simulator keeps the clock, and reports gauge readings,
checkpoints, missed radio checks and blocked passages. The library estimates each trainee's air,
says when each team must turn back, calls for readings, withdrawals, relief and the next team for a
job, and keeps a timeline for the debriefing. It's for training drills, and its times are only as good
as the readings.

## Build and run

    stet build --lib c drill.stet -o dist/c
    cc -O2 -iquote dist/c hosts/c/simulator.c dist/c/libdrill.a -pthread -o dist/simulator
    dist/simulator

That plays a drill with a heavy breather, a collapse and a rescue, and then one with a changeover on a
hose, and prints [their debriefings](hosts/c/debrief.txt). To ship the library, write `release` in
place of `build`.

## Calling it
dist/c/drill.h describes every type. This prints `Turn back at 2130 s` and `Withdraw team 1`.

```c
#include <stdio.h>
#include "drill.h"

#define REPORT(now, what, ...) \
  drill_Drill_report(&drill, now, &(drill_Report){.kind = drill_Report_##what, .what = __VA_ARGS__})

int main(void) {
  drill_Passage door = {.from = 0, .to = 1, .seconds = 90};  // Place 0 is outside.
  drill_Procedure procedure = {.reserve_bar = 60, .entry_bar = 240, .relief_delay = 90,
                               .reading_interval = 300, .reading_grace = 60, .missed_check_limit = 2};
  drill_DrillOrBadPlanOrBadProcedure made = drill_Drill_new(2, (drill_PassageSlice){&door, 1}, &procedure);
  if (made.kind != drill_DrillOrBadPlanOrBadProcedure_ok) return 1;
  drill_Drill drill = made.ok;

  for (uint32_t team = 1; team <= 2; team++) {
    drill_Wearer pair[] = {
      {.tally = team * 10 + 1, .bar = 300, .cylinder_ml = 6000, .litres_per_minute = 36},
      {.tally = team * 10 + 2, .bar = 300, .cylinder_ml = 6000, .litres_per_minute = 30},
    };
    if (REPORT(0, checked_in, {.team = team, .wearers = {pair, 2, 0}}).kind != drill_NothingOrRefusal_ok) return 1;
  }
  if (REPORT(0, sent_in, 1).kind != drill_NothingOrRefusal_ok) return 1;  // Team 2 stands by.

  drill_Status status = drill_Drill_status(&drill);
  drill_TimingOrNone timing = status.inside.data[0].timing;  // None if they're cut off.
  if (timing.is_some) printf("Turn back at %lld s\n", (long long)timing.value.turn_back_at);
  drill_drop_Status(&status);

  for (uint32_t now = 1; now <= 360; now++) drill_Drill_advance(&drill, now);  // No reading comes.

  drill_CallList calls = drill_Drill_calls(&drill);
  for (size_t i = 0; i < calls.size; i++) {
    if (calls.data[i].kind == drill_Call_withdraw) printf("Withdraw team %u\n", calls.data[i].withdraw.team);
  }
  drill_drop_CallList(&calls);
  drill_drop_Drill(&drill);
}
```

| `drill_Drill_…` | What it does |
|-|-|
| `new` | Takes the building's plan and the academy's numbers. |
| `advance` | Moves the clock. Call it every second, since calls are only made when you call. |
| `report` | Moves the clock, and takes one event. It returns a refusal if it can't accept it. |
| `calls` | Returns what the officer has to do now. |
| `status` | Returns everyone on the board, with their air, their team's times and route ahead, and the open jobs. |
| `timeline` | Returns the reports, refusals, turn-back times, due times and calls so far. |

Free what the last three return with their `drill_drop_…` functions, and use a drill from one thread
at a time. A bad number is refused, but a `kind` that doesn't exist, or running out of memory, ends
the process. `status` searches the plan for each team that's on its way between two rooms, which takes
under a millisecond for 16 such teams in 900 rooms. [hosts/c/debrief.h](hosts/c/debrief.h) puts a
timeline into words.

## How it decides
- **Air.** Pressure falls from a person's last reading at their planned rate, or at the fastest that
  they've been measured at, if that's higher. Someone who speeds up isn't noticed until their next
  reading, so set the planned rate, the interval and the reserve with that in mind.
- **The way out** is the quickest open route from the team's last checkpoint, plus the longest
  passage that begins there, since the team may be anywhere along it.
- **Relief time** is `relief_delay`, plus that same walk inward.
- **Turn-back time** is when the first member will be down to the reserve, less the way out and the
  relief time.
- **Someone is left behind** from `reading_grace` seconds after the first check-out from a team that's
  inside, until its last member checks out. No checkpoint or reading ends or restarts that count.
  Meanwhile the team's call for relief, whatever the reason, leads to the last checkpoint inside that
  it reported, or to the outside if there was none. That's only where the search starts: the library
  doesn't know where they are.
- **Calls for relief are listed, and offered teams, in three groups:** those with a route, then those
  with none, and last those for low air whose team's last checkpoint is the outside. Within a group,
  the crew whose air runs out soonest comes first.
- **The team that's offered** is the first, in order of check-in, that can reach the crew and isn't
  offered already. One ready team is always kept back. A team can reach a crew if it wouldn't be
  called out for time on the way: sent now, breathing as planned, and reporting each checkpoint of the
  route on time, up to and including the last. If there's no route, any ready team will do. A team
  that's passed over still stands by, and the officer may send any ready team.
- **A relief team counts as on its way** only while it can reach the crew, whether or not it was
  offered. That's judged as for an offer, but by its estimated air, along the route from its last
  checkpoint. It's taken to finish the first leg that passage's time after it last reported a
  checkpoint (or else went in), or now if that's later. With no route, or no legs, it counts unless it
  has been called out. The call names the first to have gone in of those that count, and if none does,
  it's served as if nobody had been sent. No team is called out for this, and one can count again.
- **The route ahead,** which `status` gives each team inside, is the quickest open route from its last
  checkpoint to its job's place, or, for a relief team, to where a call for its crew would lead. It has
  no legs once the team is there. There's none if the team has been called out, is neither on a job nor
  relief, or has no open route there. A team that a call shows as on its way has that call's route.
  Direct teams by `route_ahead`, and not by the route that they set out with: no call or timeline entry
  says that it has changed, so read it again after each report, and before each leg.

| Call | When | Until |
|-|-|-|
| `read_gauge` | A reading is due, or the team has missed a radio check. | One is accepted. After a missed check, until any reading or checkpoint of the team's is accepted. |
| `withdraw` | The team's time is up, it's cut off or out of contact, a reading is overdue, no standby team is left and it didn't go in as relief, a member has checked out, its relief is over, its job is closed, or it has handed its job over. The call gives the first of those that holds. | Its last member checks out. |
| `relieve` | The team is cut off or out of contact, someone is left behind, or it's the last second at which relief would arrive before someone's reserve. The call gives the first of those that holds. | None of those holds. |
| `take_over` | An open job's due time has come, or it has none. | Its due time is ahead, or it's closed. |
| `ready_teams` | A call for relief names nobody, a call to take over has a route and names nobody, or a team is inside and none is ready. It asks for one team for each such call, and one more if none is ready. | None of those holds. |

Calls are listed in the order `relieve`, `take_over`, `ready_teams`, `withdraw`, `read_gauge`.

## Correcting a reading
```c
REPORT(300, reading, {.tally = 11, .bar = 216});  // The trainee said 261.
REPORT(320, reading_corrected, {.tally = 11, .bar = 261, .read_at = 300});
```

`reading_corrected` gives the right figure, higher or lower, for that person's latest accepted reading
since going in, and `read_at` is the second of that reading. From then on their air and rate, the
turn-back time, any job's due time and the calls go by that figure. The timeline keeps both reports.

| It's refused as | If (the first that holds) |
|-|-|
| `unknown_tally` | They aren't on the board. |
| `nothing_to_correct` | They're waiting outside, or have had no reading accepted since going in. |
| `not_latest_reading` | `read_at` isn't the time of their latest accepted reading. |
| `doubtful_reading` | The figure isn't lower than the reading before the mistyped one, or, if there's none, than the pressure that they went in with. |

- **The reading keeps its time,** and may be corrected again, even to the same figure.
- **A team that has been called out stays called out,** even if only the slip caused that.
- **Readings that were refused meanwhile stay refused.** If the slip itself was refused, give the right
  figure as a new `reading`.
- **It comes from the officer,** so it answers no call for a reading, and ends no run of missed checks.

## Jobs
A job is work that has to go on at one place for longer than a cylinder lasts, such as holding a hose.
The library calls for each fresh team in time to be there before the last turns back.

```c
REPORT(0, job_opened, {.place = 1, .work_seconds = 300});  // Calls for a team to take over.
REPORT(0, assigned, {.team = 1, .place = 1});              // Sends team 1 in, and ends that call.
REPORT(3000, job_closed, 1);                               // Calls the job's teams out.
```

| Report | What it does | It's refused as |
|-|-|-|
| `job_opened` | Opens a job at a place, which names it. `work_seconds` is the least stay that's worth sending a team for. | `unknown_place`, or `bad_job` for the outside, a stay of 0 or a place with an open job. |
| `assigned` | Puts a team on a job, and sends it in if it isn't inside. It needn't be the team that was offered. | `unknown_job`. Then `team_not_free`, if the team is inside and has been called out, went in as relief or has a job. If it isn't inside, as `sent_in` would be. |
| `job_closed` | Ends the job, and calls its teams out as `job_done`. | `unknown_job`. |

- **The current team** is the last assigned to the job that's still inside and hasn't been called out,
  whether or not it has arrived.
- **The due time** is the earlier of that team's turn-back time and the one that it would have at the
  job's place, less the relief time for that place. There's none without a current team and an open
  route. `status` shows both, and the timeline has a `job_retimed` entry when either changes.
- **A call to take over** has the quickest open route from the outside. It ends once a team with time
  in hand is assigned, so from then on use that team's `route_ahead`. Jobs are listed, and offered
  teams, in the order that they were opened, after relief has been served.
- **The team that's offered** is the first, in order of check-in, that isn't offered already, can reach
  the place as a relief team must, and would then have `work_seconds` until its turn-back time. One
  ready team is still kept back. With no route, nobody is offered.
- **A team is called out as `handed_over`** once one that was assigned to the job later has the job's
  place as its last checkpoint, and isn't itself called out. Its own turn-back time holds whether or not
  anyone comes.

## Limits
- **A fall in under a minute counts as if it took a minute,** so 10 bar in 20 seconds is planned for
  as 10 bar a minute, and not 30.
- **Any lower reading is believed,** so a sticking gauge that drops 1 bar in 5 minutes earns nearly
  5 minutes.
- **A missed reading can hide a hard spell,** which the next one averages away. The team is called out
  when the grace ends, but its relief is timed by the lower rate.
- **A team is taken to be on its last checkpoint's side of a blockage.** If it's beyond, its way out
  is wrong, and no relief is called for that until it reports a checkpoint or goes silent.
- **Whether a team can reach a crew goes by its planned rates.** A reading on the way, even one that's
  only rounded down, can still call out a team that had little to spare.
- **A job counts as covered wherever its current team is.** No call is made if that team never gets
  there, or wanders off, until its due time.
- **A job's stay needn't cover the next changeover.** With a short stay and small sets, a team's due
  time can be past as soon as it's assigned. The call to take over then goes on, and offers the next
  team, until only the one that's kept back is left. So give a job a `work_seconds` that's longer than
  the relief time for its place. Even that may not be enough if a checkpoint on the way has a long
  passage, since each team's report of it can call for the next.
- **Only the latest reading can be corrected.** A slip that's noticed after the next accepted reading
  stays in that person's measured rate.
- **A correction takes back no withdrawal,** and a large slip calls the team out at once.
- **A slip made outside can't be corrected** once the team has gone in. Until then a new reading
  replaces it, but a low one for the only standby team has already called teams out.
- **A check-out can't be undone.** That person's air is forgotten, even if they're still deep inside.
  Relief is called after the grace, unless the rest of the team has checked out by then.
- **A refused reading doesn't count as hearing from the team,** so its run of missed checks goes on.
- **One member's answer ends a call for relief for silence,** though the others never answer. A relief
  team stays inside, and still has its route ahead.
- **A team is offered for where the call leads now,** even if the search is about to move further in.
- **Offers aren't swapped between calls.** A crew can go without a team, though sharing the teams out
  another way would have served every crew.
- **A team that has never reported a checkpoint counts as at the outside,** so its call for low air is
  served last.
- **A refused report still moves the clock.** If its time is far ahead, that makes every call that would
  be due by then, and true reports are refused until then.
- **Relief can be called for a team that's walking out on time,** when it reports a checkpoint that has a
  long passage.

## What's proved
These hold for every sequence of calls from C. They're about the library's estimates as of your last
`advance` or `report`, and take the readings and checkpoints as true.

**Air and turn-back times**
- A person's air starts running when their team is sent in, from their last pressure and at their
  planned rate. After that only a reading of their own, or its correction, changes it. The reading has
  to be lower than their last, and counts from the second that it came.
- A reading never lowers a rate, and raises it just enough to account for the gauge's fall from
  each earlier reading. A fall in under a minute counts as if it took a minute.
- After a correction, a person's estimated air and rate are exactly what the right figure would have
  given. It changes only the reading whose time it gives, and nobody else's air. A refused one changes
  nobody's.
- A correction is accepted exactly if the person is inside, it gives the time of their latest accepted
  reading since going in, and the figure would have been believed in that reading's place. It ends no
  run of missed checks.
- Time passing, a missed radio check or a refused report moves no turn-back time.
- At a team's turn-back time every member has air for the way out and the relief time, above the
  reserve. A second later, one of them wouldn't. But a report can move that time into the past, and the
  team is then called out with less air than that.

**Routes**
- The way out is the quickest open route plus the longest passage at the checkpoint. A team is cut
  off only if there's no open route at all.
- A call's route leads where the call says, leg by leg, in the time that it says, and uses no passage
  that's reported blocked and not yet cleared. A call has no route only if there is none.
- The same goes for the route ahead of a team that's on a job or is relief, until it's called out. No
  other team has one. A relief team that a call shows as on its way has that call's route.
- Every route is the quickest, except perhaps one between two rooms for a relief team that a call shows
  as on its way. This rests on the proofs that come with Stet's graph library.

**The board**
- A report is refused exactly if its time is in the past, it assigns a team that has been called out,
  or it breaks a rule of the board, such as by naming an unknown tally. `Board.accepts` in
  src/board.stet lists those rules.
- An accepted report has its own effect on the teams and jobs, and no other. A refused one changes no
  team or job, though it can still move the clock and so bring on calls.
- Whenever a team goes in, another is outside, with at least two people who all have the entry
  pressure. That needn't be enough air to reach the team inside.
- No team or person is on the board twice.
- Everyone who is checked in shows in `status` until a report checks out their own tally, and
  `status` shows the estimates and times above.

**Calls,** as the table under [How it decides](#how-it-decides) gives them
- A team has a call to withdraw whenever one of the table's reasons holds. The reason that it gives
  was true when it was made. The call isn't taken back while the team is inside, even by a correction.
- A reading is called for exactly when the table says, and so is relief, with a true reason. That
  includes when someone counts as left behind, and where the search for them starts.
- Once a team inside has been partly checked out for the grace, there's a call for relief for it.
- A team that's offered as relief is ready and is offered only once, and another would be left if
  all of them were sent. A call for relief names nobody only if there's at most one ready team left to
  offer, or none of those left can reach the crew.
- Calls for relief are listed in the order of their groups and then of their air, and none goes
  without a team while a later one is offered a team that could reach it.
- A team that's offered with a route, if it's sent at once and reports each checkpoint on time, is
  short of its turn-back time all the way, going by its planned rates and the passages as they are.
  That holds while the call's route keeps the same end.
- A team that's shown as on its way was sent to that crew, and hasn't been called out. By its estimated
  air, and the times that [How it decides](#how-it-decides) gives its legs, it would be short of its
  turn-back time all along the call's route. Nothing is asked of its air if there's no route, or no legs.

**Jobs**
- Every open job has either a call to take over, or a current team whose due time is still ahead. The
  calls are in the order that the jobs were opened, and `status` shows each job's true current team and
  due time.
- A team that's offered for a job is ready, isn't offered for anything else, and by its planned rates
  can get there and stay for `work_seconds`. Another would be left if every offered team were sent.
- A call to take over names nobody only if it has no route, or relief and the earlier jobs have left at
  most one ready team, or none that could get there and stay.
- A team is called out once a later one on its job, not called out, has the job's place as its last
  checkpoint. No team is called out as handed over otherwise.
- No job puts off a withdrawal: opening, assigning and closing change nobody's air or checkpoint inside,
  and every other reason to withdraw holds for a team with a job as for any other.
- Relief comes first: no call for it goes without a team because that team is offered for a job. But a
  team that has been assigned is inside, so jobs can leave none to offer as relief.

**The timeline**
- Every report is on it. It's in order of time, and is only ever added to.
- Read from its start, it gives exactly the calls that stand.

Nothing overflows or is read out of range. Two things in `advance` and `report` are checked at run
time instead, and would end the process: that the counts of missed radio checks and of assignments stay
under 2^56, and the graph library's own assumptions in its search between two rooms.

## What's only tested
- That a route between two rooms, for a relief team that's on its way, is the quickest. It comes from a
  search that isn't proved, so its legs are checked on every call, and the proved search is used if
  they're wrong.
- Which plans and procedures are refused, and the reason that a refusal gives.
- The order of the teams in `status`, of the other calls and of calls for relief that tie, and that an
  empty team leaves the board.
- Calls for more teams, and which reason a call gives if several hold.
- That a call shows the first relief team that counts as on its way, if any does, and that the team
  that's offered is the first in line of those that could be, for relief or for a job.
- That a team which is offered and really sent, or is shown as on its way, arrives if it follows its
  route ahead. Where routes are equally quick, that keeps to the one that was offered.
- That a whole drill with jobs has the same calls for relief as one that sends the same teams in
  without jobs.
- That a whole drill goes on after a correction as it would have with the right figure, if it then has
  the same calls to withdraw.
- That a job's place is never left empty, if each call is answered within the relief delay, the teams
  keep to their plan, and the stay is long enough to send for the next.
- The timeline's turn-back and due times, the order of its entries within a second, whether a call is
  entered as new or revised, and that it has no needless entries.
- That trainees who obey get out with their reserve: in the test house if they breathe steadily at up
  to three times the plan, and in generated buildings, with air to wait for relief, if they keep to
  the plan.
- That losing the same air sooner never gives a team more time.
- The C callers. One drill has 50 teams in 900 rooms for an hour, and takes about a second, with 25
  jobs or none.

tests/model.tests generates buildings, procedures and drills with teams of up to four, and compares
every refusal, call, status and timeline entry with a plain model's. test/hosts.sh builds the library,
and runs the C tests and the simulator.
