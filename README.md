# Breathing air drill controller
Firefighting trainees enter a practice building in teams, breathing from cylinders that empty at very
different rates. This library tells their training officer when each team must turn back, and when to
send help. Your simulator, in C, keeps the clock and reports what happens. The library answers with
things for the officer to do, and keeps a timeline for the debriefing. It's for training drills, and
its times are only as good as the readings.

## The trade's words
- A **tally** is the numbered tag that stands for one person. People **check in** by putting their
  tallies on the officer's **board**, and **check out** by collecting them.
- A building has **places**, joined by **passages**. Place 0 is the outside. A team's **checkpoint** is
  the place that it last reported, and a **leg** is one passage of a route.
- A **reading** is the pressure on someone's gauge, in bar. The **reserve** is the pressure that nobody
  should go below. The **grace** is how long a reading, or the rest of a team's check-out, may be late.
- A waiting team is **ready** if it has at least two people, who all have the entry pressure. It's then
  a **standby** team, in case others need help. No team may go in unless another stands by.
- A team is **inside** from when it's sent in until its last member checks out, even if it's back at the
  door. It's **cut off** if it has no open route out.
- **Relief** is a team that's sent to rescue another.
- A **job** is work at one place that outlasts a cylinder, such as holding a hose.
- A **call** is something that the officer has to do. A call to withdraw a team **calls it out**, and a
  call that names a team to send **offers** it.

## Running a drill from C
Save this as example.c. Team 1 goes in, and is called out because it never gives a reading.

```c
#include <stdio.h>
#include "drill.h"

#define REPORT(now, what, ...) \
  drill_Drill_report(&drill, now, &(drill_Report){.kind = drill_Report_##what, .what = __VA_ARGS__})

int main(void) {
  drill_Passage door = {.from = 0, .to = 1, .seconds = 90};
  drill_Procedure procedure = {.reserve_bar = 60, .entry_bar = 240, .relief_delay = 90,
                               .reading_interval = 300, .reading_grace = 60, .missed_check_limit = 2};
  drill_DrillOrBadPlanOrBadProcedure made = drill_Drill_new(2, (drill_PassageSlice){&door, 1}, &procedure);
  if (made.kind != drill_DrillOrBadPlanOrBadProcedure_ok) return 1;
  drill_Drill drill = made.ok;

  for (uint32_t team = 1; team <= 2; team++) {
    drill_Wearer pair[] = {
      {.tally = team * 10 + 1, .bar = 300, .cylinder_ml = 6000, .litres_per_minute = 36},
      {.tally = team * 10 + 2, .bar = 300, .cylinder_ml = 6000, .litres_per_minute = 30},
    };
    if (REPORT(0, checked_in, {.team = team, .wearers = {pair, 2, 0}}).kind != drill_NothingOrRefusal_ok) return 1;
  }
  if (REPORT(0, sent_in, 1).kind != drill_NothingOrRefusal_ok) return 1;  // Team 2 stands by.

  drill_Status status = drill_Drill_status(&drill);
  drill_TimingOrNone timing = status.inside.data[0].timing;  // None if they're cut off.
  if (timing.is_some) printf("Turn back at %lld s\n", (long long)timing.value.turn_back_at);
  drill_drop_Status(&status);

  for (uint32_t now = 1; now <= 360; now++) drill_Drill_advance(&drill, now);

  drill_CallList calls = drill_Drill_calls(&drill);
  for (size_t i = 0; i < calls.size; i++) {
    if (calls.data[i].kind == drill_Call_withdraw) printf("Withdraw team %u\n", calls.data[i].withdraw.team);
  }
  drill_drop_CallList(&calls);
  drill_drop_Drill(&drill);
}
```

Build it and run it from the project's folder. To ship the library, write `release` in place of `build`.

```sh
stet build --lib c drill.stet -o dist/c
cc -O2 -iquote dist/c example.c dist/c/libdrill.a -pthread -o dist/example
dist/example
```

It prints:

```text
Turn back at 2130 s
Withdraw team 1
```

dist/c/drill.h describes every type, report and refusal. [hosts/c/simulator.c](hosts/c/simulator.c)
builds the same way. It plays a rescue and a job, and prints [their debriefings](hosts/c/debrief.txt)
with [hosts/c/debrief.h](hosts/c/debrief.h), which puts a timeline into words.

| `drill_Drill_…` | What it does |
|-|-|
| `new` | It takes the building's plan and the academy's numbers. |
| `advance` | It moves the clock. Call it every second, since the library only acts when you call. |
| `report` | It moves the clock, and accepts or refuses one event. |
| `calls` | It returns what the officer has to do now. |
| `status` | It returns everyone on the board, with their air, times and routes, and the open jobs. |
| `timeline` | It returns the reports, refusals and calls so far, and each turn-back time, job's team and due time, when it's first set and whenever it changes. |

Free what the last three return with their `drill_drop_…` functions, and use a drill from one thread
at a time.

## The rules
[NOTES.md](NOTES.md) has a few smaller ones.

### Air and time
A person's air starts running when their team is sent in. It falls from their last reading, as of the
second that it came, at their planned rate or at the fastest that was measured between any two of their
readings, if that's higher. The pressure that they went in with counts as a reading. A reading from
inside that isn't lower than their last is refused, and counts as missing.

A team's **way out** is the quickest open route from its checkpoint, plus the longest passage that
begins there, since the team may be anywhere along it. Its **relief time** is `relief_delay` plus that
same walk inward. Its **turn-back time** is the last second at which every member has air for both,
above the reserve. A relief team has one too.

### Calls
Calls are listed in this table's order. Where several reasons hold, a call gives the first.

| Call | When it's made | When it ends |
|-|-|-|
| `relieve` | The team is cut off, it's out of contact, someone is left behind, or it's the last second at which relief would arrive before someone's reserve (`low_air`). | None of those holds. |
| `take_over` | An open job's due time has come, or it has none. | Its due time is ahead, or it's closed. |
| `ready_teams` | A call for relief names nobody, a call to take over has a route and names nobody, or a team is inside and none is ready. It asks for one team for each such call, and one more if none is ready. | None of those holds. |
| `withdraw` | The team is cut off, it's out of contact, its turn-back time has come, a reading is `reading_grace` late, no team stands by and it didn't go in as relief, a member has checked out, everyone that it went in to relieve has checked out, its job is closed, or it has handed over. | Its last member checks out. Until then it keeps its first reason, though its route is revised. |
| `read_gauge` | The person's last reading is `reading_interval` old, or their team has missed a radio check. | Their reading is accepted. After a missed check, it's enough that the team is heard from. |

A team is **out of contact** while it has missed `missed_check_limit` radio checks since it was last
heard from. Only an accepted reading or checkpoint counts as hearing from it.

Someone is **left behind** from `reading_grace` seconds after the first check-out from a team that's
inside, until its last member checks out. No checkpoint or reading ends or restarts that count.
Meanwhile the team's call for relief, whatever its reason, leads to the last checkpoint inside that it
reported, or to the outside if there was none. That's only where the search starts.

### Which team is sent
Calls for relief are listed and served in three groups: those with a route, those with none, and last
those for low air whose team's checkpoint is the outside. Within a group, the team whose air runs out
soonest comes first, and in a tie, the one that went in first. Jobs are served after relief, in the
order that they were opened.

Each call is offered the first ready team, in order of check-in, that isn't offered already and can
reach the place. One ready team is always kept back. A team that's passed over still stands by, and
the officer may send any ready team.

A team **can reach** a place if it wouldn't be called out for time on the way, were it sent now,
breathing as planned and reporting each checkpoint on time, including the last. For a job, it also has
to have the job's stay before its turn-back time. With no route, any ready team will do as relief, and
none is offered for a job.

A relief team that has gone in, offered or not, counts as **on its way** while it can reach the place
and hasn't been called out. That goes by its estimated air, along the route from its checkpoint. Its
first leg is taken to end that passage's time after it reported the checkpoint (or went in), or now if
that's later. With no route, or no legs, nothing is asked of its air. The call names the first to have
gone in of those that count, and if none does, it's served as if nobody had been sent. A team that
stops counting isn't called out for that, and may count again.

### Routes
Every route is the quickest open one, and is missing if there's none. A withdrawal's leads from the
team's checkpoint to the outside. A call for relief or to take over leads to the team or the job, from
the outside or else from the checkpoint of the team that's on its way.

`status` gives a `route_ahead` to just the teams that are relief or on a job, until they're called out.
It leads from the team's checkpoint to its job, or to where a call for relief would lead, and has no
legs once the team is there. A team that's shown as on its way has that call's route. Direct teams by
`route_ahead`, and read it again after each report and before each leg, since no call or timeline entry
says that it has changed.

### Jobs
The library calls for each fresh team in time to be there before the last turns back.

| Report | What it does | How it's refused |
|-|-|-|
| `job_opened` | It opens a job at a place, which names it. Its **stay**, `work_seconds`, is the least time that's worth sending a team for. | It's `unknown_place`, or `bad_job` for the outside, a stay of 0 or a place with an open job. |
| `assigned` | It puts a team on a job, and sends it in if it isn't inside. | It's `unknown_job`, or else `team_not_free` for a team inside that's called out, is relief or has a job. Any other team is refused as by `sent_in`. |
| `job_closed` | It ends the job. | It's `unknown_job`. |

A job's **current team** is the last assigned to it that's still inside and hasn't been called out,
whether or not it has arrived. The job's **due time** is the earlier of that team's turn-back time and
the one that it would have at the job, less the relief time for the job's place. There's none without
a current team and an open route.

A team **hands over** once one that was assigned to the job later, and isn't called out, has the job's
place as its checkpoint. Its own turn-back time holds whether or not anyone comes.

### Correcting a reading
`reading_corrected` gives the right figure, higher or lower, for a person's latest accepted reading, and
`read_at` is that reading's second. From then on, their air and rate are exactly what the right figure
would have given, and the times and calls follow. The reading keeps its time, and may be corrected
again, even to the same figure. The timeline keeps both reports. A correction comes from the officer,
so it answers no call for a reading.

| It's refused as | If this is the first that holds |
|-|-|
| `unknown_tally` | They aren't on the board. |
| `nothing_to_correct` | They're waiting outside, or have had no reading accepted since going in. |
| `not_latest_reading` | `read_at` isn't the time of their latest accepted reading. |
| `doubtful_reading` | The figure isn't lower than the reading before the mistyped one. |

## Limits
**Readings**
- Someone who speeds up isn't noticed until their next reading, so set the planned rate, the interval
  and the reserve with that in mind.
- A fall in under a minute counts as if it took a minute, so 10 bar in 20 seconds is planned for as 10
  bar a minute, and not 30.
- Any lower reading is believed, so a sticking gauge that drops 1 bar in 5 minutes earns nearly 5
  minutes.
- A missed reading can hide a hard spell, which the next one averages away. The team is called out when
  the grace ends, but its relief is timed by the lower rate.
- A report can move a turn-back time into the past, and the team is then called out with less air than
  it should have.

**Mistakes**
- A slip that's noticed after the next accepted reading stays in that person's measured rate.
- A large slip calls the team out at once, and a correction takes back no withdrawal.
- After a figure that's too low, true readings are refused until it's corrected, and they stay refused.
  If the slip itself was refused, give the right figure as a new `reading`.
- A slip made outside can't be corrected once the team has gone in. Until then a new reading replaces
  it, but a low one for the only standby team has already called teams out.
- A check-out can't be undone, and that person's air is forgotten, even if they're deep inside. No relief
  comes for them if the rest of the team checks out within the grace.
- A refused report still moves the clock. If its time is far ahead, that makes every call that would be
  due by then, and true reports are refused until then.

**Where a team is**
- A team is taken to be on its checkpoint's side of a blockage. If it's beyond, its way out is wrong,
  and no relief is called for that until it reports a checkpoint or goes silent.
- A team that has never reported a checkpoint counts as at the outside, so its call for low air is served
  last.
- Relief can be called for a team that's walking out on time, when it reports a checkpoint that has a
  long passage.

**Relief and offers**
- A standby team needn't have enough air to reach the team inside.
- An offer leaves no margin. A reading on the way, even one that's only rounded down, can call out a
  team that had little to spare.
- A team is offered for where the call leads now, even if the search is about to move further in.
- Offers aren't swapped between calls, so one can go without a team though another sharing would have
  served them all.
- One member's answer ends a call for relief for silence, though the others never answer. A relief team
  stays inside, and still has its route ahead.

**Jobs**
- A job counts as covered wherever its current team is. If that team never gets there, or wanders off,
  no call is made until the due time.
- A team that has been assigned is inside, so jobs can leave none to offer as relief.
- With a short stay and small cylinders, a team's due time can be past as soon as it's assigned. The call
  then goes on offering teams until only one is left. So make the stay longer than the relief time for
  the job's place. Even that may not be enough if a checkpoint on the way has a long passage, since each
  team's report of it can call for the next.

**The process**
- A bad number is refused, but a `kind` that doesn't exist, or running out of memory, ends the process.
- `status` searches the plan for each team that's on its way between two rooms, which takes under a
  millisecond for 16 such teams in 900 rooms.

## What's proved
These hold for every sequence of calls from C. They're about the library's estimates as of your last
`advance` or `report`, and take the readings and checkpoints as true.

- **Air and time** follow the rules above, with rates measured over at least a minute. So does the effect
  of a correction, and whether it's accepted. Only a person's own reading or its correction changes their
  estimate, and a reading never lowers a rate. Time passing, a missed radio check or a refused report
  moves no turn-back time.
- **Calls** to withdraw are made whenever the table says, and are never taken back. Calls for readings,
  for relief and to take over stand exactly when it says. Each reason is true, or for a withdrawal, was
  true when it was made. That covers who is left behind, and where the search starts.
- **Offers** go only to ready teams that can reach the place, each at most once, and one is kept back. A
  call names nobody only if those rules leave it no team, and it never loses one to a later call. Calls
  for relief are in the order of their groups and their air, and jobs are in theirs. A team that's shown
  as on its way was sent for that rescue, and meets the rule for counting.
- **Routes** lead where they should, in the time that they give, through no blocked passage, and are
  missing only when the rules say. A team that's shown as on its way has its call's route. All are the
  quickest, with one exception below. This rests on the proofs of Stet's graph library.
- **Jobs** have the right current team and due time, and no team is called out as handed over unless
  it has. No job puts off a withdrawal, or changes the air or checkpoint of anyone inside.
- **The board** has no team or person twice, lets no team in without a standby, and keeps everyone until
  their own tally is checked out. `status` shows them all, with their true estimates and times.
- **A report** is refused exactly if its time is in the past, it assigns a team that has been called out,
  or it breaks a rule of `Board.accepts` in src/board.stet. An accepted one has its own effect on the
  teams and jobs and no other, and a refused one has none.
- **The timeline** has every report, is in order of time, and is only ever added to. Read from its
  start, it gives exactly the calls that stand.
- **Nothing overflows** or is read out of range. Two things in `advance` and `report` are checked as they
  run instead, and would end the process: that the counts of missed radio checks and of assignments stay
  under 2^56, and the graph library's own assumptions in its search between two rooms.

## What's only tested
- **Routes.** The exception above is a route between two rooms for a relief team that's shown as on its
  way. It comes from a search that isn't proved, so its legs are checked on every call, and the proved
  search is used if they're wrong. Tests also show that a team which is offered and sent, or is on its
  way, really arrives by its route ahead, and that this keeps to the offered route in a tie.
- **Choices.** Tests cover which plans and procedures are refused, the reason for a refusal, which of
  several reasons a call gives, and calls for more teams. They also show that the team which is offered,
  or named as on its way, is the first that could be, and that one which counts is named.
- **Order.** Tests cover the order of the teams in `status`, of the other calls and of calls for relief
  that tie, and that an empty team leaves the board.
- **The timeline.** Tests cover its turn-back and due times, its order within a second, whether a call is
  entered as new or revised, and that it has no needless entries.
- **Safety.** Trainees who obey get out with their reserve in the test house, if they breathe steadily at
  up to three times the plan. In generated buildings they also have air to wait for relief, if they keep
  to the plan. Losing the same air sooner never gives a team more time.
- **Whole drills.** One with jobs has the same calls for relief as one that sends the same teams in
  without jobs. One goes on after a correction as it would have with the right figure, if it then has the
  same calls to withdraw. A job's place is never left empty, if each call is answered within the relief
  delay, the teams keep to their plan, and the stay is long enough to send for the next.
- **The C callers.** One drill has 50 teams in 900 rooms for an hour, and takes about a second, with 25
  jobs or none.

`stet prove` checks the proofs, and `stet test --scripts` runs the tests, the C callers and the example
above. tests/model.tests generates buildings, procedures and drills with teams of up to four, and
compares every refusal, call, status and timeline entry with a plain model's.
