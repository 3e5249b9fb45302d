# Breathing air drill controller
A library for a drill simulator in C. The simulator keeps the clock, and reports gauge readings,
checkpoints, missed radio checks and blocked passages. The library estimates each trainee's air,
says when each team must turn back, calls for readings, withdrawals and relief, and keeps a timeline
for the debriefing. It's for training drills, and its times are only as good as the readings.

## Build and run

    stet build --lib c drill.stet -o dist/c
    cc -O2 -iquote dist/c hosts/c/simulator.c dist/c/libdrill.a -pthread -o dist/simulator
    dist/simulator

That plays a drill with a heavy breather, a collapse and a rescue, and prints
[its debriefing](hosts/c/debrief.txt). To ship the library, write `release` in place of `build`.

## Calling it
dist/c/drill.h describes every type. This prints `Turn back at 2130 s` and `Withdraw team 1`.

```c
#include <stdio.h>
#include "drill.h"

#define REPORT(now, what, ...) \
  drill_Drill_report(&drill, now, &(drill_Report){.kind = drill_Report_##what, .what = __VA_ARGS__})

int main(void) {
  drill_Passage door = {.from = 0, .to = 1, .seconds = 90};  // Place 0 is outside.
  drill_Procedure procedure = {.reserve_bar = 60, .entry_bar = 240, .relief_delay = 90,
                               .reading_interval = 300, .reading_grace = 60, .missed_check_limit = 2};
  drill_DrillOrBadPlanOrBadProcedure made = drill_Drill_new(2, (drill_PassageSlice){&door, 1}, &procedure);
  if (made.kind != drill_DrillOrBadPlanOrBadProcedure_ok) return 1;
  drill_Drill drill = made.ok;

  for (uint32_t team = 1; team <= 2; team++) {
    drill_Wearer pair[] = {
      {.tally = team * 10 + 1, .bar = 300, .cylinder_ml = 6000, .litres_per_minute = 36},
      {.tally = team * 10 + 2, .bar = 300, .cylinder_ml = 6000, .litres_per_minute = 30},
    };
    if (REPORT(0, checked_in, {.team = team, .wearers = {pair, 2, 0}}).kind != drill_NothingOrRefusal_ok) return 1;
  }
  if (REPORT(0, sent_in, 1).kind != drill_NothingOrRefusal_ok) return 1;  // Team 2 stands by.

  drill_Status status = drill_Drill_status(&drill);
  drill_TimingOrNone timing = status.inside.data[0].timing;  // None if they're cut off.
  if (timing.is_some) printf("Turn back at %lld s\n", (long long)timing.value.turn_back_at);
  drill_drop_Status(&status);

  for (uint32_t now = 1; now <= 360; now++) drill_Drill_advance(&drill, now);  // No reading comes.

  drill_CallList calls = drill_Drill_calls(&drill);
  for (size_t i = 0; i < calls.size; i++) {
    if (calls.data[i].kind == drill_Call_withdraw) printf("Withdraw team %u\n", calls.data[i].withdraw.team);
  }
  drill_drop_CallList(&calls);
  drill_drop_Drill(&drill);
}
```

| `drill_Drill_…` | What it does |
|-|-|
| `new` | Takes the building's plan and the academy's numbers. |
| `advance` | Moves the clock. Call it every second, since calls are only made when you call. |
| `report` | Moves the clock, and takes one event. It returns a refusal if it can't accept it. |
| `calls` | Returns what the officer has to do now. |
| `status` | Returns everyone on the board, with their air and their team's times. |
| `timeline` | Returns the reports, refusals, turn-back times and calls so far. |

Free what the last three return with their `drill_drop_…` functions, and use a drill from one thread
at a time. A bad number is refused, but a `kind` that doesn't exist, or running out of memory, ends
the process. [hosts/c/debrief.h](hosts/c/debrief.h) puts a timeline into words.

## How it decides
- **Air.** Pressure falls from a person's last reading at their planned rate, or at the fastest that
  they've been measured at, if that's higher. Someone who speeds up isn't noticed until their next
  reading, so set the planned rate, the interval and the reserve with that in mind.
- **The way out** is the quickest open route from the team's last checkpoint, plus the longest
  passage that begins there, since the team may be anywhere along it.
- **Relief time** is `relief_delay`, plus that same walk inward.
- **Turn-back time** is when the first member will be down to the reserve, less the way out and the
  relief time.

| Call | When | Until |
|-|-|-|
| `read_gauge` | A reading is due, or the team has missed a radio check. | It's given. After a missed check, until the team is heard from. |
| `withdraw` | The team's time is up, it's cut off or out of contact, a reading is overdue, no standby team is left, a member has checked out, or its relief job is over. | Its last member checks out. |
| `relieve` | The team is cut off or out of contact, or it's the last second at which relief would arrive before someone's reserve. | None of those holds. |
| `ready_teams` | Too few teams are ready to send every relief and keep one standing by. | There are enough. |

## What's proved
These hold for every sequence of calls from C.
- By the estimates, at a team's turn-back time every member has air for the way out and the relief
  time, above the reserve. A second later, one of them wouldn't. That's the time that `status` shows.
- Time passing, a missed radio check or a refused report moves no turn-back time. While someone is
  inside, their estimate is only changed by a reading of their own, which has to be lower than their
  last and never lowers their rate.
- Whenever a team goes in, another is outside, with at least two people who all have the entry
  pressure.
- Everyone who is checked in shows in `status` until a report checks out their own tally.
- A team that's out of time, cut off or without a standby team has a call to withdraw, and no such
  call is taken back while the team is inside.
- A team that's cut off, out of contact or at the last second for relief has a call for relief.
- No standing call's route uses a passage that's reported blocked and not yet cleared.
- Every report and every standing call is on the timeline, which is only ever added to.
- Nothing overflows or is read out of range. Four assumptions about the building's routes and size
  are checked at run time instead, and would end the process.

## What's only tested
- The estimates' inputs: measuring a breathing rate, and finding the quickest route and the way out.
- That a fair report is accepted and has its effect, and that no call is made without cause.
- Calls for readings and for more teams, the other reasons to withdraw, and who is sent as relief.
- The order of the timeline, and its turn-back times and ended calls.
- That trainees who breathe steadily at up to three times the plan, and obey, get out of the test
  house with their reserve.
- The C callers. One drill has 50 teams in 900 rooms for an hour, and takes under a second.

Generated drills are compared with a plain model in tests/model.tests. test/hosts.sh builds the
library, and runs the C tests and the simulator.
