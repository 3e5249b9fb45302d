// A small drill simulator. It keeps the clock, plays the trainees, does what the library calls for,
// and prints the debriefing. It plays two drills.
//
// A rescue: team 1 searches the cellar, where one of them breathes far harder than planned. The way
// that they came in is blocked behind them, and on the way out they stop on the stairs and go
// silent.
//
// A changeover: the same team holds a hose in the cellar, until team 2 takes over from them.
#include <string.h>

#include "debrief.h"
#include "drill.h"

#define COUNT(array) (sizeof(array) / sizeof *(array))

enum { OUTSIDE, HALL, STAIRS, CELLAR, YARD };
static const char *const places[] = {"outside", "hall", "stairs", "cellar", "yard"};

enum { FRONT_DOOR, HALLWAY, CELLAR_STEPS, SIDE_GATE, BACK_DOOR };
static const drill_Passage passages[] = {
  [FRONT_DOOR] = {.from = OUTSIDE, .to = HALL, .seconds = 30},
  [HALLWAY] = {.from = HALL, .to = STAIRS, .seconds = 40},
  [CELLAR_STEPS] = {.from = STAIRS, .to = CELLAR, .seconds = 50},
  [SIDE_GATE] = {.from = OUTSIDE, .to = YARD, .seconds = 60},
  [BACK_DOOR] = {.from = YARD, .to = STAIRS, .seconds = 60},
};

static const drill_Procedure procedure = {
  .reserve_bar = 55,
  .entry_bar = 240,
  .relief_delay = 90,
  .reading_interval = 300,
  .reading_grace = 60,
  .missed_check_limit = 2,
};

enum { CYLINDER_ML = 6800, PLANNED_LITRES_PER_MINUTE = 50, RADIO_RETRY_SECONDS = 45 };
enum { COLLAPSE_AT = 420, HOSE_STAY = 300, HOSE_DONE_AT = 840, LONGEST_DRILL = 3600 };

typedef struct {
  uint32_t tally;
  double bar, litres_per_minute;
} Trainee;

typedef struct {
  uint32_t id;
  Trainee pair[2];
  bool is_inside, has_job, is_down, falls_on_stairs;
  uint32_t heading_for, seconds_to_go;
} Team;

static const Team roster[] = {
  {.id = 1, .pair = {{11, 300, 45}, {12, 290, 80}}},
  {.id = 2, .pair = {{21, 300, 55}, {22, 280, 50}}},
  {.id = 3, .pair = {{31, 295, 40}, {32, 300, 60}}},
};

static Team teams[COUNT(roster)];
static drill_Drill drill;
static uint32_t now;

// Returns whether the report was accepted. One that's refused shows in the debriefing.
static bool report(drill_Report what) {
  return drill_Drill_report(&drill, now, &what).kind == drill_NothingOrRefusal_ok;
}

#define REPORT(what, ...) report((drill_Report){.kind = drill_Report_##what, .what = __VA_ARGS__})

static Team *team_with_id(uint32_t id) { return &teams[id - 1]; }

static void check_in(const Team *team) {
  drill_Wearer wearers[2];
  for (int i = 0; i < 2; i++) {
    wearers[i] = (drill_Wearer){
      .tally = team->pair[i].tally,
      .bar = (uint16_t)team->pair[i].bar,
      .cylinder_ml = CYLINDER_ML,
      .litres_per_minute = PLANNED_LITRES_PER_MINUTE,
    };
  }
  REPORT(checked_in, {.team = team->id, .wearers = {wearers, 2, 0}});
}

// A team finishes the passage that it's in before it takes another.
static void set_off(Team *team, drill_Leg leg) {
  if (team->seconds_to_go > 0 || team->is_down) return;
  team->heading_for = leg.to;
  team->seconds_to_go = passages[leg.passage].seconds;
}

static void live_one_second(Team *team) {
  for (int i = 0; i < 2; i++) {
    team->pair[i].bar -= team->pair[i].litres_per_minute / 60 / (CYLINDER_ML / 1000.0);
  }
  if (team->seconds_to_go == 0 || --team->seconds_to_go > 0) return;

  REPORT(passed, {.team = team->id, .place = team->heading_for});
  if (team->falls_on_stairs && team->heading_for == STAIRS) team->is_down = true;
}

// Starts a team on the next leg of its route ahead. Returns whether it has arrived already.
static bool walk_ahead(Team *team) {
  bool has_arrived = false;
  drill_Status status = drill_Drill_status(&drill);
  for (size_t i = 0; i < status.inside.size; i++) {
    const drill_TeamStatus *shown = &status.inside.data[i];
    if (shown->team != team->id || !shown->route_ahead.is_some) continue;
    const drill_LegList *legs = &shown->route_ahead.value.legs;
    if (legs->size > 0) set_off(team, legs->data[0]);
    else has_arrived = true;
  }
  drill_drop_Status(&status);
  return has_arrived;
}

static void walk_to_jobs(void) {
  for (size_t i = 0; i < COUNT(teams); i++) {
    if (teams[i].has_job) walk_ahead(&teams[i]);
  }
}

// The officer is too quick, and is refused until there's a standby team.
static void begin_rescue(void) {
  check_in(&teams[0]);
  REPORT(sent_in, 1);
  check_in(&teams[1]);
  check_in(&teams[2]);
  teams[0].is_inside = REPORT(sent_in, 1);
}

// A script is what happens whatever the library says.
static void rescue_script(void) {
  Team *first = team_with_id(1);
  if (now == 0) set_off(first, (drill_Leg){.passage = FRONT_DOOR, .to = HALL});
  if (now == 30) set_off(first, (drill_Leg){.passage = HALLWAY, .to = STAIRS});
  if (now == 70) set_off(first, (drill_Leg){.passage = CELLAR_STEPS, .to = CELLAR});
  if (now == COLLAPSE_AT) first->falls_on_stairs = REPORT(blocked, HALLWAY);

  static uint32_t seconds_down;
  if (first->is_down && ++seconds_down % RADIO_RETRY_SECONDS == 0) REPORT(missed_check, first->id);
}

static void begin_changeover(void) {
  for (size_t i = 0; i < COUNT(teams); i++) check_in(&teams[i]);
  REPORT(job_opened, {.place = CELLAR, .work_seconds = HOSE_STAY});
}

static void changeover_script(void) {
  if (now == HOSE_DONE_AT) REPORT(job_closed, CELLAR);
}

static void give_reading(uint32_t tally) {
  const Team *team = team_with_id(tally / 10);
  if (team->is_down) return;
  REPORT(reading, {.tally = tally, .bar = (uint16_t)team->pair[tally % 10 - 1].bar});
}

static void withdraw(const drill_Withdrawal *call) {
  Team *team = team_with_id(call->team);
  if (!call->route.is_some || team->seconds_to_go > 0) return;
  if (call->route.value.legs.size > 0) {
    set_off(team, call->route.value.legs.data[0]);
    return;
  }
  for (int i = 0; i < 2; i++) REPORT(checked_out, team->pair[i].tally);
  team->is_inside = false;
}

// This officer only moves a relief team while a call shows it as on its way.
static void relieve(const drill_Relief *call) {
  if (call->responder.kind == drill_Responder_send) {
    Team *team = team_with_id(call->responder.send);
    team->is_inside = REPORT(sent_to_relieve, {.team = team->id, .relieves = call->team});
  } else if (call->responder.kind == drill_Responder_on_its_way) {
    bool has_arrived = walk_ahead(team_with_id(call->responder.on_its_way));
    if (has_arrived) team_with_id(call->team)->is_down = false;
  }
}

static void take_over(const drill_TakeOver *call) {
  if (!call->team.is_some) return;
  Team *team = team_with_id(call->team.value);
  if (!REPORT(assigned, {.team = team->id, .place = call->place})) return;
  team->is_inside = team->has_job = true;
}

static void answer_calls(void) {
  drill_CallList calls = drill_Drill_calls(&drill);
  for (size_t i = 0; i < calls.size; i++) {
    const drill_Call *call = &calls.data[i];
    switch (call->kind) {
    case drill_Call_relieve: relieve(&call->relieve); break;
    case drill_Call_take_over: take_over(&call->take_over); break;
    case drill_Call_withdraw: withdraw(&call->withdraw); break;
    case drill_Call_read_gauge: give_reading(call->read_gauge); break;
    case drill_Call_ready_teams: break;  // There are no more trainees.
    }
  }
  drill_drop_CallList(&calls);
}

static bool is_anyone_inside(void) {
  drill_Status status = drill_Drill_status(&drill);
  bool is_anyone = status.inside.size > 0;
  drill_drop_Status(&status);
  return is_anyone;
}

// Returns whether everyone came out.
static bool play(void (*begin)(void), void (*script)(void)) {
  drill_DrillOrBadPlanOrBadProcedure made =
    drill_Drill_new(COUNT(places), (drill_PassageSlice){passages, COUNT(passages)}, &procedure);
  if (made.kind != drill_DrillOrBadPlanOrBadProcedure_ok) {
    fputs("The plan or the procedure was refused.\n", stderr);
    return false;
  }
  drill = made.ok;
  memcpy(teams, roster, sizeof teams);
  now = 0;
  begin();

  do {
    drill_Drill_advance(&drill, now);
    for (size_t i = 0; i < COUNT(teams); i++) {
      if (teams[i].is_inside) live_one_second(&teams[i]);
    }
    script();
    answer_calls();
    walk_to_jobs();
  } while (++now < LONGEST_DRILL && is_anyone_inside());

  print_debrief(&drill, places);
  bool is_everyone_out = !is_anyone_inside();
  drill_drop_Drill(&drill);
  return is_everyone_out;
}

int main(void) {
  if (!play(begin_rescue, rescue_script)) return 1;
  printf("\n");
  return play(begin_changeover, changeover_script) ? 0 : 1;
}
