// Tests the library through its C interface.
#include <stdio.h>
#include <stdlib.h>

#include "debrief.h"
#include "drill.h"

#define COUNT(array) (sizeof(array) / sizeof *(array))
#define EXPECT(condition)                                                     \
  do {                                                                        \
    if (!(condition)) {                                                       \
      fprintf(stderr, "%s:%d: failed: %s\n", __FILE__, __LINE__, #condition); \
      exit(1);                                                                \
    }                                                                         \
  } while (0)

// As in REPORT(&drill, 60, sent_in, 1).
#define REPORT(drill, now, what, ...) \
  drill_Drill_report(drill, now, &(drill_Report){.kind = drill_Report_##what, .what = __VA_ARGS__})

// A simulator may have stored these numbers, so new kinds and reasons go after them.
_Static_assert(drill_Report_checked_out == 8 && drill_Refusal_no_standby == 12, "renumbered");
_Static_assert(drill_Call_ready_teams == 1 && drill_Call_read_gauge == 3, "renumbered");
_Static_assert(drill_WithdrawalReason_relief_done == 6 && drill_Event_ended == 5, "renumbered");
_Static_assert(drill_Report_job_closed == 11 && drill_Refusal_unknown_job == 15, "renumbered");
_Static_assert(drill_Report_reading_corrected == 12, "renumbered");
_Static_assert(drill_Refusal_nothing_to_correct == 16, "renumbered");

static const drill_Procedure usual = {
  .reserve_bar = 60,
  .entry_bar = 240,
  .relief_delay = 90,
  .reading_interval = 300,
  .reading_grace = 60,
  .missed_check_limit = 2,
};

static const drill_Passage house[] = {
  {.from = 0, .to = 1, .seconds = 30}, {.from = 1, .to = 2, .seconds = 40},
  {.from = 2, .to = 3, .seconds = 50}, {.from = 0, .to = 4, .seconds = 60},
  {.from = 4, .to = 2, .seconds = 60},
};

static const char *const rooms[] = {"outside", "hall", "stairs", "cellar", "yard"};

static bool accepted(drill_NothingOrRefusal answer) {
  return answer.kind == drill_NothingOrRefusal_ok;
}

static bool refused(drill_NothingOrRefusal answer, int why) {
  return !accepted(answer) && answer.failed.kind == why;
}

static drill_Drill begin(uint32_t place_count, drill_PassageSlice passages) {
  drill_DrillOrBadPlanOrBadProcedure made = drill_Drill_new(place_count, passages, &usual);
  EXPECT(made.kind == drill_DrillOrBadPlanOrBadProcedure_ok);
  return made.ok;
}

// Team 1 has the tallies 11 and 12, and so on. They're planned to use a bar every 10 seconds.
static void check_in_pair(drill_Drill *drill, uint32_t now, uint32_t team) {
  drill_Wearer pair[] = {
    {.tally = team * 10 + 1, .bar = 300, .cylinder_ml = 6000, .litres_per_minute = 36},
    {.tally = team * 10 + 2, .bar = 300, .cylinder_ml = 6000, .litres_per_minute = 36},
  };
  EXPECT(accepted(REPORT(drill, now, checked_in, {.team = team, .wearers = {pair, 2, 0}})));
}

static void test_bad_setup_is_refused(void) {
  drill_PassageSlice passages = {house, COUNT(house)};
  drill_DrillOrBadPlanOrBadProcedure made = drill_Drill_new(6, passages, &usual);
  EXPECT(made.kind == drill_DrillOrBadPlanOrBadProcedure_failed);
  EXPECT(made.failed.kind == drill_BadPlanOrBadProcedure_BadPlan);
  EXPECT(made.failed.BadPlan.kind == drill_BadPlan_no_way_out);
  EXPECT(made.failed.BadPlan.no_way_out == 5);

  made = drill_Drill_new(5, passages, &(drill_Procedure){0});
  EXPECT(made.kind == drill_DrillOrBadPlanOrBadProcedure_failed);
  EXPECT(made.failed.kind == drill_BadPlanOrBadProcedure_BadProcedure);
}

// The passages are all zeros, so their memory is never touched and the first one is bad.
static void test_the_most_passages(void) {
  size_t most = (1 << 26) - 1;
  drill_Passage *zeros = calloc(most + 1, sizeof *zeros);
  EXPECT(zeros);
  for (size_t size = most; size <= most + 1; size++) {
    drill_DrillOrBadPlanOrBadProcedure made =
      drill_Drill_new(2, (drill_PassageSlice){zeros, size}, &usual);
    EXPECT(made.kind == drill_DrillOrBadPlanOrBadProcedure_failed);
    EXPECT(made.failed.BadPlan.kind ==
           (size > most ? drill_BadPlan_too_many_passages : drill_BadPlan_bad_passage));
  }
  free(zeros);
}

static void test_entry_and_check_out(void) {
  drill_Drill drill = begin(5, (drill_PassageSlice){house, COUNT(house)});
  check_in_pair(&drill, 0, 1);
  EXPECT(refused(REPORT(&drill, 0, sent_in, 1), drill_Refusal_no_standby));
  check_in_pair(&drill, 5, 2);
  EXPECT(accepted(REPORT(&drill, 10, sent_in, 1)));
  EXPECT(accepted(REPORT(&drill, 110, checked_out, 11)));
  EXPECT(refused(drill_Drill_advance(&drill, 109), drill_Refusal_clock_went_back));

  drill_Status status = drill_Drill_status(&drill);
  EXPECT(status.waiting.size == 1 && status.waiting.data[0].wearers.data[1].tally == 22);
  EXPECT(status.inside.size == 1);
  const drill_TeamStatus *team = &status.inside.data[0];
  EXPECT(team->timing.is_some && team->timing.value.turn_back_at == 2200);
  EXPECT(team->members.size == 1 && team->members.data[0].tally == 12);
  EXPECT(team->members.data[0].bar == 290);
  drill_drop_Status(&status);
  drill_drop_Drill(&drill);
}

static size_t count_calls(const drill_Drill *drill, int kind) {
  drill_CallList calls = drill_Drill_calls(drill);
  size_t count = 0;
  for (size_t i = 0; i < calls.size; i++) count += calls.data[i].kind == kind;
  drill_drop_CallList(&calls);
  return count;
}

// test/hosts.sh looks for the call in what this prints.
static void test_the_debriefing_of_someone_left_behind(void) {
  drill_Drill drill = begin(5, (drill_PassageSlice){house, COUNT(house)});
  for (uint32_t team = 1; team <= 3; team++) check_in_pair(&drill, 0, team);
  EXPECT(accepted(REPORT(&drill, 0, sent_in, 1)));
  EXPECT(accepted(REPORT(&drill, 30, passed, {.team = 1, .place = 1})));
  EXPECT(accepted(REPORT(&drill, 60, passed, {.team = 1, .place = 0})));
  EXPECT(accepted(REPORT(&drill, 70, checked_out, 11)));
  EXPECT(accepted(drill_Drill_advance(&drill, 130)));
  print_debrief(&drill, rooms);
  drill_drop_Drill(&drill);
}

// test/hosts.sh looks for the refusals, and the call that names nobody, in what this prints.
static void test_a_job_and_its_refusals(void) {
  drill_Drill drill = begin(5, (drill_PassageSlice){house, COUNT(house)});
  EXPECT(accepted(REPORT(&drill, 0, job_opened, {.place = 3, .work_seconds = 300})));
  for (uint32_t team = 1; team <= 2; team++) check_in_pair(&drill, 0, team);
  EXPECT(accepted(REPORT(&drill, 0, assigned, {.team = 1, .place = 3})));
  EXPECT(refused(REPORT(&drill, 1, job_opened, {.place = 4}), drill_Refusal_bad_job));
  EXPECT(refused(REPORT(&drill, 2, assigned, {.team = 1, .place = 3}), drill_Refusal_team_not_free));
  EXPECT(refused(REPORT(&drill, 3, job_closed, UINT32_MAX), drill_Refusal_unknown_job));

  drill_Status status = drill_Drill_status(&drill);
  EXPECT(status.jobs.size == 1);
  const drill_JobStatus *job = &status.jobs.data[0];
  EXPECT(job->place == 3 && job->work_seconds == 300);
  EXPECT(job->current_team.is_some && job->current_team.value == 1);
  EXPECT(job->due_at.is_some && job->due_at.value == 1710);
  const drill_RouteOrNone *ahead = &status.inside.data[0].route_ahead;
  EXPECT(ahead->is_some && ahead->value.seconds == 120 && ahead->value.legs.data[2].to == 3);
  drill_drop_Status(&status);
  print_debrief(&drill, rooms);
  drill_drop_Drill(&drill);
}

// test/hosts.sh looks for the correction, its new time and the refusals in what this prints.
static void test_a_correction_and_its_refusals(void) {
  drill_Drill drill = begin(5, (drill_PassageSlice){house, COUNT(house)});
  for (uint32_t team = 1; team <= 2; team++) check_in_pair(&drill, 0, team);
  EXPECT(accepted(REPORT(&drill, 0, sent_in, 1)));
  EXPECT(accepted(REPORT(&drill, 300, reading, {.tally = 11, .bar = 216})));
  EXPECT(refused(REPORT(&drill, 301, reading, {.tally = 11, .bar = 260}),
                 drill_Refusal_doubtful_reading));
  EXPECT(refused(REPORT(&drill, 302, reading_corrected, {.tally = 11, .bar = 300, .read_at = 300}),
                 drill_Refusal_doubtful_reading));
  EXPECT(refused(REPORT(&drill, 303, reading_corrected, {.tally = 12, .bar = 261, .read_at = 300}),
                 drill_Refusal_nothing_to_correct));
  EXPECT(refused(REPORT(&drill, 303, reading_corrected, {.tally = 11, .bar = 260, .read_at = 301}),
                 drill_Refusal_not_latest_reading));
  EXPECT(accepted(REPORT(&drill, 304, reading_corrected, {.tally = 11, .bar = 261, .read_at = 300})));

  drill_Status status = drill_Drill_status(&drill);
  const drill_MemberStatus *member = &status.inside.data[0].members.data[0];
  EXPECT(member->bar == 260 && member->millibars_per_second == 130 && member->read_at == 300);
  drill_drop_Status(&status);
  print_debrief(&drill, rooms);
  drill_drop_Drill(&drill);
}

// Nothing here may stop the process.
static void test_the_ends_of_every_range(void) {
  drill_Passage far[] = {{.from = 0, .to = 1, .seconds = UINT16_MAX}};
  drill_Procedure slow = {0, 1, UINT32_MAX, UINT32_MAX, UINT32_MAX, UINT32_MAX};
  drill_DrillOrBadPlanOrBadProcedure made = drill_Drill_new(2, (drill_PassageSlice){far, 1}, &slow);
  EXPECT(made.kind == drill_DrillOrBadPlanOrBadProcedure_ok);
  drill_Drill drill = made.ok;

  drill_Wearer odd[] = {
    {.tally = 0, .bar = UINT16_MAX, .cylinder_ml = 1, .litres_per_minute = UINT16_MAX},
    {.tally = UINT32_MAX, .bar = UINT16_MAX, .cylinder_ml = UINT16_MAX, .litres_per_minute = 1},
  };
  EXPECT(accepted(REPORT(&drill, 0, checked_in, {.team = UINT32_MAX, .wearers = {odd, 2, 0}})));
  check_in_pair(&drill, 0, 1);
  EXPECT(accepted(REPORT(&drill, 0, sent_in, UINT32_MAX)));
  EXPECT(accepted(REPORT(&drill, 0, reading, {.tally = UINT32_MAX, .bar = 0})));
  EXPECT(accepted(REPORT(&drill, 0, reading_corrected, {.tally = UINT32_MAX, .bar = UINT16_MAX - 1})));
  EXPECT(accepted(REPORT(&drill, UINT32_MAX, reading_corrected, {.tally = UINT32_MAX, .bar = 0})));
  EXPECT(accepted(REPORT(&drill, UINT32_MAX, passed, {.team = UINT32_MAX, .place = 1})));
  EXPECT(refused(REPORT(&drill, UINT32_MAX, blocked, UINT32_MAX), drill_Refusal_unknown_passage));
  EXPECT(count_calls(&drill, drill_Call_withdraw) == 1);
  EXPECT(count_calls(&drill, drill_Call_relieve) == 1);

  drill_Status status = drill_Drill_status(&drill);
  EXPECT(status.inside.data[0].members.data[0].bar == 0);
  EXPECT(status.inside.data[0].timing.value.turn_back_at < 0);
  drill_drop_Status(&status);

  for (uint32_t team = 2; team <= 3; team++) check_in_pair(&drill, UINT32_MAX, team);
  EXPECT(accepted(REPORT(&drill, UINT32_MAX, job_opened, {.place = 1, .work_seconds = UINT32_MAX})));
  EXPECT(accepted(REPORT(&drill, UINT32_MAX, assigned, {.team = 1, .place = 1})));
  EXPECT(count_calls(&drill, drill_Call_take_over) == 1);
  drill_drop_Drill(&drill);
}

// Far more than an academy has: 50 teams in a grid of 900 rooms, for an hour, a second at a time.
// Nobody comes out or gives a reading, so every call is made and keeps being revised. If there are
// jobs, the teams are shared among them.
static void test_a_large_drill(uint32_t jobs) {
  enum { SIDE = 30, ROOMS = SIDE * SIDE, TEAMS = 50, HOUR = 3600 };
  static drill_Passage grid[2 * ROOMS];
  size_t size = 0;
  for (uint32_t room = 0; room < ROOMS; room++) {
    if (room % SIDE > 0) grid[size++] = (drill_Passage){room, room - 1, 5 + room % 7};
    if (room >= SIDE) grid[size++] = (drill_Passage){room, room - SIDE, 5 + room % 5};
  }

  drill_Drill drill = begin(ROOMS, (drill_PassageSlice){grid, size});
  for (uint32_t team = 0; team <= TEAMS; team++) check_in_pair(&drill, 0, team);
  for (uint32_t team = 0; team < TEAMS; team++) EXPECT(accepted(REPORT(&drill, 0, sent_in, team)));
  for (uint32_t job = 1; job <= jobs; job++) {
    EXPECT(accepted(REPORT(&drill, 0, job_opened, {.place = job * 7, .work_seconds = 300})));
  }
  for (uint32_t team = 0; jobs > 0 && team < TEAMS; team++) {
    EXPECT(accepted(REPORT(&drill, 0, assigned, {.team = team, .place = (1 + team % jobs) * 7})));
  }
  for (uint32_t now = 1; now <= HOUR; now++) {
    EXPECT(accepted(REPORT(&drill, now, passed, {.team = now % TEAMS, .place = now * 7 % ROOMS})));
    if (now % 60 == 0) EXPECT(accepted(REPORT(&drill, now, blocked, now * 13 % size)));
  }

  EXPECT(count_calls(&drill, drill_Call_withdraw) == TEAMS);
  EXPECT(count_calls(&drill, drill_Call_relieve) == TEAMS);
  EXPECT(count_calls(&drill, drill_Call_read_gauge) == 2 * TEAMS);
  EXPECT(count_calls(&drill, drill_Call_take_over) == jobs);

  drill_EntryList timeline = drill_Drill_timeline(&drill, 0);
  size_t reports = 0;
  for (size_t i = 0; i < timeline.size; i++) {
    reports += timeline.data[i].event.kind == drill_Event_reported;
  }
  EXPECT(reports == 2 * TEAMS + 1 + HOUR + HOUR / 60 + (jobs > 0 ? jobs + TEAMS : 0));
  drill_drop_EntryList(&timeline);
  drill_drop_Drill(&drill);
}

int main(void) {
  test_bad_setup_is_refused();
  test_the_most_passages();
  test_entry_and_check_out();
  test_the_debriefing_of_someone_left_behind();
  test_a_job_and_its_refusals();
  test_a_correction_and_its_refusals();
  test_the_ends_of_every_range();
  test_a_large_drill(0);
  test_a_large_drill(25);
  puts("The C tests passed.");
}
