// Prints a drill's timeline in words. A simulator can copy this, and change the wording.
#ifndef DEBRIEF_H
#define DEBRIEF_H

#include <stdio.h>
#include <stdlib.h>

#include "drill.h"

static void print_time(int64_t seconds) {
  printf("%s%02lld:%02lld", seconds < 0 ? "-" : "", llabs(seconds) / 60, llabs(seconds) % 60);
}

static void print_route(const drill_RouteOrNone *route, const char *const places[]) {
  if (!route->is_some) {
    printf(", no open route");
    return;
  }
  const drill_LegList *legs = &route->value.legs;
  if (legs->size == 0) printf(", no legs left");
  for (size_t i = 0; i < legs->size; i++) {
    printf("%s%s", i == 0 ? ", go " : " > ", places[legs->data[i].to]);
  }
}

static void print_place(uint32_t place, const char *const places[]) {
  if (places) printf("%s", places[place]);
  else printf("place %u", place);
}

static void print_report(const drill_Report *report, const char *const places[]) {
  switch (report->kind) {
  case drill_Report_checked_in: printf("team %u checks in", report->checked_in.team); break;
  case drill_Report_sent_in: printf("team %u goes in", report->sent_in); break;
  case drill_Report_sent_to_relieve:
    printf("team %u goes in for team %u", report->sent_to_relieve.team,
           report->sent_to_relieve.relieves);
    break;
  case drill_Report_reading:
    printf("tally %u reads %u bar", report->reading.tally, report->reading.bar);
    break;
  case drill_Report_passed:
    printf("team %u reaches ", report->passed.team);
    print_place(report->passed.place, places);
    break;
  case drill_Report_missed_check:
    printf("team %u misses a radio check", report->missed_check);
    break;
  case drill_Report_blocked: printf("passage %u is blocked", report->blocked); break;
  case drill_Report_cleared: printf("passage %u is cleared", report->cleared); break;
  case drill_Report_checked_out: printf("tally %u checks out", report->checked_out); break;
  case drill_Report_job_opened:
    printf("a job opens at ");
    print_place(report->job_opened.place, places);
    printf(", for stays of at least ");
    print_time(report->job_opened.work_seconds);
    break;
  case drill_Report_assigned:
    printf("team %u is put on the job at ", report->assigned.team);
    print_place(report->assigned.place, places);
    break;
  case drill_Report_job_closed:
    printf("the job closes at ");
    print_place(report->job_closed, places);
    break;
  case drill_Report_reading_corrected:
    printf("tally %u's reading at ", report->reading_corrected.tally);
    print_time(report->reading_corrected.read_at);
    printf(" is corrected to %u bar", report->reading_corrected.bar);
    break;
  }
}

static void print_call(const drill_Call *call, const char *const places[]) {
  static const char *const withdrawal_reasons[] = {
    [drill_WithdrawalReason_cut_off] = "cut off",
    [drill_WithdrawalReason_out_of_contact] = "out of contact",
    [drill_WithdrawalReason_time_up] = "time is up",
    [drill_WithdrawalReason_reading_overdue] = "reading overdue",
    [drill_WithdrawalReason_no_standby] = "no standby team",
    [drill_WithdrawalReason_split] = "team is split",
    [drill_WithdrawalReason_relief_done] = "relief is done",
    [drill_WithdrawalReason_job_done] = "job is done",
    [drill_WithdrawalReason_handed_over] = "handed over",
  };
  static const char *const relief_reasons[] = {
    [drill_ReliefReason_cut_off] = "cut off",
    [drill_ReliefReason_out_of_contact] = "out of contact",
    [drill_ReliefReason_low_air] = "low on air",
    [drill_ReliefReason_left_behind] = "someone is left behind",
  };

  switch (call->kind) {
  case drill_Call_relieve: {
    const drill_Responder *responder = &call->relieve.responder;
    printf("relieve team %u (%s): ", call->relieve.team, relief_reasons[call->relieve.reason]);
    switch (responder->kind) {
    case drill_Responder_send: printf("send team %u", responder->send); break;
    case drill_Responder_on_its_way: printf("team %u is sent", responder->on_its_way); break;
    case drill_Responder_nobody: printf("nobody can go yet"); break;
    }
    print_route(&call->relieve.route, places);
    break;
  }
  case drill_Call_ready_teams: printf("ready %lld more", (long long)call->ready_teams); break;
  case drill_Call_withdraw:
    printf("withdraw team %u (%s)", call->withdraw.team, withdrawal_reasons[call->withdraw.reason]);
    print_route(&call->withdraw.route, places);
    break;
  case drill_Call_read_gauge: printf("ask tally %u for a reading", call->read_gauge); break;
  case drill_Call_take_over:
    printf("take over at %s: ", places[call->take_over.place]);
    if (call->take_over.team.is_some) printf("send team %u", call->take_over.team.value);
    else printf("nobody can go yet");
    print_route(&call->take_over.route, places);
    break;
  }
}

static void print_job(const drill_JobStatus *job, const char *const places[]) {
  printf("the job at %s has ", places[job->place]);
  if (job->current_team.is_some) printf("team %u", job->current_team.value);
  else printf("no team");
  if (job->due_at.is_some) {
    printf(", and the next is due at ");
    print_time(job->due_at.value);
  } else {
    printf(", and no due time");
  }
}

static const char *refusal_words(const drill_Refused *refused) {
  static const char *const refusals[] = {
    [drill_Refusal_clock_went_back] = "its time is in the past",
    [drill_Refusal_empty_team] = "the team is empty",
    [drill_Refusal_team_on_board] = "the team is on the board already",
    [drill_Refusal_tally_on_board] = "a tally is on the board already",
    [drill_Refusal_bad_wearer] = "a cylinder size or a breathing rate is 0",
    [drill_Refusal_unknown_tally] = "there's no such tally",
    [drill_Refusal_unknown_place] = "there's no such place",
    [drill_Refusal_unknown_passage] = "there's no such passage",
    [drill_Refusal_doubtful_reading] = "it isn't lower than the last",
    [drill_Refusal_team_not_inside] = "the team isn't inside",
    [drill_Refusal_team_not_waiting] = "the team isn't waiting",
    [drill_Refusal_team_not_ready] = "the team isn't ready",
    [drill_Refusal_no_standby] = "there's no standby team",
    [drill_Refusal_bad_job] = "it's outside, its stay is 0, or a job is open there already",
    [drill_Refusal_team_not_free] = "the team is called out, is relief, or has a job already",
    [drill_Refusal_unknown_job] = "no job is open there",
    [drill_Refusal_nothing_to_correct] = "they're waiting, or have no reading since going in",
    [drill_Refusal_not_latest_reading] = "that isn't the time of their latest accepted reading",
  };

  if (refused->report.kind == drill_Report_reading_corrected &&
      refused->why.kind == drill_Refusal_doubtful_reading) {
    return "it isn't lower than the pressure before that reading";
  }
  return refusals[refused->why.kind];
}

static void print_event(const drill_Event *event, const char *const places[]) {
  switch (event->kind) {
  case drill_Event_reported:
    printf("         ");
    print_report(&event->reported, places);
    break;
  case drill_Event_refused:
    printf("REFUSED  ");
    print_report(&event->refused.report, NULL);  // Its place may not be one that has a name.
    printf(": %s", refusal_words(&event->refused));
    break;
  case drill_Event_retimed:
    printf("time     team %u ", event->retimed.team);
    if (event->retimed.at.is_some) {
      printf("turns back at ");
      print_time(event->retimed.at.value);
      printf(", for tally %u", event->retimed.first_to_leave);
    } else {
      printf("is cut off");
    }
    break;
  case drill_Event_called: printf("CALL     "); print_call(&event->called, places); break;
  case drill_Event_revised: printf("revised  "); print_call(&event->revised, places); break;
  case drill_Event_ended: printf("ended    "); print_call(&event->ended, places); break;
  case drill_Event_job_retimed: printf("time     "); print_job(&event->job_retimed, places); break;
  }
}

// `places` has a name for each place in the building's plan.
static void print_debrief(const drill_Drill *drill, const char *const places[]) {
  drill_EntryList timeline = drill_Drill_timeline(drill, 0);
  for (size_t i = 0; i < timeline.size; i++) {
    print_time(timeline.data[i].at);
    printf("  ");
    print_event(&timeline.data[i].event, places);
    printf("\n");
  }
  drill_drop_EntryList(&timeline);
}

#endif
