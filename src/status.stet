// The board as the officer sees it at one moment.

import ./board { Board }
import ./building { Route, Walk }
import ./calls { Call, are_consistent, is_sound }
import ./jobs { current_team, due_time, is_cover }
import ./relief { destination, search_place }
import ./report { Job }
import ./team { Crew, Member, Team, relief_seconds }
import ./units { Place, Seconds, Tally, TeamId }
import ./withdrawal { called_out, withdrawn_in, withdraws }

pub data Status {
  now: Seconds,
  // The teams that are outside, in the order that they checked in.
  waiting: List<Crew>,
  // Those of them that are fit to go in.
  standby: List<TeamId>,
  // The teams that have gone in, and still have someone who hasn't been checked out.
  inside: List<TeamStatus>,
  // The jobs that are open, in the order that they were opened.
  jobs: List<JobStatus>,
}

pub data TeamStatus {
  team: TeamId,
  // The last checkpoint that it passed.
  place: Place,
  // The radio checks that it has missed since it last gave a reading or passed a checkpoint.
  missed_checks: Int,
  // None if the team is cut off.
  timing: Timing?,
  // The member who sets the turn-back time.
  first_to_leave: Tally,
  members: List<MemberStatus>,
  // The quickest open route from its last checkpoint to its job's place, or, for a relief team, to
  // where a call would lead for the team that it relieves. None if there isn't one, or the team has
  // been called out, or is neither on a job nor relief.
  route_ahead: Route?,
}

pub data Timing {
  // When the team has to start back. It may be past, or even before the clock's 0.
  turn_back_at: Int,
  // When relief will be called for low air, unless the team gets nearer to the outside first.
  relief_due_at: Int,
  way_out_seconds: Int,
  // From a call for relief until that team arrives.
  relief_seconds: Int,
}

pub data MemberStatus {
  tally: Tally,
  // The estimated pressure now.
  bar: Int,
  // The rate that the estimate uses.
  millibars_per_second: Int,
  // The time of the last reading that was believed, or else of going in.
  read_at: Seconds,
  // The pressure that walking out will use. None if the team is cut off.
  way_out_bar: Int?,
}

pub data JobStatus {
  place: Place,
  work_seconds: Seconds,
  // The last team assigned to it that's inside and hasn't been called out. It may not be there yet.
  current_team: TeamId?,
  // When the next team is called for, which may be past. None if there's no current team, or no
  // open route to the place.
  due_at: Int?,
}

// Whether the officer sees everyone who is on the board and nobody else, with their true numbers.
pub spec fn Status.shows(self, board: Board, calls: [Call]) -> Bool {
  @now == board.now
    and @waiting == board.waiting
    and (every id: TeamId {
      @standby.has(id) == any crew in board.waiting { crew.team == id and board.is_fit(crew) }
    })
    and @inside.size == board.inside.size
    and (every index, team in board.inside { @inside[index].shows(board, team) })
    and (every index, team in board.inside {
      is_route_ahead(@inside[index].route_ahead, board, team, calls)
    })
    and @jobs.size == board.jobs.size
    and every index, job in board.jobs { @jobs[index].shows(board, job, withdrawn_in(calls)) }
}

// Whether a team has the quickest open route to where it's bound, and none if it's bound nowhere.
// One that a call shows as on its way has that call's route, which is only tested to be quickest.
spec fn is_route_ahead(route: Route?, board: Board, team: Team, calls: [Call]) -> Bool {
  (every call in calls {
    if call is :relieve(relief) and relief.responder == :on_its_way(team.id) {
      route == relief.route
    }
  })
    and (every goal: Place {
      if is_bound_for(goal, board, team, calls) {
        if is_on_its_way(team, calls) {
          board.building.is_quickest_unless_between_rooms(route, team.place, goal)
        } else {
          board.building.is_quickest(route, team.place, goal)
        }
      }
    })
    and (route is none or any goal: Place { is_bound_for(goal, board, team, calls) })
}

spec fn is_on_its_way(team: Team, calls: [Call]) -> Bool {
  any call in calls {
    call is :relieve(relief) and relief.responder == :on_its_way(team.id)
  }
}

spec fn is_bound_for(goal: Place, board: Board, team: Team, calls: [Call]) -> Bool {
  not withdraws(calls, team.id) and match team.relieves {
    some(id) => any helped in board.inside {
      helped.id == id and goal == search_place(board, helped)
    }
    none => team.turn?.place == goal and board.has_job(goal)
  }
}

spec fn JobStatus.shows(self, board: Board, job: Job, leaving: [TeamId]) -> Bool {
  @place == job.place
    and @work_seconds == job.work_seconds
    and is_cover(@current_team, @due_at, board, job.place, leaving)
}

pub spec fn TeamStatus.shows(self, board: Board, team: Team) -> Bool {
  if not board.building.has_place(team.place) { return false }

  way_out = board.building.way_out(team.place)
  @team == team.id
    and @place == team.place
    and @missed_checks == team.missed_checks
    and (any first in team.members {
      first.tally == @first_to_leave and every other in team.members {
        first.air.lasts_until(board.procedure.reserve_bar)
          <= other.air.lasts_until(board.procedure.reserve_bar)
      }
    })
    and @members.size == team.members.size
    and (every index, member in team.members { @members[index].shows(member, board.now, way_out) })
    and match way_out {
      some(walk) => @timing is some(times)
        and times.turn_back_at == team.turn_back_at(board.procedure, walk)
        and times.way_out_seconds == walk
        and times.relief_seconds == board.procedure.relief_delay + walk
        and times.relief_due_at == times.turn_back_at + walk
      none => @timing is none
    }
}

spec fn MemberStatus.shows(self, member: Member, now: Seconds, way_out: Walk?) -> Bool {
  air = member.air
  @tally == member.tally
    and @bar == max(air.millibars_at(now), 0) / 1000
    and @millibars_per_second == air.rate
    and @read_at == air.latest.at
    and match way_out {
      some(walk) => @way_out_bar is some(bar) and bar == (air.rate * walk).ceil_div(1000)
      none => @way_out_bar is none
    }
}

// `calls` are those that stand.
pub fn Status.of(board: Board, calls: [Call]) -> Status {
  proved require are_consistent(calls) and every call in calls { is_sound(call, board, calls) }

  claim result.shows(board, calls)

  leaving = called_out(calls)
  Status {
    now: board.now,
    waiting: board.waiting,
    standby: board.standby_teams(),
    inside: board.inside.map(team => {
      team_status(board, team, route_ahead(board, team, calls, leaving))
    }),
    jobs: board.jobs.map(job => job_status(board, job, leaving)),
  }
}

fn team_status(board: Board, team: Team, take route: Route?) -> TeamStatus {
  require board.building.has_place(team.place)

  claim result.shows(board, team), result.route_ahead == old route

  way_out = board.building.way_out(team.place)
  TeamStatus {
    team: team.id,
    place: team.place,
    missed_checks: team.missed_checks,
    timing: timing(board, team),
    first_to_leave: team.first_to_leave(board.procedure).tally,
    members: team.members.map(member => member_status(member, board.now, way_out)),
    route_ahead: route,
  }
}

fn route_ahead(board: Board, team: Team, calls: [Call], leaving: [TeamId]) -> Route? {
  proved require any other in board.inside { identical(other, team) }
  proved require are_consistent(calls) and every call in calls { is_sound(call, board, calls) }
  proved require every id: TeamId { leaving.has(id) == withdraws(calls, id) }

  claim is_route_ahead(result, board, team, calls)

  if leaving.has(team.id) { return none }

  if team.relieves is some(id) {
    helped = try board.inside.first_where(other => other.id == id)
    goal = destination(board, helped)
    prove is_bound_for(goal, board, team, calls)
    for call in calls {
      if call is :relieve(relief) and relief.responder == :on_its_way(team.id) {
        return relief.route
      }
    }

    return board.building.panic_free_route(team.place, goal)
  }

  turn = try team.turn
  if not board.has_job(turn.place) { return none }
  board.building.panic_free_route(team.place, turn.place)
}

pub fn timing(board: Board, team: Team) -> Timing? {
  require board.building.has_place(team.place)

  way_out = try board.building.way_out(team.place)
  Timing {
    turn_back_at: team.turn_back_at(board.procedure, way_out),
    relief_due_at: team.relief_due_at(board.procedure, way_out),
    way_out_seconds: way_out,
    relief_seconds: relief_seconds(board.procedure, way_out),
  }
}

fn member_status(member: Member, now: Seconds, way_out: Walk?) -> MemberStatus {
  MemberStatus {
    tally: member.tally,
    bar: member.air.bar_at(now),
    millibars_per_second: member.air.rate,
    read_at: member.air.latest.at,
    way_out_bar: way_out.map(walk => member.air.bar_used_in(walk)),
  }
}

pub fn job_status(board: Board, job: Job, leaving: [TeamId]) -> JobStatus {
  require board.building.has_place(job.place)

  claim result.shows(board, job, leaving)

  current = current_team(board, job.place, leaving)
  JobStatus {
    place: job.place,
    work_seconds: job.work_seconds,
    current_team: current?.id,
    due_at: if current is some(team) { due_time(board, job.place, team) } else { none },
  }
}
