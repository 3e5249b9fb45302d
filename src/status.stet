// The board as the officer sees it at one moment.

import ./board { Board }
import ./building { Walk }
import ./team { Crew, Member, Team, relief_seconds }
import ./units { Place, Seconds, Tally, TeamId }

pub data Status {
  now: Seconds,
  // The teams that are outside, in the order that they checked in.
  waiting: List<Crew>,
  // Those of them that are fit to go in.
  standby: List<TeamId>,
  // The teams that have gone in, and still have someone who hasn't been checked out.
  inside: List<TeamStatus>,
}

pub data TeamStatus {
  team: TeamId,
  // The last checkpoint that it passed.
  place: Place,
  // The radio checks that it has missed since it last gave a reading or passed a checkpoint.
  missed_checks: Int,
  // None if the team is cut off.
  timing: Timing?,
  // The member who sets the turn-back time.
  first_to_leave: Tally,
  members: List<MemberStatus>,
}

pub data Timing {
  // When the team has to start back. It may be past, or even before the clock's 0.
  turn_back_at: Int,
  // When relief will be called, unless the team gets nearer to the outside first.
  relief_due_at: Int,
  way_out_seconds: Int,
  // From a call for relief until that team arrives.
  relief_seconds: Int,
}

pub data MemberStatus {
  tally: Tally,
  // The estimated pressure now.
  bar: Int,
  // The rate that the estimate uses.
  millibars_per_second: Int,
  // The time of the last reading that was believed, or else of going in.
  read_at: Seconds,
  // The pressure that walking out will use. None if the team is cut off.
  way_out_bar: Int?,
}

// Whether the officer sees everyone who is on the board, and each team's true turn-back time.
pub spec fn Status.shows(self, board: Board) -> Bool {
  @waiting == board.waiting and every team in board.inside {
    any shown in @inside { shown.shows(board, team) }
  }
}

pub spec fn TeamStatus.shows(self, board: Board, team: Team) -> Bool {
  @team == team.id
    and every member in team.members {
      any row in @members { row.tally == member.tally }
    }
    and board.building.has_place(team.place)
    and match board.building.way_out(team.place) {
      some(walk) => @timing?.turn_back_at == team.turn_back_at(board.procedure, walk)
      none => @timing is none
    }
}

pub fn Status.of(board: Board) -> Status {
  claim result.shows(board)

  Status {
    now: board.now,
    waiting: board.waiting,
    standby: board.standby_teams(),
    inside: board.inside.map(team => team_status(board, team)),
  }
}

fn team_status(board: Board, team: Team) -> TeamStatus {
  require board.building.has_place(team.place)

  claim result.shows(board, team)

  way_out = board.building.way_out(team.place)
  TeamStatus {
    team: team.id,
    place: team.place,
    missed_checks: team.missed_checks,
    timing: timing(board, team),
    first_to_leave: team.first_to_leave(board.procedure).tally,
    members: team.members.map(member => member_status(member, board.now, way_out)),
  }
}

pub fn timing(board: Board, team: Team) -> Timing? {
  require board.building.has_place(team.place)

  way_out = try board.building.way_out(team.place)
  Timing {
    turn_back_at: team.turn_back_at(board.procedure, way_out),
    relief_due_at: team.relief_due_at(board.procedure, way_out),
    way_out_seconds: way_out,
    relief_seconds: relief_seconds(board.procedure, way_out),
  }
}

fn member_status(member: Member, now: Seconds, way_out: Walk?) -> MemberStatus {
  MemberStatus {
    tally: member.tally,
    bar: member.air.bar_at(now),
    millibars_per_second: member.air.rate,
    read_at: member.air.latest.at,
    way_out_bar: way_out.map(walk => member.air.bar_used_in(walk)),
  }
}
