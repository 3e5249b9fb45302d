// Decides when each job needs its next team.

import ./board { Board }
import ./team { Team, relief_seconds }
import ./units { Place, TeamId }

// Returns the last team that was assigned to a job and isn't `leaving`, wherever it is.
pub fn current_team(board: Board, place: Place, leaving: [TeamId]) -> read Team? {
  var current: read Team? = none, latest = -1
  for team in board.inside {
    turn = team.turn else continue
    if turn.place == place and turn.number > latest and not leaving.has(team.id) {
      current = team
      latest = turn.number
    }
  }

  current
}

// Returns when to call for the team that's to follow this one, or none if there's no way there.
pub fn due_time(board: Board, place: Place, team: Team) -> Int? {
  require board.building.has_place(place), board.building.has_place(team.place)

  from_job = try board.building.way_out(place)
  from_team = try board.building.way_out(team.place)
  turn_back_at =
    min(team.turn_back_at(board.procedure, from_team), team.turn_back_at(board.procedure, from_job))

  turn_back_at - relief_seconds(board.procedure, from_job)
}
