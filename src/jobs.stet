// Decides when each job needs its next team, and which team should go.

import ./board { Board }
import ./building { Route, outside }
import ./reach { first_to_work }
import ./relief { Relief }
import ./team { Team, relief_seconds }
import ./units { Place, TeamId }

pub data TakeOver {
  // The job's place.
  place: Place,
  // The team to assign, which has the air to get there and to stay. None if there's no route, no
  // team left has that air, or none can go until another is ready to stand by.
  team: TeamId?,
  // The quickest way there from the outside. None if there isn't one.
  route: Route?,
}

// Returns the last team that was assigned to a job and isn't `leaving`, wherever it is.
pub fn current_team(board: Board, place: Place, leaving: [TeamId]) -> read Team? {
  var current: read Team? = none, latest = -1
  for team in board.inside {
    turn = team.turn else continue
    if turn.place == place and turn.number > latest and not leaving.has(team.id) {
      current = team
      latest = turn.number
    }
  }

  current
}

// Returns when to call for the team that's to follow this one, or none if there's no way there.
pub fn due_time(board: Board, place: Place, team: Team) -> Int? {
  require board.building.has_place(place), board.building.has_place(team.place)

  from_job = try board.building.way_out(place)
  from_team = try board.building.way_out(team.place)
  turn_back_at =
    min(team.turn_back_at(board.procedure, from_team), team.turn_back_at(board.procedure, from_job))

  turn_back_at - relief_seconds(board.procedure, from_job)
}

fn is_due(board: Board, place: Place, leaving: [TeamId]) -> Bool {
  require board.building.has_place(place)

  team = current_team(board, place, leaving) else return true
  due_at = due_time(board, place, team) else return true
  board.now >= due_at
}

// Returns a call for each job that's due. They share the ready teams that `reliefs` weren't
// offered, and keep one back.
pub fn take_overs(board: Board, leaving: [TeamId], reliefs: [Relief]) -> List<TakeOver> {
  claim every call in result {
    board.building.is_open(call.route) and board.building.is_route(call.route, outside, call.place)
  }

  claim every j in 0..result.size {
    every i in 0..j { result[i].place != result[j].place }
  }

  due = board.jobs.filter(job => is_due(board, job.place, leaving))
  if due.is_empty() { return [] }

  var standby = board.waiting.filter(crew => {
    crew.is_ready(board.procedure)
      and not reliefs.any(relief => relief.responder == :send(crew.team))
  })

  var calls = List<TakeOver>()
  for index, job in due {
    invariant calls.size == index and every i, call in calls { call.place == due[i].place }

    route = board.building.route(outside, job.place)
    var team: TeamId? = none
    if route is some(found)
        and standby.size > 1
        and first_to_work(board, standby, found, job) is some(first) {
      team = standby.remove(first).team
    }

    calls.push(TakeOver { place: job.place, team, route })
  }

  calls
}
