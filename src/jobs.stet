// Decides when each job needs its next team, and which team should go.

import ./board { Board }
import ./building { Route, outside }
import ./reach { crew_can_work }
import ./relief { Relief, are_left_by, is_spare }
import ./report { Job }
import ./spares { Spares }
import ./team { Team, relief_seconds }
import ./units { Place, TeamId }

pub data TakeOver {
  // The job's place.
  place: Place,
  // The team to assign, which has the air to get there and to stay. None if there's no route, no
  // team left has that air, or none can go until another is ready to stand by.
  team: TeamId?,
  // The quickest way there from the outside. None if there isn't one.
  route: Route?,
}

// Whether a team was assigned to a job, and hasn't been called out.
spec fn is_on_job(team: Team, place: Place, leaving: [TeamId]) -> Bool {
  team.turn is some(turn) and turn.place == place and not leaving.has(team.id)
}

spec fn is_current(team: Team, board: Board, place: Place, leaving: [TeamId]) -> Bool {
  is_on_job(team, place, leaving) and every other in board.inside {
    if is_on_job(other, place, leaving) {
      (other.turn?.number else 0) <= (team.turn?.number else 0)
    }
  }
}

// Whether a team that's called for at `due_at` has the relief time before this one turns back,
// where it is and at the job, and wouldn't have a second later.
spec fn is_due_time(due_at: Int?, board: Board, place: Place, team: Team) -> Bool {
  board.building.has_place(place)
    and board.building.has_place(team.place)
    and if board.building.way_out(place) is some(from_job)
        and board.building.way_out(team.place) is some(from_team) {
          due_at is some(time)
            and time + board.procedure.relief_delay + from_job == min(
              team.turn_back_at(board.procedure, from_job),
              team.turn_back_at(board.procedure, from_team),
            )
        } else {
          due_at is none
        }
}

// Whether these are a job's current team and due time.
pub spec fn is_cover(
  id: TeamId?,
  due_at: Int?,
  board: Board,
  place: Place,
  leaving: [TeamId],
) -> Bool {
  if id is none {
    due_at is none and every team in board.inside { not is_on_job(team, place, leaving) }
  } else {
    any team in board.inside {
      team.id == id
        and is_current(team, board, place, leaving)
        and is_due_time(due_at, board, place, team)
    }
  }
}

// Whether a job has a current team whose due time is still ahead.
spec fn is_covered(board: Board, place: Place, leaving: [TeamId]) -> Bool {
  any team in board.inside {
    is_current(team, board, place, leaving) and any due_at: Int {
      is_due_time(due_at, board, place, team) and board.now < due_at
    }
  }
}

// Whether there's a call for each open job that isn't covered, in their order, and no other.
pub spec fn lists_due_jobs(calls: [TakeOver], board: Board, leaving: [TeamId]) -> Bool {
  calls.map(call => call.place)
    == board.jobs.filter(job => not is_covered(board, job.place, leaving)).map(job => job.place)
}

// Whether a call has the quickest route to an open job, and any team that it names can be assigned,
// get there and stay.
pub spec fn TakeOver.is_sound(self, board: Board) -> Bool {
  board.building.is_quickest(@route, outside, @place) and any job in board.jobs {
    job.place == @place
      and if @team is some(id) {
        board.may_send(id) and any crew in board.waiting {
          crew.team == id and crew_can_work(board, crew, @route, job)
        }
      }
  }
}

// Whether a team is ready outside, and is offered neither as relief nor by one of `calls`.
spec fn is_left(id: TeamId, board: Board, reliefs: [Relief], calls: [TakeOver]) -> Bool {
  is_spare(id, board, reliefs) and every call in calls { call.team != id }
}

// Whether a call is offered one of the teams that the `earlier` ones left, unless at most one is
// left or none of them could do the job.
spec fn TakeOver.is_served(self, board: Board, reliefs: [Relief], earlier: [TakeOver]) -> Bool {
  opaque

  if @team is some(id) { return is_left(id, board, reliefs, earlier) }

  (every a: TeamId {
    every b: TeamId {
      a == b or not (is_left(a, board, reliefs, earlier) and is_left(b, board, reliefs, earlier))
    }
  })
    or any job in board.jobs {
      job.place == @place and every crew in board.waiting {
        not (is_left(crew.team, board, reliefs, earlier)
          and crew_can_work(board, crew, @route, job))
      }
    }
}

// Whether the jobs are served in order from what relief left, and a team is still kept back.
pub spec fn shares_out_spares(calls: [TakeOver], board: Board, reliefs: [Relief]) -> Bool {
  (every index, call in calls { call.is_served(board, reliefs, calls[..index]) })
    and ((every call in calls { call.team is none })
      or any id: TeamId { is_left(id, board, reliefs, calls) })
}

// Returns the last team that was assigned to a job and isn't `leaving`, wherever it is.
pub fn current_team(board: Board, place: Place, leaving: [TeamId]) -> read Team? {
  claim match result {
    some(team) => is_current(team, board, place, leaving)
      and any other in board.inside { identical(other, team) }
    none => every team in board.inside { not is_on_job(team, place, leaving) }
  }

  var current: Size? = none, latest = -1
  for index, team in board.inside {
    invariant match current {
      some(at) => at < index
        and is_on_job(board.inside[at], place, leaving)
        and board.inside[at].turn?.number == latest
      none => latest == -1
    }

    invariant every done in board.inside[..index] {
      if is_on_job(done, place, leaving) { (done.turn?.number else 0) <= latest }
    }

    turn = team.turn else continue
    if turn.place == place and turn.number > latest and not leaving.has(team.id) {
      (current, latest) = (index, turn.number)
    }
  }

  board.inside[try current]
}

// Returns when to call for the team that's to follow this one, or none if there's no way there.
pub fn due_time(board: Board, place: Place, team: Team) -> Int? {
  require board.building.has_place(place), board.building.has_place(team.place)

  claim is_due_time(result, board, place, team)

  from_job = try board.building.way_out(place)
  from_team = try board.building.way_out(team.place)
  turn_back_at =
    min(team.turn_back_at(board.procedure, from_team), team.turn_back_at(board.procedure, from_job))

  turn_back_at - relief_seconds(board.procedure, from_job)
}

fn is_due(board: Board, place: Place, leaving: [TeamId]) -> Bool {
  require board.building.has_place(place)

  claim result != is_covered(board, place, leaving)

  team = current_team(board, place, leaving) else return true
  due_at = due_time(board, place, team) else return true
  board.now >= due_at
}

// Returns the open jobs that need their next team, in the order that they were opened.
fn due_jobs(board: Board, leaving: [TeamId]) -> List<Job> {
  claim result == board.jobs.filter(job => not is_covered(board, job.place, leaving))

  board.jobs.filter(job => is_due(board, job.place, leaving))
}

// Returns a call for each job that's due. They share `spares`, which is what `reliefs` left.
pub fn take_overs(
  board: Board,
  leaving: [TeamId],
  take spares: Spares,
  reliefs: ProofOnly<List<Relief>>,
) -> List<TakeOver> {
  proved require are_left_by(spares, board, reliefs)

  claim lists_due_jobs(result, board, leaving)
  claim every call in result { call.is_sound(board) }
  claim shares_out_spares(result, board, reliefs)
  claim every j in 0..result.size {
    every i in 0..j { result[i].place != result[j].place }
  }

  due = due_jobs(board, leaving)
  var calls = List<TakeOver>(), left = spares
  for index, job in due {
    invariant calls.size == index and every i, call in calls { call.place == due[i].place }
    invariant shares_out_spares(calls, board, reliefs)
    invariant left.are_ready(board)
      and every id: TeamId { left.has(id) == is_left(id, board, reliefs, calls) }

    route = board.building.route(outside, job.place)
    call = TakeOver { place: job.place, team: left.offer(board, :work(job), route), route }
    prove call.is_sound(board)
    prove call.is_served(board, reliefs, calls)
    calls.push(call)
  }

  calls
}
