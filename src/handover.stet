// Decides which teams on a job may come out, because a fresh team has arrived.

import ./board { Board }
import ./team { Team, Turn }
import ./units { TeamId }

// Whether `fresh` was assigned to the team's job after it, and last reported the job's place.
pub spec fn is_successor(fresh: Team, team: Team) -> Bool {
  team.turn is some(ours)
    and fresh.turn is some(theirs)
    and theirs.place == ours.place
    and theirs.number > ours.number
    and fresh.place == ours.place
}

// Whether a team has a successor that isn't `leaving`.
pub spec fn is_replaced(board: Board, team: Team, leaving: [TeamId]) -> Bool {
  any fresh in board.inside { is_successor(fresh, team) and not leaving.has(fresh.id) }
}

// Returns the teams that have been replaced, other than those that are `leaving` anyway.
pub fn replaced_teams(board: Board, leaving: [TeamId]) -> List<TeamId> {
  claim every team in board.inside {
    result.has(team.id) == (is_replaced(board, team, leaving) and not leaving.has(team.id))
  }

  // A successor may be replaced itself, but only by a later one, which takes over from both. So
  // calling these teams out leaves none of them without a successor.
  claim every team in board.inside {
    is_replaced(board, team, leaving + result) == is_replaced(board, team, leaving)
  } by {
    last_successor_stays(board, team, leaving)
  }

  at_work = turns_at_work(board, leaving)
  if at_work.is_empty() { return [] }

  board.inside.filter_map(team => {
    turn = try team.turn
    has_successor = at_work.any(other => other.comes_after(turn))
    if has_successor and not leaving.has(team.id) { team.id } else { none }
  })
}

// Returns the turns of the teams that are at their job's place, and aren't `leaving`.
fn turns_at_work(board: Board, leaving: [TeamId]) -> List<Turn> {
  claim every turn: Turn {
    result.has(turn) == any team in board.inside {
      team.turn == turn and team.place == turn.place and not leaving.has(team.id)
    }
  }

  board.inside.filter_map(team => {
    turn = try team.turn
    if team.place == turn.place and not leaving.has(team.id) { turn } else { none }
  })
}

// Of a team's successors that aren't leaving, the last to be assigned isn't replaced.
proof fn last_successor_stays(board: Board, team: Team, leaving: [TeamId]) {
  claim if is_replaced(board, team, leaving) {
    any fresh in board.inside {
      is_successor(fresh, team)
        and not leaving.has(fresh.id)
        and not is_replaced(board, fresh, leaving)
    }
  }

  successors = board.inside.filter(fresh => is_successor(fresh, team) and not leaving.has(fresh.id))
  if successors.max_by(fresh => fresh.turn?.number else 0) is some(last) {
    prove not is_replaced(board, last, leaving)
  }
}
