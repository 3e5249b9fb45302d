// Decides which teams are called out, and why.

import ./board { Board }
import ./building { Route, outside }
import ./calls { Call }
import ./readings { is_reading_overdue }
import ./team { Team, Turn }
import ./units { TeamId }

pub data Withdrawal {
  team: TeamId,
  // Why it was first called.
  reason: WithdrawalReason,
  // The way out from the team's last checkpoint, which it has to get back to first. None if it's
  // cut off.
  route: Route?,
}

pub type WithdrawalReason =
  // Every way out is blocked.
  | cut_off
  // It has missed too many radio checks in a row.
  | out_of_contact
  // Its turn-back time has come.
  | time_up
  // A reading was called for, and its grace has run out.
  | reading_overdue
  // No team outside is ready any more. This never calls out a team that went in as relief.
  | no_standby
  // One of its members has been checked out.
  | split
  // It's a relief team, and everyone that it went in for has been checked out.
  | relief_done
  // Its job has been closed.
  | job_done
  // A team that was assigned to its job later has got there, and hasn't been called out.
  | handed_over

pub spec fn withdraws(calls: [Call], team: TeamId) -> Bool {
  any call in calls { call is :withdraw(withdrawal) and withdrawal.team == team }
}

pub spec fn withdrawn_in(calls: [Call]) -> [TeamId] {
  calls.filter_map(call => if call is :withdraw(withdrawal) { withdrawal.team } else { none })
}

// Whether a withdrawal is for a team that's inside, and has the quickest way out from where it is.
pub spec fn Withdrawal.is_sound(self, board: Board) -> Bool {
  any team in board.inside {
    team.id == @team and board.building.is_quickest(@route, team.place, outside)
  }
}

// Whether a reason to call a team out is true of it now.
pub spec fn applies(reason: WithdrawalReason, board: Board, team: Team) -> Bool {
  spec procedure = board.procedure
  match reason {
    :cut_off => board.building.has_place(team.place) and board.building.way_out(team.place) is none
    :out_of_contact => team.missed_checks >= procedure.missed_check_limit
    :time_up => board.building.has_place(team.place)
      and board.building.way_out(team.place) is some(way_out)
      and board.now >= team.turn_back_at(procedure, way_out)
    :reading_overdue => any member in team.members {
      board.now - member.air.latest.at >= procedure.reading_interval + procedure.reading_grace
    }
    :no_standby => team.relieves is none and not board.has_standby()
    :split => team.split_at is not none
    :relief_done => team.relieves is some(id) and not board.is_inside(id)
    :job_done => team.turn is some(turn) and not board.has_job(turn.place)
    :handed_over => any fresh in board.inside { has_come_for(fresh, team) }
  }
}

// Whether `fresh` was assigned to the team's job after it, and last reported the job's place.
spec fn has_come_for(fresh: Team, team: Team) -> Bool {
  team.turn is some(ours)
    and fresh.turn is some(theirs)
    and theirs.place == ours.place
    and theirs.number > ours.number
    and fresh.place == ours.place
}

pub spec fn has_to_leave(board: Board, team: Team) -> Bool {
  applies(:cut_off, board, team)
    or applies(:time_up, board, team)
    or applies(:out_of_contact, board, team)
    or applies(:reading_overdue, board, team)
    or applies(:no_standby, board, team)
    or applies(:split, board, team)
    or applies(:relief_done, board, team)
    or applies(:job_done, board, team)
}

// Whether a team was called out already, or has to leave for a reason other than a handover.
pub spec fn is_leaving(board: Board, earlier: [Call], team: Team) -> Bool {
  withdraws(earlier, team.id) or has_to_leave(board, team)
}

// Whether a fresh team has come for this one, and isn't called out by `calls`.
pub spec fn is_replaced(board: Board, calls: [Call], team: Team) -> Bool {
  any fresh in board.inside { has_come_for(fresh, team) and not withdraws(calls, fresh.id) }
}

// Whether each team that's newly called out as handed over has been replaced.
pub spec fn hands_over_safely(calls: [Call], board: Board, earlier: [Call]) -> Bool {
  every call in calls {
    if call is :withdraw(withdrawal) and withdrawal.reason is :handed_over {
      withdraws(earlier, withdrawal.team) or any team in board.inside {
        team.id == withdrawal.team and is_replaced(board, calls, team)
      }
    }
  }
}

// Whether a call to withdraw has the reason that it was first given, or is new and has a true one.
pub spec fn has_cause(call: Call, board: Board, earlier: [Call]) -> Bool {
  :withdraw(withdrawal) = call else return true
  if withdraws(earlier, withdrawal.team) {
    any other in earlier {
      other is :withdraw(was) and was.team == withdrawal.team and was.reason == withdrawal.reason
    }
  } else {
    any team in board.inside {
      team.id == withdrawal.team and applies(withdrawal.reason, board, team)
    }
  }
}

// Returns the teams that have a call to withdraw.
pub fn called_out(calls: [Call]) -> List<TeamId> {
  claim result == withdrawn_in(calls)
  claim every id: TeamId { result.has(id) == withdraws(calls, id) }

  calls.filter_map(call => if call is :withdraw(withdrawal) { withdrawal.team } else { none })
}

// Whether a fresh team has come for this one, and has no reason to leave but a handover.
pub spec fn is_followed(board: Board, standing: [Call], team: Team) -> Bool {
  any fresh in board.inside {
    has_come_for(fresh, team) and not is_leaving(board, standing, fresh)
  }
}

spec fn is_grounds(reason: WithdrawalReason, board: Board, standing: [Call], team: Team) -> Bool {
  withdraws(standing, team.id)
    or if reason is :handed_over {
      is_followed(board, standing, team)
    } else {
      has_to_leave(board, team)
    }
}

// Of the fresh teams that have come for one, the last to be assigned is followed by none.
pub proof fn last_to_come_stays(board: Board, standing: [Call], team: Team) {
  claim if is_followed(board, standing, team) {
    any fresh in board.inside {
      has_come_for(fresh, team)
        and not is_leaving(board, standing, fresh)
        and not is_followed(board, standing, fresh)
    }
  }

  come = board.inside.filter(
    fresh => has_come_for(fresh, team) and not is_leaving(board, standing, fresh)
  )
  if come.max_by(fresh => fresh.turn?.number else 0) is some(last) {
    prove not is_followed(board, standing, last)
  }
}

pub fn withdrawals(board: Board, standing: [Call]) -> List<Withdrawal> {
  claim every team in board.inside {
    if is_leaving(board, standing, team) or is_followed(board, standing, team) {
      any withdrawal in result { withdrawal.team == team.id }
    }
  }

  claim every withdrawal in result {
    any team in board.inside {
      team.id == withdrawal.team and is_grounds(withdrawal.reason, board, standing, team)
    }
  }

  claim every withdrawal in result { has_cause(:withdraw(withdrawal), board, standing) }
  claim every withdrawal in result { withdrawal.is_sound(board) }
  claim every j in 0..result.size {
    every i in 0..j { result[i].team != result[j].team }
  }

  has_standby = not board.standby_teams().is_empty()
  at_work = turns_at_work(board, standing, has_standby)
  var leaving = List<Withdrawal>()
  for index, team in board.inside {
    invariant every done in board.inside[..index] {
      if is_leaving(board, standing, done) or is_followed(board, standing, done) {
        any withdrawal in leaving { withdrawal.team == done.id }
      }
    }

    invariant every withdrawal in leaving {
      any done in board.inside[..index] {
        done.id == withdrawal.team and is_grounds(withdrawal.reason, board, standing, done)
      }
    }

    invariant every withdrawal in leaving { has_cause(:withdraw(withdrawal), board, standing) }

    reason =
      own_reason(board, standing, team, has_standby) else handover(team, at_work) else continue
    route = board.building.route(team.place, outside)
    call = Withdrawal { team: team.id, reason, route }

    // Without these steps, the search for the last invariant reaches its limit.
    prove withdraws(standing, team.id) or applies(reason, board, team)
    prove has_cause(:withdraw(call), board, standing)
    leaving.push(call)
  }

  leaving
}

// Returns the turns of the teams that are at their job's place, with no reason of their own to
// leave. One of them may be handed over itself, but only to a later one, which then takes over from
// both.
fn turns_at_work(board: Board, standing: [Call], has_standby: Bool) -> List<Turn> {
  proved require has_standby == board.has_standby()

  claim every turn: Turn {
    result.has(turn) == any team in board.inside {
      team.turn == turn and team.place == turn.place and not is_leaving(board, standing, team)
    }
  }

  board.inside.filter_map(team => {
    turn = try team.turn
    is_at_work = team.place == turn.place and own_reason(board, standing, team, has_standby) is none
    if is_at_work { turn } else { none }
  })
}

fn handover(team: Team, at_work: [Turn]) -> WithdrawalReason? {
  turn = try team.turn
  if at_work.any(other => other.comes_after(turn)) { :handed_over } else { none }
}

// Returns why a team has to leave, whether or not another has come to take over from it.
fn own_reason(board: Board, standing: [Call], team: Team, has_standby: Bool) -> WithdrawalReason? {
  require board.building.has_place(team.place)
  proved require has_standby == board.has_standby()

  claim (result is not none) == is_leaving(board, standing, team)
  claim if result is :handed_over { withdraws(standing, team.id) }

  // A team that has been told to leave mustn't be told otherwise by one better reading.
  earlier_reason(standing, team.id) else new_reason(board, team, has_standby)
}

fn earlier_reason(standing: [Call], team: TeamId) -> WithdrawalReason? {
  for call in standing {
    if call is :withdraw(withdrawal) and withdrawal.team == team { return withdrawal.reason }
  }

  none
}

fn new_reason(board: Board, team: Team, has_standby: Bool) -> WithdrawalReason? {
  require board.building.has_place(team.place)
  proved require has_standby == board.has_standby()

  claim match result {
    some(reason) => applies(reason, board, team)
    none => not has_to_leave(board, team)
  }

  way_out = board.building.way_out(team.place) else return :cut_off
  if team.is_out_of_contact(board.procedure) { return :out_of_contact }
  if board.now >= team.turn_back_at(board.procedure, way_out) { return :time_up }
  if team.members.any(member => is_reading_overdue(board, member)) { return :reading_overdue }
  if not has_standby and team.relieves is none { return :no_standby }
  if team.split_at is not none { return :split }
  if team.relieves is some(id) and not board.is_inside(id) { return :relief_done }
  if team.turn is some(turn) and not board.has_job(turn.place) { :job_done } else { none }
}
