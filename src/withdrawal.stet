// Decides which teams are called out, and why.

import ./board { Board }
import ./building { Route, outside }
import ./calls { Call }
import ./handover { is_replaced, is_successor, replaced_teams }
import ./readings { is_reading_overdue }
import ./team { Team }
import ./units { TeamId }

pub data Withdrawal {
  team: TeamId,
  // Why it was first called.
  reason: WithdrawalReason,
  // The way out from the team's last checkpoint, which it has to get back to first. None if it's
  // cut off.
  route: Route?,
}

pub type WithdrawalReason =
  // Every way out is blocked.
  | cut_off
  // It has missed too many radio checks in a row.
  | out_of_contact
  // Its turn-back time has come.
  | time_up
  // A reading was called for, and its grace has run out.
  | reading_overdue
  // No team outside is ready any more. This never calls out a team that went in as relief.
  | no_standby
  // One of its members has been checked out.
  | split
  // It's a relief team, and everyone that it went in for has been checked out.
  | relief_done
  // Its job has been closed.
  | job_done
  // A team that was assigned to its job later has got there, and hasn't been called out.
  | handed_over

pub spec fn withdraws(calls: [Call], team: TeamId) -> Bool {
  any call in calls { call is :withdraw(withdrawal) and withdrawal.team == team }
}

pub spec fn withdrawn_in(calls: [Call]) -> [TeamId] {
  claim every id: TeamId { result.has(id) == withdraws(calls, id) }

  calls.filter_map(call => if call is :withdraw(withdrawal) { withdrawal.team } else { none })
}

// Whether a withdrawal is for a team that's inside, and has the quickest way out from where it is.
pub spec fn Withdrawal.is_sound(self, board: Board) -> Bool {
  any team in board.inside {
    team.id == @team and board.building.is_quickest(@route, team.place, outside)
  }
}

// Whether a reason to call a team out is true of it now.
pub spec fn applies(reason: WithdrawalReason, board: Board, team: Team) -> Bool {
  spec procedure = board.procedure
  match reason {
    :cut_off => board.building.has_place(team.place) and board.building.way_out(team.place) is none
    :out_of_contact => team.missed_checks >= procedure.missed_check_limit
    :time_up => board.building.has_place(team.place)
      and board.building.way_out(team.place) is some(way_out)
      and board.now >= team.turn_back_at(procedure, way_out)
    :reading_overdue => any member in team.members {
      board.now - member.air.latest.at >= procedure.reading_interval + procedure.reading_grace
    }
    :no_standby => team.relieves is none and not board.has_standby()
    :split => team.split_at is not none
    :relief_done => team.relieves is some(id) and not board.is_inside(id)
    :job_done => team.turn is some(turn) and not board.has_job(turn.place)
    :handed_over => any fresh in board.inside { is_successor(fresh, team) }
  }
}

// Whether any reason but a handover is true of a team now.
pub spec fn has_to_leave(board: Board, team: Team) -> Bool {
  applies(:cut_off, board, team)
    or applies(:time_up, board, team)
    or applies(:out_of_contact, board, team)
    or applies(:reading_overdue, board, team)
    or applies(:no_standby, board, team)
    or applies(:split, board, team)
    or applies(:relief_done, board, team)
    or applies(:job_done, board, team)
}

// Whether a team was called out already, or has to leave for a reason other than a handover.
pub spec fn has_own_reason(board: Board, earlier: [Call], team: Team) -> Bool {
  withdraws(earlier, team.id) or has_to_leave(board, team)
}

// Whether each team that's newly called out as handed over has been replaced.
pub spec fn hands_over_safely(calls: [Call], board: Board, earlier: [Call]) -> Bool {
  every call in calls {
    if call is :withdraw(withdrawal) and withdrawal.reason is :handed_over {
      withdraws(earlier, withdrawal.team) or any team in board.inside {
        team.id == withdrawal.team and is_replaced(board, team, withdrawn_in(calls))
      }
    }
  }
}

// Whether a call to withdraw has the reason that it was first given, or is new and has a true one.
pub spec fn has_cause(call: Call, board: Board, earlier: [Call]) -> Bool {
  :withdraw(withdrawal) = call else return true
  if withdraws(earlier, withdrawal.team) {
    any other in earlier {
      other is :withdraw(was) and was.team == withdrawal.team and was.reason == withdrawal.reason
    }
  } else {
    any team in board.inside {
      team.id == withdrawal.team and applies(withdrawal.reason, board, team)
    }
  }
}

// Returns the teams that have a call to withdraw.
pub fn called_out(calls: [Call]) -> List<TeamId> {
  claim result == withdrawn_in(calls)
  claim every id: TeamId { result.has(id) == withdraws(calls, id) }

  calls.filter_map(call => if call is :withdraw(withdrawal) { withdrawal.team } else { none })
}

// Returns the calls to withdraw that stand now, in the order that their teams went in.
pub fn withdrawals(board: Board, standing: [Call]) -> List<Withdrawal> {
  spec leaving = teams_of(result)
  claim every team in board.inside {
    leaving.has(team.id)
      == (has_own_reason(board, standing, team) or is_replaced(board, team, leaving))
  }

  claim every call in result {
    if call.reason is :handed_over {
      withdraws(standing, call.team)
        or any team in board.inside { team.id == call.team and is_replaced(board, team, leaving) }
    }
  }

  claim are_well_founded(result, board, standing)

  // Nobody hands over to a team that's leaving, so every other reason has to be found first.
  var calls = own_withdrawals(board, standing)
  leaving_anyway = teams_of(calls)
  replaced = replaced_teams(board, leaving_anyway)
  if replaced.is_empty() { return calls }

  // Each handover goes after the calls for the teams that went in earlier.
  var position = 0
  for index, team in board.inside {
    invariant 0 <= position <= calls.size and are_well_founded(calls, board, standing)
    invariant every i, other in board.inside {
      teams_of(calls).has(other.id)
        == (leaving_anyway.has(other.id) or i < index and replaced.has(other.id))
    }

    invariant every call in calls {
      if call.reason is :handed_over { withdraws(standing, call.team) or replaced.has(call.team) }
    }

    if replaced.has(team.id) {
      spec before = teams_of(calls)
      calls.insert(position, withdrawal_of(board, team, :handed_over))
      prove teams_of(calls) == before[..position] + [team.id] + before[position..]
    }

    if calls.get(position)?.team == team.id { position += 1 }
  }

  calls
}

pub fn teams_of(calls: [Withdrawal]) -> List<TeamId> { calls.map(call => call.team) }

// Whether each has a true route and a cause, and no team has two.
spec fn are_well_founded(calls: [Withdrawal], board: Board, standing: [Call]) -> Bool {
  (every call in calls {
    call.is_sound(board) and has_cause(:withdraw(call), board, standing)
  })
    and every j in 0..calls.size {
      every i in 0..j { calls[i].team != calls[j].team }
    }
}

// Returns the calls for the teams that have to leave, whether or not another has come to take over.
fn own_withdrawals(board: Board, standing: [Call]) -> List<Withdrawal> {
  claim every team in board.inside {
    teams_of(result).has(team.id) == has_own_reason(board, standing, team)
  }

  claim every call in result {
    if call.reason is :handed_over { withdraws(standing, call.team) }
  }

  claim are_well_founded(result, board, standing)

  // This goes through every waiting team, so it's done once, and not for each team inside.
  has_standby = board.is_anyone_ready()
  var calls = List<Withdrawal>()
  for index, team in board.inside {
    invariant are_well_founded(calls, board, standing)
    invariant every i, other in board.inside {
      teams_of(calls).has(other.id) == (i < index and has_own_reason(board, standing, other))
    }

    // A team that has been told to leave mustn't be told otherwise by one better reading.
    reason =
      earlier_reason(standing, team.id) else new_reason(board, team, has_standby) else continue
    call = withdrawal_of(board, team, reason)

    // The reason is the one that the team was first given, or else is true now.
    prove withdraws(standing, team.id) or applies(reason, board, team)
    prove has_cause(:withdraw(call), board, standing)
    spec before = teams_of(calls)
    calls.push(call)
    prove teams_of(calls) == before + [team.id]
  }

  calls
}

fn withdrawal_of(board: Board, team: Team, reason: WithdrawalReason) -> Withdrawal {
  require board.building.has_place(team.place)

  Withdrawal { team: team.id, reason, route: board.building.route(team.place, outside) }
}

fn earlier_reason(standing: [Call], team: TeamId) -> WithdrawalReason? {
  claim match result {
    some(reason) => any call in standing {
      call is :withdraw(was) and was.team == team and was.reason == reason
    }
    none => not withdraws(standing, team)
  }

  for call in standing {
    if call is :withdraw(withdrawal) and withdrawal.team == team { return withdrawal.reason }
  }

  none
}

fn new_reason(board: Board, team: Team, has_standby: Bool) -> WithdrawalReason? {
  require board.building.has_place(team.place)
  proved require has_standby == board.has_standby()

  claim match result {
    some(reason) => applies(reason, board, team)
    none => not has_to_leave(board, team)
  }

  way_out = board.building.way_out(team.place) else return :cut_off
  if team.is_out_of_contact(board.procedure) { return :out_of_contact }
  if board.now >= team.turn_back_at(board.procedure, way_out) { return :time_up }
  if team.members.any(member => is_reading_overdue(board, member)) { return :reading_overdue }
  if not has_standby and team.relieves is none { return :no_standby }
  if team.split_at is not none { return :split }
  if team.relieves is some(id) and not board.is_inside(id) { return :relief_done }
  if team.turn is some(turn) and not board.has_job(turn.place) { :job_done } else { none }
}
