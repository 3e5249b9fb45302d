// What the officer is asked to do. A call stands until what it asks for is done or isn't needed.

import ./board { Board }
import ./building { Route, outside }
import ./jobs { TakeOver, lists_due_jobs, shares_out_spares, take_overs }
import ./relief {
  Relief, are_in_order, are_served_in_order, is_in_danger, reliefs, shares_out_standby,
}
import ./team { Member, Team, Turn }
import ./units { Tally, TeamId }

pub type Call =
  // A team needs help. This stands for as long as it does, even once a relief team is on its way.
  | relieve(Relief)
  // Get this many more teams ready outside.
  | ready_teams(Int)
  // Order a team out. This stands until its last member is checked out.
  | withdraw(Withdrawal)
  // Ask this person for their gauge reading.
  | read_gauge(Tally)
  // Assign the next team to a job. This stands while the job's due time has come, or it has none.
  | take_over(TakeOver)

pub data Withdrawal {
  team: TeamId,
  // Why it was first called.
  reason: WithdrawalReason,
  // The way out from the team's last checkpoint, which it has to get back to first. None if it's
  // cut off.
  route: Route?,
}

pub type WithdrawalReason =
  // Every way out is blocked.
  | cut_off
  // It has missed too many radio checks in a row.
  | out_of_contact
  // Its turn-back time has come.
  | time_up
  // A reading was called for, and its grace has run out.
  | reading_overdue
  // No team outside is ready any more. This never calls out a team that went in as relief.
  | no_standby
  // One of its members has been checked out.
  | split
  // It's a relief team, and everyone that it went in for has been checked out.
  | relief_done
  // Its job has been closed.
  | job_done
  // A team that was assigned to its job later has got there, and hasn't been called out.
  | handed_over

pub spec fn withdraws(calls: [Call], team: TeamId) -> Bool {
  any call in calls { call is :withdraw(withdrawal) and withdrawal.team == team }
}

pub spec fn relieves(calls: [Call], team: TeamId) -> Bool {
  any call in calls { call is :relieve(relief) and relief.team == team }
}

pub spec fn reliefs_in(calls: [Call]) -> [Relief] {
  calls.filter_map(call => if call is :relieve(relief) { relief } else { none })
}

pub spec fn take_overs_in(calls: [Call]) -> [TakeOver] {
  calls.filter_map(call => if call is :take_over(take_over) { take_over } else { none })
}

pub spec fn withdrawn_in(calls: [Call]) -> [TeamId] {
  calls.filter_map(call => if call is :withdraw(withdrawal) { withdrawal.team } else { none })
}

// Whether two calls are of one kind, and about the same team, person or job.
pub spec fn have_same_subject(a: Call, b: Call) -> Bool { subject(a) == subject(b) }

spec fn subject(call: Call) -> (Int, Int) {
  match call {
    :relieve(relief) => (0, relief.team)
    :ready_teams(_) => (1, 0)
    :withdraw(withdrawal) => (2, withdrawal.team)
    :read_gauge(tally) => (3, tally)
    :take_over(take_over) => (4, take_over.place)
  }
}

// Whether no two of the calls say different things about one subject.
pub spec fn are_consistent(calls: [Call]) -> Bool {
  every a in calls {
    every b in calls { a == b or not have_same_subject(a, b) }
  }
}

// Whether a withdrawal is for a team that's inside, and has the quickest way out from where it is.
pub spec fn Withdrawal.is_sound(self, board: Board) -> Bool {
  any team in board.inside {
    team.id == @team and board.building.is_quickest(@route, team.place, outside)
  }
}

// A relief team that has been called out isn't counted on.
pub spec fn is_sound(call: Call, board: Board, calls: [Call]) -> Bool {
  match call {
    :relieve(relief) => relief.is_sound(board)
      and if relief.responder is :on_its_way(id) { not withdraws(calls, id) }
    :withdraw(withdrawal) => withdrawal.is_sound(board)
    :take_over(take_over) => take_over.is_sound(board)
    :ready_teams(_) | :read_gauge(_) => true
  }
}

// Whether a reason to call a team out is true of it now.
pub spec fn applies(reason: WithdrawalReason, board: Board, team: Team) -> Bool {
  spec procedure = board.procedure
  match reason {
    :cut_off => board.building.has_place(team.place) and board.building.way_out(team.place) is none
    :out_of_contact => team.missed_checks >= procedure.missed_check_limit
    :time_up => board.building.has_place(team.place)
      and board.building.way_out(team.place) is some(way_out)
      and board.now >= team.turn_back_at(procedure, way_out)
    :reading_overdue => any member in team.members {
      board.now - member.air.latest.at >= procedure.reading_interval + procedure.reading_grace
    }
    :no_standby => team.relieves is none and not board.has_standby()
    :split => team.split_at is not none
    :relief_done => team.relieves is some(id) and not board.is_inside(id)
    :job_done => team.turn is some(turn) and not board.has_job(turn.place)
    :handed_over => any fresh in board.inside { has_come_for(fresh, team) }
  }
}

// Whether `fresh` was assigned to the team's job after it, and last reported the job's place.
spec fn has_come_for(fresh: Team, team: Team) -> Bool {
  team.turn is some(ours)
    and fresh.turn is some(theirs)
    and theirs.place == ours.place
    and theirs.number > ours.number
    and fresh.place == ours.place
}

pub spec fn has_to_leave(board: Board, team: Team) -> Bool {
  applies(:cut_off, board, team)
    or applies(:time_up, board, team)
    or applies(:out_of_contact, board, team)
    or applies(:reading_overdue, board, team)
    or applies(:no_standby, board, team)
    or applies(:split, board, team)
    or applies(:relief_done, board, team)
    or applies(:job_done, board, team)
}

// Whether a team was called out already, or has to leave for a reason other than a handover.
pub spec fn is_leaving(board: Board, earlier: [Call], team: Team) -> Bool {
  withdraws(earlier, team.id) or has_to_leave(board, team)
}

// Whether a fresh team has come for this one, and isn't called out by `calls`.
pub spec fn is_replaced(board: Board, calls: [Call], team: Team) -> Bool {
  any fresh in board.inside { has_come_for(fresh, team) and not withdraws(calls, fresh.id) }
}

// Whether each team that's newly called out as handed over has been replaced.
pub spec fn hands_over_safely(calls: [Call], board: Board, earlier: [Call]) -> Bool {
  every call in calls {
    if call is :withdraw(withdrawal) and withdrawal.reason is :handed_over {
      withdraws(earlier, withdrawal.team) or any team in board.inside {
        team.id == withdrawal.team and is_replaced(board, calls, team)
      }
    }
  }
}

// Whether a call to withdraw has the reason that it was first given, or is new and has a true one.
pub spec fn has_cause(call: Call, board: Board, earlier: [Call]) -> Bool {
  :withdraw(withdrawal) = call else return true
  if withdraws(earlier, withdrawal.team) {
    any other in earlier {
      other is :withdraw(was) and was.team == withdrawal.team and was.reason == withdrawal.reason
    }
  } else {
    any team in board.inside {
      team.id == withdrawal.team and applies(withdrawal.reason, board, team)
    }
  }
}

pub spec fn owes_reading(board: Board, tally: Tally) -> Bool {
  any team in board.inside {
    any member in team.members {
      member.tally == tally
        and (team.missed_checks > 0
          or board.now - member.air.latest.at >= board.procedure.reading_interval)
    }
  }
}

// Returns the teams that have a call to withdraw.
pub fn called_out(calls: [Call]) -> List<TeamId> {
  claim result == withdrawn_in(calls)
  claim every id: TeamId { result.has(id) == withdraws(calls, id) }

  calls.filter_map(call => if call is :withdraw(withdrawal) { withdrawal.team } else { none })
}

// Returns the calls that stand now, most urgent kind first, given those that stood before.
pub fn revise(board: Board, standing: [Call]) -> List<Call> {
  // **Called out.**
  claim every team in board.inside {
    if has_to_leave(board, team) or withdraws(standing, team.id) { withdraws(result, team.id) }
  }

  claim every call in result { has_cause(call, board, standing) }

  // **Handing over.**
  claim every team in board.inside {
    withdraws(result, team.id)
      == (is_leaving(board, standing, team) or is_replaced(board, result, team))
  }

  claim hands_over_safely(result, board, standing)

  // **Readings.**
  claim every tally: Tally { result.has(:read_gauge(tally)) == owes_reading(board, tally) }

  // **Relief.**
  claim every team in board.inside {
    if is_in_danger(board, team) { relieves(result, team.id) }
  }

  claim shares_out_standby(reliefs_in(result), board)
  claim are_in_order(reliefs_in(result), board), are_served_in_order(reliefs_in(result), board)

  // **Jobs.**
  claim shares_out_spares(take_overs_in(result), board, reliefs_in(result))
  claim lists_due_jobs(take_overs_in(result), board, withdrawn_in(result))

  // **Open routes.**
  claim every call in result { is_sound(call, board, result) }
  claim are_consistent(result)

  leaving = withdrawals(board, standing)
  teams_leaving = leaving.map(withdrawal => withdrawal.team)
  (needed, spares) = reliefs(board, teams_leaving)
  due = take_overs(board, teams_leaving, spares, proof_only(needed))
  shortfall = teams_short(board, needed, due)

  var calls = needed.map(relief => Call.relieve(relief))
  calls += due.map(take_over => Call.take_over(take_over))
  if shortfall > 0 { calls.push(:ready_teams(shortfall)) }
  calls += leaving.map(withdrawal => Call.withdraw(withdrawal))
  calls += gauge_calls(board)
  prove reliefs_in(calls) == needed
  prove take_overs_in(calls) == due
  prove withdrawn_in(calls) == teams_leaving
  prove every id: TeamId {
    withdraws(calls, id) == any withdrawal in leaving { withdrawal.team == id }
  }

  prove every team in board.inside {
    withdraws(calls, team.id)
      == (is_leaving(board, standing, team) or is_followed(board, standing, team))
  }

  prove every team in board.inside {
    is_followed(board, standing, team) == is_replaced(board, calls, team)
  } by {
    last_to_come_stays(board, standing, team)
  }

  calls
}

// Returns how many more teams have to be made ready, so that every call for relief and every job
// that can be reached has one, and another is left standing by.
fn teams_short(board: Board, needed: [Relief], due: [TakeOver]) -> Int {
  without_team = needed.count(relief => relief.responder is :nobody)
    + due.count(take_over => take_over.route is not none and take_over.team is none)
  if board.inside.is_empty() and without_team == 0 { return 0 }
  if board.standby_teams().is_empty() { without_team + 1 } else { without_team }
}

// Whether a fresh team has come for this one, and has no reason to leave but a handover.
spec fn is_followed(board: Board, standing: [Call], team: Team) -> Bool {
  any fresh in board.inside {
    has_come_for(fresh, team) and not is_leaving(board, standing, fresh)
  }
}

spec fn is_grounds(reason: WithdrawalReason, board: Board, standing: [Call], team: Team) -> Bool {
  withdraws(standing, team.id)
    or if reason is :handed_over {
      is_followed(board, standing, team)
    } else {
      has_to_leave(board, team)
    }
}

// Of the fresh teams that have come for one, the last to be assigned is followed by none.
proof fn last_to_come_stays(board: Board, standing: [Call], team: Team) {
  claim if is_followed(board, standing, team) {
    any fresh in board.inside {
      has_come_for(fresh, team)
        and not is_leaving(board, standing, fresh)
        and not is_followed(board, standing, fresh)
    }
  }

  come = board.inside.filter(
    fresh => has_come_for(fresh, team) and not is_leaving(board, standing, fresh)
  )
  if come.max_by(fresh => fresh.turn?.number else 0) is some(last) {
    prove not is_followed(board, standing, last)
  }
}

fn withdrawals(board: Board, standing: [Call]) -> List<Withdrawal> {
  claim every team in board.inside {
    if is_leaving(board, standing, team) or is_followed(board, standing, team) {
      any withdrawal in result { withdrawal.team == team.id }
    }
  }

  claim every withdrawal in result {
    any team in board.inside {
      team.id == withdrawal.team and is_grounds(withdrawal.reason, board, standing, team)
    }
  }

  claim every withdrawal in result { has_cause(:withdraw(withdrawal), board, standing) }
  claim every withdrawal in result { withdrawal.is_sound(board) }
  claim every j in 0..result.size {
    every i in 0..j { result[i].team != result[j].team }
  }

  has_standby = not board.standby_teams().is_empty()
  at_work = turns_at_work(board, standing, has_standby)
  var leaving = List<Withdrawal>()
  for index, team in board.inside {
    invariant every done in board.inside[..index] {
      if is_leaving(board, standing, done) or is_followed(board, standing, done) {
        any withdrawal in leaving { withdrawal.team == done.id }
      }
    }

    invariant every withdrawal in leaving {
      any done in board.inside[..index] {
        done.id == withdrawal.team and is_grounds(withdrawal.reason, board, standing, done)
      }
    }

    invariant every withdrawal in leaving { has_cause(:withdraw(withdrawal), board, standing) }

    reason =
      own_reason(board, standing, team, has_standby) else handover(team, at_work) else continue
    route = board.building.route(team.place, outside)
    call = Withdrawal { team: team.id, reason, route }

    // Without these steps, the search for the last invariant reaches its limit.
    prove withdraws(standing, team.id) or applies(reason, board, team)
    prove has_cause(:withdraw(call), board, standing)
    leaving.push(call)
  }

  leaving
}

// Returns the turns of the teams that are at their job's place, with no reason of their own to
// leave. One of them may be handed over itself, but only to a later one, which then takes over from
// both.
fn turns_at_work(board: Board, standing: [Call], has_standby: Bool) -> List<Turn> {
  proved require has_standby == board.has_standby()

  claim every turn: Turn {
    result.has(turn) == any team in board.inside {
      team.turn == turn and team.place == turn.place and not is_leaving(board, standing, team)
    }
  }

  board.inside.filter_map(team => {
    turn = try team.turn
    is_at_work = team.place == turn.place and own_reason(board, standing, team, has_standby) is none
    if is_at_work { turn } else { none }
  })
}

fn handover(team: Team, at_work: [Turn]) -> WithdrawalReason? {
  turn = try team.turn
  if at_work.any(other => other.comes_after(turn)) { :handed_over } else { none }
}

// Returns why a team has to leave, whether or not another has come to take over from it.
fn own_reason(board: Board, standing: [Call], team: Team, has_standby: Bool) -> WithdrawalReason? {
  require board.building.has_place(team.place)
  proved require has_standby == board.has_standby()

  claim (result is not none) == is_leaving(board, standing, team)
  claim if result is :handed_over { withdraws(standing, team.id) }

  // A team that has been told to leave mustn't be told otherwise by one better reading.
  earlier_reason(standing, team.id) else new_reason(board, team, has_standby)
}

fn earlier_reason(standing: [Call], team: TeamId) -> WithdrawalReason? {
  for call in standing {
    if call is :withdraw(withdrawal) and withdrawal.team == team { return withdrawal.reason }
  }

  none
}

fn new_reason(board: Board, team: Team, has_standby: Bool) -> WithdrawalReason? {
  require board.building.has_place(team.place)
  proved require has_standby == board.has_standby()

  claim match result {
    some(reason) => applies(reason, board, team)
    none => not has_to_leave(board, team)
  }

  way_out = board.building.way_out(team.place) else return :cut_off
  if team.is_out_of_contact(board.procedure) { return :out_of_contact }
  if board.now >= team.turn_back_at(board.procedure, way_out) { return :time_up }
  if team.members.any(member => is_reading_overdue(board, member)) { return :reading_overdue }
  if not has_standby and team.relieves is none { return :no_standby }
  if team.split_at is not none { return :split }
  if team.relieves is some(id) and not board.is_inside(id) { return :relief_done }
  if team.turn is some(turn) and not board.has_job(turn.place) { :job_done } else { none }
}

// After a missed radio check, everyone in the team is asked, until one of them is heard from.
fn gauge_calls(board: Board) -> List<Call> {
  claim every call in result { call is :read_gauge(_) }
  claim every tally: Tally { result.has(:read_gauge(tally)) == owes_reading(board, tally) }

  var calls = List<Call>()
  for team in board.inside {
    for member in team.members {
      if team.missed_checks > 0 or board.now >= reading_due_at(board, member) {
        calls.push(:read_gauge(member.tally))
      }
    }
  }

  calls
}

fn reading_due_at(board: Board, member: Member) -> Int {
  Int(member.air.latest.at) + board.procedure.reading_interval
}

fn is_reading_overdue(board: Board, member: Member) -> Bool {
  board.now >= reading_due_at(board, member) + board.procedure.reading_grace
}
