// What the officer is asked to do. A call stands until what it asks for is done or isn't needed.

import ./board { Board }
import ./handover { is_replaced }
import ./jobs { TakeOver, lists_due_jobs, shares_out_spares, take_overs }
import ./readings { gauge_calls, owes_reading }
import ./relief {
  Relief, are_in_order, are_served_in_order, is_in_danger, reliefs, shares_out_standby,
}
import ./units { Tally, TeamId }
import ./withdrawal {
  Withdrawal, hands_over_safely, has_cause, has_to_leave, has_own_reason, teams_of, withdrawals,
  withdrawn_in, withdraws,
}

pub type Call =
  // A team needs help. This stands for as long as it does, even once a relief team is on its way.
  | relieve(Relief)
  // Get this many more teams ready outside.
  | ready_teams(Int)
  // Order a team out. This stands until its last member is checked out.
  | withdraw(Withdrawal)
  // Ask this person for their gauge reading.
  | read_gauge(Tally)
  // Assign the next team to a job. This stands while the job's due time has come, or it has none.
  | take_over(TakeOver)

pub spec fn relieves(calls: [Call], team: TeamId) -> Bool {
  any call in calls { call is :relieve(relief) and relief.team == team }
}

pub spec fn reliefs_in(calls: [Call]) -> [Relief] {
  calls.filter_map(call => if call is :relieve(relief) { relief } else { none })
}

pub spec fn take_overs_in(calls: [Call]) -> [TakeOver] {
  calls.filter_map(call => if call is :take_over(take_over) { take_over } else { none })
}

// Whether two calls are of one kind, and about the same team, person or job.
pub spec fn have_same_subject(a: Call, b: Call) -> Bool { subject(a) == subject(b) }

spec fn subject(call: Call) -> (Int, Int) {
  match call {
    :relieve(relief) => (0, relief.team)
    :ready_teams(_) => (1, 0)
    :withdraw(withdrawal) => (2, withdrawal.team)
    :read_gauge(tally) => (3, tally)
    :take_over(take_over) => (4, take_over.place)
  }
}

// Whether no two of the calls say different things about one subject.
pub spec fn are_consistent(calls: [Call]) -> Bool {
  every a in calls {
    every b in calls { a == b or not have_same_subject(a, b) }
  }
}

// A relief team that has been called out isn't counted on.
pub spec fn is_sound(call: Call, board: Board, calls: [Call]) -> Bool {
  match call {
    :relieve(relief) => relief.is_sound(board)
      and if relief.responder is :on_its_way(id) { not withdraws(calls, id) }
    :withdraw(withdrawal) => withdrawal.is_sound(board)
    :take_over(take_over) => take_over.is_sound(board)
    :ready_teams(_) | :read_gauge(_) => true
  }
}

// Returns the calls that stand now, most urgent kind first, given those that stood before.
pub fn revise(board: Board, standing: [Call]) -> List<Call> {
  // **Called out.**
  claim every team in board.inside {
    if has_to_leave(board, team) or withdraws(standing, team.id) { withdraws(result, team.id) }
  }

  claim every call in result { has_cause(call, board, standing) }

  // **Handing over.**
  claim every team in board.inside {
    withdraws(result, team.id)
      == (has_own_reason(board, standing, team) or is_replaced(board, team, withdrawn_in(result)))
  }

  claim hands_over_safely(result, board, standing)

  // **Readings.**
  claim every tally: Tally { result.has(:read_gauge(tally)) == owes_reading(board, tally) }

  // **Relief.**
  claim every team in board.inside {
    if is_in_danger(board, team) { relieves(result, team.id) }
  }

  claim shares_out_standby(reliefs_in(result), board)
  claim are_in_order(reliefs_in(result), board), are_served_in_order(reliefs_in(result), board)

  // **Jobs.**
  claim shares_out_spares(take_overs_in(result), board, reliefs_in(result))
  claim lists_due_jobs(take_overs_in(result), board, withdrawn_in(result))

  // **Open routes.**
  claim every call in result { is_sound(call, board, result) }
  claim are_consistent(result)

  withdrawn = withdrawals(board, standing)
  leaving = teams_of(withdrawn)
  (needed, spares) = reliefs(board, leaving)
  due = take_overs(board, leaving, spares, proof_only(needed))
  listed(needed, due, teams_short(board, needed, due), withdrawn, gauge_calls(board))
}

// Puts the calls in one list, with the most urgent kind first.
fn listed(
  needed: [Relief],
  due: [TakeOver],
  shortfall: Int,
  withdrawn: [Withdrawal],
  gauges: [Call],
) -> List<Call> {
  proved require every call in gauges { call is :read_gauge(_) }

  claim reliefs_in(result) == needed, take_overs_in(result) == due
  claim withdrawn_in(result) == teams_of(withdrawn)
  claim every call: Call {
    result.has(call) == match call {
      :relieve(relief) => needed.has(relief)
      :take_over(take_over) => due.has(take_over)
      :ready_teams(count) => count == shortfall > 0
      :withdraw(withdrawal) => withdrawn.has(withdrawal)
      :read_gauge(_) => gauges.has(call)
    }
  }

  var calls = needed.map(relief => Call.relieve(relief))
  calls += due.map(take_over => Call.take_over(take_over))
  if shortfall > 0 { calls.push(:ready_teams(shortfall)) }
  calls += withdrawn.map(withdrawal => Call.withdraw(withdrawal))
  calls += gauges
  calls
}

// Returns how many more teams have to be made ready, so that every call for relief and every job
// that can be reached has one, and another is left standing by.
fn teams_short(board: Board, needed: [Relief], due: [TakeOver]) -> Int {
  without_team = needed.count(relief => relief.responder is :nobody)
    + due.count(take_over => take_over.route is not none and take_over.team is none)
  if board.inside.is_empty() and without_team == 0 { return 0 }
  if board.is_anyone_ready() { without_team } else { without_team + 1 }
}
