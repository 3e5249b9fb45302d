// What the tests of whole drills share: ways to begin one, to read it, and to write its calls.

import /drill { Drill }
import /src/building { Passage, Route }
import /src/calls { Call }
import /src/fixtures {
  assigned, cellar, hall, house, job_opened, ordinary_sets, pair, passed, rare_readings,
  sent_to_relieve, to_cellar, usual,
}
import /src/jobs { TakeOver }
import /src/procedure { Procedure }
import /src/relief { Relief, ReliefReason, Responder }
import /src/team { Crew }
import /src/units { Place, Seconds, TeamId }
import /src/withdrawal { Withdrawal, WithdrawalReason }

// A drill with nobody on the board, in the places that these passages join.
pub fn drill_in(passages: [Passage], procedure: Procedure) -> Drill {
  place_count = 1 + (passages.map(way => max(way.from, way.to)).max() else 0)
  Drill.new(place_count, passages, procedure)
}

// The teams are on the board at time 0, in this order. The annexes are added to the house.
pub fn with_teams(
  crews: [Crew],
  procedure: Procedure = rare_readings,
  annexes: [Passage] = [],
) -> Drill {
  var drill = drill_in(house[..] + annexes, procedure)
  for crew in crews { drill.report(0, :checked_in(crew)) }
  drill
}

pub const two_waiting: List<Crew> = [ordinary_sets(2), ordinary_sets(3)]
pub const three_waiting: List<Crew> = two_waiting + [ordinary_sets(4)]

// Team 1 went in at time 0, on ordinary sets, and the others wait outside.
pub fn with_team_inside(
  waiting: [Crew] = two_waiting,
  procedure: Procedure = rare_readings,
  annexes: [Passage] = [],
) -> Drill {
  var drill = with_teams([ordinary_sets(1)] + waiting, procedure, annexes)
  drill.report(0, :sent_in(1))
  drill
}

// The same, and it reported the cellar at 120. It has to turn back at 1521.
pub fn with_team_in_cellar(
  waiting: [Crew] = two_waiting,
  procedure: Procedure = rare_readings,
  annexes: [Passage] = [],
) -> Drill {
  var drill = with_team_inside(waiting, procedure, annexes)
  drill.report(120, passed(1, cellar))
  drill
}

// Team 1 misses radio checks at 130 and 140, and so is out of contact.
pub fn go_silent(edit drill: Drill) {
  drill.report(130, :missed_check(1))
  drill.report(140, :missed_check(1))
}

// Team 2 goes in for team 1 at 140, and reports the hall at 170.
pub fn start_rescue(edit drill: Drill) {
  drill.report(140, sent_to_relieve(2, 1))
  drill.report(170, passed(2, hall))
}

// Team 1 is in the cellar, and has gone silent.
pub fn with_silent_team(waiting: [Crew], annexes: [Passage] = []) -> Drill {
  var drill = with_team_in_cellar(waiting, annexes: annexes)
  go_silent(edit drill)
  drill
}

// The same, and its rescue has started.
pub fn with_rescue(waiting: [Crew]) -> Drill {
  var drill = with_silent_team(waiting)
  start_rescue(edit drill)
  drill
}

// Team 1 was put on a job in the cellar at time 0, and got there at 120. The others wait outside.
pub fn with_job(waiting: [Crew] = two_waiting, stay: Seconds = 300) -> Drill {
  var drill = with_teams([ordinary_sets(1)] + waiting)
  drill.report(0, job_opened(cellar, stay))
  drill.report(0, assigned(1, cellar))
  drill.report(120, passed(1, cellar))
  drill
}

// With this, a test can let the air run down without giving readings.
const no_readings: Procedure = Procedure { ..usual, reading_interval: 100_000 }

// Teams 1 to 3 are pairs who use a bar every 10 seconds, and team 1 has been in the cellar since
// time 0. It's down to the reserve at 2400, is 170 seconds from the outside, and turns back at
// 1970.
pub fn with_round_numbers(procedure: Procedure = no_readings) -> Drill {
  var drill = with_teams([pair(1), pair(2), pair(3)], procedure)
  drill.report(0, :sent_in(1))
  drill.report(0, passed(1, cellar))
  drill
}

pub fn withdrawals(drill: Drill) -> List<(TeamId, WithdrawalReason)> {
  drill.calls()
    .filter_map(call => if call is :withdraw(out) { (out.team, out.reason) } else { none })
}

pub fn withdrawal_for(drill: Drill, team: TeamId) -> Withdrawal? {
  for call in drill.calls() {
    if call is :withdraw(withdrawal) and withdrawal.team == team { return withdrawal }
  }

  none
}

pub fn reason_for(drill: Drill, team: TeamId) -> WithdrawalReason? {
  withdrawal_for(drill, team)?.reason
}

pub fn relief_for(drill: Drill, team: TeamId) -> Relief? {
  for call in drill.calls() {
    if call is :relieve(relief) and relief.team == team { return relief }
  }

  none
}

pub fn calls_for_help(drill: Drill) -> List<Call> {
  drill.calls().filter(call => call is :relieve(_) | :ready_teams(_))
}

pub fn calls_except_readings(drill: Drill) -> List<Call> {
  drill.calls().filter(call => call is not :read_gauge(_))
}

pub fn call_to_take_over(drill: Drill) -> TakeOver? {
  for call in drill.calls() {
    if call is :take_over(take_over) { return take_over }
  }

  none
}

pub fn route_ahead(drill: Drill, team: TeamId) -> Route? {
  status = drill.status()
  shown = status.inside.first_where(each => each.team == team) else panic("the team is inside")
  shown.route_ahead
}

pub fn places(route: Route?) -> List<Place>? { (try route).legs.map(leg => leg.to) }

// Returns the places along a team's route ahead, and its seconds.
pub fn way_ahead(drill: Drill, team: TeamId) -> (List<Place>, Int)? {
  route = try route_ahead(drill, team)
  (try places(route), route.seconds)
}

pub fn relieve(
  team: TeamId,
  reason: ReliefReason,
  responder: Responder,
  take route: Route?,
) -> Call {
  :relieve(Relief { team, reason, responder, route })
}

pub fn withdraw(team: TeamId, reason: WithdrawalReason, take route: Route?) -> Call {
  :withdraw(Withdrawal { team, reason, route })
}

pub fn take_over(team: TeamId?, take route: Route? = to_cellar, place: Place = cellar) -> Call {
  :take_over(TakeOver { place, team, route })
}
