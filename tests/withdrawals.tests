// When a team is called out, why, and by what way. tests/jobs.tests has handovers.

import /src/building { Leg, Route, outside }
import /src/fixtures {
  cellar_steps, front_door, hall, hallway, ordinary_sets, pair, passed, reading, side_gate, stairs,
  yard,
}
import ./drills {
  places, reason_for, with_round_numbers, with_team_in_cellar, withdraw, withdrawal_for,
  withdrawals,
}

test "a team is called out at its turn-back time, and not before" {
  var drill = with_round_numbers()
  drill.advance(1969)
  expect drill.calls().is_empty()

  drill.advance(1970)
  legs = [
    Leg { passage: cellar_steps, to: stairs },
    Leg { passage: hallway, to: hall },
    Leg { passage: front_door, to: outside },
  ]
  route = Route { legs, seconds: 120 }
  expect drill.calls() == [withdraw(1, :time_up, route)]
}

test "a good reading doesn't undo a withdrawal that came due before it" {
  var drill = with_round_numbers()
  drill.report(1971, reading(11, 250))
  drill.report(1971, reading(12, 250))
  expect drill.status().inside[0].timing?.turn_back_at == 3441 and reason_for(drill, 1) == :time_up
}

test "a withdrawal stands until the last member is checked out, and doesn't come back" {
  var drill = with_round_numbers()
  drill.report(2000, passed(1, outside))
  drill.report(2000, :checked_out(11))
  expect reason_for(drill, 1) == :time_up
  drill.report(2000, :checked_out(12))
  expect drill.calls().is_empty()

  drill.report(2000, :checked_in(pair(1)))
  drill.report(2000, :sent_in(1))
  expect drill.calls().is_empty()
}

test "a blocked route can bring a withdrawal at once, and changes the way that it gives" {
  var drill = with_round_numbers()
  drill.report(1900, :blocked(hallway))
  expect reason_for(drill, 1) == :time_up
    and places(withdrawal_for(drill, 1)?.route) == [stairs, yard, outside]
  drill.report(1901, :blocked(side_gate))
  expect reason_for(drill, 1) == :time_up and places(withdrawal_for(drill, 1)?.route) is none
  drill.report(1902, :cleared(hallway))
  expect reason_for(drill, 1) == :time_up
    and places(withdrawal_for(drill, 1)?.route) == [stairs, hall, outside]
}

test "a team is called out when the last standby team is lost" {
  var drill = with_round_numbers()
  drill.report(10, :checked_out(21))
  expect reason_for(drill, 1) is none
  drill.report(20, reading(31, 100))
  expect reason_for(drill, 1) == :no_standby and drill.calls().has(:ready_teams(1))
}

test "a team that didn't go in as relief is still called out when the last standby team is lost" {
  var drill = with_team_in_cellar([ordinary_sets(2)])
  drill.report(255, :checked_out(21))
  expect withdrawals(drill) == [(1, :no_standby)]
}

test "nobody is left to work on after a teammate has come out" {
  var drill = with_round_numbers()
  drill.report(10, :checked_out(11))
  expect reason_for(drill, 1) == :split
}

test "a refused report still moves the clock, and so the calls" {
  var drill = with_round_numbers()
  expect drill.report(1970, reading(99, 200)) fails :unknown_tally
  expect reason_for(drill, 1) == :time_up
}
