// When relief is called for, which team is offered, and which call is served first.

import /drill { Drill }
import /src/building { Passage, outside }
import /src/fixtures {
  Rooms, back_door, cellar, cellar_steps, hall, no_legs, ordinary_sets, pair, passages_of, passed,
  reading, sent_to_relieve, side_gate, small_sets, stairs, to_cellar, to_hall, to_yard, yard,
}
import /src/relief { Relief, Responder }
import /src/team { Wearer }
import /src/units { Seconds }
import ./drills {
  calls_for_help, go_silent, places, reason_for, relief_for, relieve, three_waiting,
  with_round_numbers, with_silent_team, with_team_inside, with_teams, withdrawals,
}
import ./generated { CylinderSize, Litres, walks_on, with_round_times, with_silence_at }

test "relief is called at the last second that gets it there before the reserve" {
  var drill = with_round_numbers()
  drill.advance(2400 - 90 - 170 - 1)
  expect relief_for(drill, 1) is none

  drill.advance(2400 - 90 - 170)
  relief = relief_for(drill, 1) else panic("relief is due")
  expect relief.reason == :low_air and relief.responder == :send(2)
  expect places(relief.route) == [hall, stairs, cellar]
}

test "a team that turns back on time needs no relief" {
  var drill = with_round_numbers()
  for (now, place) in [(2070, stairs), (2110, hall), (2140, outside)] {
    drill.advance(Seconds(now - 1))
    expect relief_for(drill, 1) is none
    drill.report(Seconds(now), passed(1, place))
  }

  expect relief_for(drill, 1) is none
}

test "a team that's cut off needs relief until a way is cleared" {
  var drill = with_round_numbers()
  drill.report(10, :blocked(cellar_steps))
  expect relief_for(drill, 1)
    == Relief { team: 1, reason: :cut_off, responder: :send(2), route: none }
  drill.report(20, :cleared(cellar_steps))
  expect relief_for(drill, 1) is none and reason_for(drill, 1) == :cut_off
}

test "a relief team needs a standby team, and someone to relieve" {
  var drill = with_round_numbers()
  expect drill.report(0, sent_to_relieve(2, each(u32(2), 3, 9))) fails :team_not_inside

  drill.report(5, :sent_in(2))
  drill.report(10, :blocked(cellar_steps))
  expect relief_for(drill, 1)?.responder == :nobody and drill.calls().has(:ready_teams(1))
  expect drill.report(20, sent_to_relieve(3, 1)) fails :no_standby

  drill.report(30, :checked_in(pair(4)))
  expect relief_for(drill, 1)?.responder == :send(3) and not drill.calls().has(:ready_teams(1))
  drill.report(40, sent_to_relieve(3, 1))
}

test "a team that would be called out as it arrives is passed over" {
  drill = with_silent_team([small_sets(2, 244), ordinary_sets(3)])
  expect calls_for_help(drill) == [relieve(1, :out_of_contact, :send(3), to_cellar)]
}

test "with one more bar it's offered, and arrives" {
  var drill = with_silent_team([small_sets(2, 245), ordinary_sets(3)])
  expect calls_for_help(drill) == [relieve(1, :out_of_contact, :send(2), to_cellar)]

  drill.report(140, sent_to_relieve(2, 1))
  for (now, place) in [(170, hall), (210, stairs), (260, cellar)] {
    drill.report(u32(now), passed(2, place))
  }

  expect calls_for_help(drill) == [relieve(1, :out_of_contact, :on_its_way(2), no_legs)]
}

test "if no team can get there, another is called for, and one that's sent anyway doesn't count" {
  var drill = with_silent_team([small_sets(2, 244), small_sets(3, 244)])
  expect calls_for_help(drill) == [relieve(1, :out_of_contact, :nobody, to_cellar), :ready_teams(1)]

  drill.report(150, :checked_in(ordinary_sets(4)))
  expect calls_for_help(drill) == [relieve(1, :out_of_contact, :send(4), to_cellar)]
  drill.report(160, sent_to_relieve(2, 1))
  expect calls_for_help(drill) == [relieve(1, :out_of_contact, :send(4), to_cellar)]
  expect drill.status().inside.size == 2 and withdrawals(drill) == [(1, :out_of_contact)]
}

test "a team that would be called out at a checkpoint on the way is passed over" {
  loft = Passage { from: hall, to: 5, seconds: 300 }
  drill = with_silent_team([small_sets(2, 245), ordinary_sets(3)], [loft])
  expect calls_for_help(drill) == [relieve(1, :out_of_contact, :send(3), to_cellar)]
}

test "any ready team will do for a call with no route" {
  var drill = with_silent_team([small_sets(2, 244), ordinary_sets(3)])
  drill.report(150, :blocked(cellar_steps))
  expect calls_for_help(drill) == [relieve(1, :cut_off, :send(2), none)]
}

test "a team that's passed over can serve a nearer call" {
  var drill = with_silent_team([ordinary_sets(2), small_sets(3, 244), ordinary_sets(4)])
  drill.report(140, :checked_in(ordinary_sets(5)))
  drill.report(140, :sent_in(2))
  drill.report(170, passed(2, hall))
  for _ in 0..2 { drill.report(180, :missed_check(2)) }
  expect calls_for_help(drill) == [
    relieve(1, :out_of_contact, :send(4), to_cellar),
    relieve(2, :out_of_contact, :send(3), to_hall),
  ]
}

test "when two teams need relief, the one with less time is served first" {
  var drill = with_round_numbers()
  drill.report(0, :checked_in(pair(4)))
  drill.report(0, :sent_in(2))
  drill.report(100, passed(2, cellar))
  drill.report(100, reading(22, 270))
  drill.report(110, :blocked(cellar_steps))
  expect relief_for(drill, 2)?.responder == :send(3) and relief_for(drill, 1)?.responder == :nobody

  drill.report(120, :checked_in(pair(5)))
  expect relief_for(drill, 2)?.responder == :send(3) and relief_for(drill, 1)?.responder == :send(4)
}

test "if their air lasts until the same second, the one that went in first is served first" {
  var drill = with_teams([ordinary_sets(1)] + three_waiting)
  for team in [2, 1] { drill.report(0, :sent_in(u32(team))) }
  drill.report(30, passed(2, hall))
  drill.report(120, passed(1, cellar))
  go_silent(edit drill)
  expect calls_for_help(drill) == [relieve(1, :out_of_contact, :send(3), to_cellar)]

  for now in [150, 160] { drill.report(u32(now), :missed_check(2)) }
  expect calls_for_help(drill) == [
    relieve(2, :out_of_contact, :send(3), to_hall),
    relieve(1, :out_of_contact, :nobody, to_cellar),
    :ready_teams(1),
  ]
}

test "a team that can be reached gets the only spare team before one that's cut off" {
  var drill = with_team_inside(three_waiting)
  drill.report(10, :sent_in(2))
  drill.report(70, passed(2, yard))
  drill.report(120, passed(1, cellar))
  drill.report(140, :blocked(cellar_steps))
  expect calls_for_help(drill) == [relieve(1, :cut_off, :send(3), none)]

  drill.report(150, :missed_check(2))
  drill.report(160, :missed_check(2))
  expect calls_for_help(drill) == [
    relieve(2, :out_of_contact, :send(3), to_yard),
    relieve(1, :cut_off, :nobody, none),
    :ready_teams(1),
  ]
}

// Team 1 has been at the door since 200, and is low on air. Team 2 is in the yard.
fn with_team_at_the_door() -> Drill {
  var drill = with_team_inside(three_waiting)
  drill.report(200, passed(1, outside))
  drill.report(600, :sent_in(2))
  drill.report(660, passed(2, yard))
  drill.advance(1801)
  drill
}

test "a silent team gets the only spare team before one that's low on air at the door" {
  var drill = with_team_at_the_door()
  expect calls_for_help(drill) == [relieve(1, :low_air, :send(3), no_legs)]

  drill.report(1810, :missed_check(2))
  drill.report(1820, :missed_check(2))
  expect calls_for_help(drill) == [
    relieve(2, :out_of_contact, :send(3), to_yard),
    relieve(1, :low_air, :nobody, no_legs),
    :ready_teams(1),
  ]
}

test "so does a team that's cut off" {
  var drill = with_team_at_the_door()
  for passage in [side_gate, back_door] { drill.report(1810, :blocked(passage)) }
  expect calls_for_help(drill) == [
    relieve(2, :cut_off, :send(3), none),
    relieve(1, :low_air, :nobody, no_legs),
    :ready_teams(1),
  ]
}

test "a team at the door keeps its turn if it's silent too" {
  var drill = with_team_at_the_door()
  for team in [2, 2, 1, 1] { drill.report(1810, :missed_check(u32(team))) }
  expect calls_for_help(drill) == [
    relieve(1, :out_of_contact, :send(3), no_legs),
    relieve(2, :out_of_contact, :nobody, to_yard),
    :ready_teams(1),
  ]
}

// Sends a team for team 1, and returns whether it gets to the end without being called out.
fn arrives(take drill: Drill, passages: [Passage], team: u32) -> Bool {
  now = drill.status().now
  drill.report(now, sent_to_relieve(team, 1))
  walks_on(drill, passages, team, now)
}

test "the team that's offered is the first that would arrive, if each were really sent" (
  rooms: Rooms,
  are_times_round: Bool,
  place: u8,
  relief_delay: u8,
  cylinder_ml: CylinderSize,
  litres_per_minute: Litres,
) {
  passages = if are_times_round { with_round_times(rooms) } else { passages_of(rooms) }

  // Closes in on the least pressure that's enough, so that both sides of it are tried.
  var low: u16 = 61, high: u16 = 400
  while low <= high {
    bar = (low + high) / 2
    set = Wearer { tally: 22, bar, cylinder_ml, litres_per_minute }
    drill = with_silence_at(passages, u32(place % (rooms.size + 1)), relief_delay, set)
    first = [u32(2), 3].first_where(team => arrives(drill, passages, team))
    expect relief_for(drill, 1)?.responder == (first.map(team => Responder.send(team)) else :nobody)
    if first == 2 { high = bar - 1 } else { low = bar + 1 }
  }
}
