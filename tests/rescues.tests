// A relief team once it has gone in: whether it counts as on its way, and when it comes out.

import /drill { Drill }
import /src/building { Leg, Route, outside }
import /src/fixtures {
  Rooms, cellar, cellar_steps, corrected, hall, hallway, house, no_legs, ordinary_sets, pair,
  passages_of, passed, reading, round_by_yard, sent_to_relieve, small_sets, stairs, to_cellar,
  usual, yard,
}
import /src/procedure { Procedure }
import /src/team { Wearer }
import ./drills {
  calls_for_help, places, reason_for, relief_for, relieve, route_ahead, two_waiting, way_ahead,
  with_rescue, with_round_numbers, with_team_in_cellar, withdrawal_for, withdrawals,
}
import ./generated { CylinderSize, FewBars, Litres, Move, play, walks_on, with_silence_at }

const from_hall: Route = Route { legs: to_cellar.legs[1..], seconds: 90 }

// As `with_round_numbers`, but the team has been silent, and team 2 went in for it at time 100.
fn with_relief_sent() -> Drill {
  var drill = with_round_numbers()
  drill.report(10, :missed_check(1))
  drill.report(20, :missed_check(1))
  drill.report(100, sent_to_relieve(2, 1))
  drill
}

test "a relief team on its way is directed around a new blockage" {
  var drill = with_relief_sent()
  drill.report(130, passed(2, hall))
  expect relief_for(drill, 1)?.responder == :on_its_way(2)
  expect places(relief_for(drill, 1)?.route) == [stairs, cellar]
  drill.report(135, :blocked(hallway))
  expect places(relief_for(drill, 1)?.route) == [outside, yard, stairs, cellar]
}

test "a relief team that's called out itself no longer counts as help" {
  var drill = with_relief_sent()
  drill.report(200, reading(21, 70))
  expect reason_for(drill, 2) == :time_up and relief_for(drill, 1)?.responder == :nobody
}

test "a relief team comes out once everyone that it went in for is checked out" {
  var drill = with_relief_sent()
  drill.report(500, :checked_out(11))
  expect reason_for(drill, 2) is none
  drill.report(500, :checked_out(12))
  expect reason_for(drill, 2) == :relief_done and relief_for(drill, 1) is none
}

test "a rescue goes on when the last standby team is lost" {
  var drill = with_rescue(two_waiting)
  drill.report(210, passed(2, stairs))
  drill.report(255, :checked_out(31))
  down_the_steps = Route { legs: [Leg { passage: cellar_steps, to: cellar }], seconds: 50 }
  expect withdrawals(drill) == [(1, :out_of_contact)]
  expect calls_for_help(drill)
    == [relieve(1, :out_of_contact, :on_its_way(2), down_the_steps), :ready_teams(1)]

  drill.report(260, passed(2, cellar))
  expect calls_for_help(drill)
    == [relieve(1, :out_of_contact, :on_its_way(2), no_legs), :ready_teams(1)]
  for tally in [11, 12] { drill.report(400, :checked_out(u32(tally))) }
  expect withdrawals(drill) == [(2, :relief_done)]
}

// Team 2 would have to turn back in the cellar at 263, and the way round takes until 370.
fn with_rescue_blocked() -> Drill {
  var drill = with_rescue([small_sets(2, 245), ordinary_sets(3), ordinary_sets(4)])
  drill.report(170, :blocked(hallway))
  drill
}

test "a relief team that can't go the way round doesn't count, and the next is offered at once" {
  var drill = with_rescue_blocked()
  expect calls_for_help(drill) == [relieve(1, :out_of_contact, :send(3), round_by_yard)]
  expect withdrawals(drill) == [(1, :out_of_contact)]

  drill.report(200, sent_to_relieve(3, 1))
  expect calls_for_help(drill) == [relieve(1, :out_of_contact, :on_its_way(3), round_by_yard)]
}

test "it counts again once the way is clear, until it's too late to arrive" {
  var drill = with_rescue_blocked()
  drill.report(180, :cleared(hallway))
  for now in [180, 212] {
    drill.advance(u32(now))
    expect calls_for_help(drill) == [relieve(1, :out_of_contact, :on_its_way(2), from_hall)]
  }

  drill.advance(213)
  expect calls_for_help(drill) == [relieve(1, :out_of_contact, :send(3), to_cellar)]
  expect withdrawals(drill) == [(1, :out_of_contact)]
}

test "a relief team doesn't count once the search moves out of its reach" {
  var drill = with_team_in_cellar([small_sets(2, 244), ordinary_sets(3), ordinary_sets(4)])
  drill.report(430, passed(1, outside))
  drill.report(440, :checked_out(11))
  for now in [445, 450] { drill.report(u32(now), :missed_check(1)) }
  expect calls_for_help(drill) == [relieve(1, :out_of_contact, :send(2), no_legs)]

  drill.report(450, sent_to_relieve(2, 1))
  drill.advance(499)
  expect calls_for_help(drill) == [relieve(1, :out_of_contact, :on_its_way(2), no_legs)]
  drill.advance(500)
  expect calls_for_help(drill) == [relieve(1, :out_of_contact, :send(3), to_cellar)]
}

test "a relief team stops counting after a low reading, and counts again once that's corrected" {
  var drill = with_rescue([small_sets(2, 245), ordinary_sets(3), ordinary_sets(4)])
  drill.report(175, reading(21, 230))
  expect calls_for_help(drill) == [relieve(1, :out_of_contact, :send(3), to_cellar)]
  expect reason_for(drill, 2) is none and way_ahead(drill, 2) == ([stairs, cellar], 90)

  drill.report(180, corrected(21, 234, 175))
  expect calls_for_help(drill) == [relieve(1, :out_of_contact, :on_its_way(2), from_hall)]
}

test "a relief team that has arrived counts until its own time is up, even with no standby team" {
  var drill = with_rescue(two_waiting)
  drill.report(210, passed(2, stairs))
  drill.report(255, :checked_out(31))
  drill.report(260, passed(2, cellar))
  drill.advance(1660)
  expect calls_for_help(drill)
    == [relieve(1, :out_of_contact, :on_its_way(2), no_legs), :ready_teams(1)]

  drill.advance(1661)
  expect reason_for(drill, 2) == :time_up and route_ahead(drill, 2) is none
  expect calls_for_help(drill) == [relieve(1, :out_of_contact, :nobody, to_cellar), :ready_teams(2)]
}

// What happens to a relief team, or to the building around it.
type Setback = strays_to(u8) | loses_air(FewBars) | collapse(u8) | cleared(u8) | dawdles

test "whatever holds it up, a relief team is shown as on its way exactly while it would arrive" (
  rooms: Rooms,
  place: u8,
  relief_delay: u8,
  cylinder_ml: CylinderSize,
  litres_per_minute: Litres,
  // Each comes that many seconds after the one before.
  setbacks: List<(u8, Setback)>,
) {
  passages = passages_of(rooms)
  set = Wearer { tally: 22, bar: 300, cylinder_ml, litres_per_minute }
  var drill = with_silence_at(passages, u32(place % (rooms.size + 1)), relief_delay, set)
  var now = drill.status().now, left_at = now, bar: u16 = 300
  drill.report(now, sent_to_relieve(2, 1))
  for (seconds, setback) in setbacks {
    now += seconds
    drill.advance(now)
    match setback {
      :strays_to(room) => {
        drill.report(now, passed(2, u32(room % (rooms.size + 1))))
        left_at = now
      }
      :loses_air(bars) if bar > bars => {
        bar -= bars
        drill.report(now, reading(22, bar))
      }
      :collapse(passage) => drill.report(now, :blocked(u32(passage % passages.size)))
      :cleared(passage) => drill.report(now, :cleared(u32(passage % passages.size)))
      else => {}
    }

    is_shown = relief_for(drill, 1)?.responder == :on_its_way(2)
    expect is_shown == walks_on(drill, passages, 2, left_at)
  }
}

test "whatever happens outside, a relief team fares as it would with another team standing by" (
  // Each comes that many seconds after the one before.
  moves: List<(u8, Move)>,
) {
  var short = Drill.new(5, house, Procedure { ..usual, reading_interval: 1500 })
  for team in 0..3 { short.report(0, :checked_in(pair(u32(team)))) }
  play(edit short, [(0, :sends(0)), (120, :reaches(0, cellar)), (10, :misses(0)), (10, :misses(0))])
  play(edit short, [(0, :relieves(1, 0))])

  // No move names team 9.
  var staffed = copy short, now = short.status().now
  staffed.report(now, :checked_in(pair(9)))
  for (seconds, move) in moves {
    now += seconds
    staffed.advance(now)
    short.report(now, move.report()) catch _ { continue }
    staffed.report(now, move.report())
    expect withdrawal_for(short, 1) == withdrawal_for(staffed, 1)
  }
}
