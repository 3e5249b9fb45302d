// Who gets relief, from which team and by what way, in drills that are worked out by hand.

import /drill { Drill }
import /src/building { Leg, Passage, Route, outside }
import /src/fixtures {
  back_door, cellar, cellar_steps, front_door, hall, hallway, ordinary_sets, passed, reading,
  round_by_yard, sent_to_relieve, side_gate, small_sets, stairs, to_cellar, to_hall, to_yard, yard,
}
import ./drills {
  calls_for_help, relieve, three_waiting, two_waiting, with_rescue, with_silent_team,
  with_team_in_cellar, with_team_inside, withdrawals,
}

const no_legs: Route = Route { legs: [], seconds: 0 }

const to_stairs: Route = Route {
  legs: [Leg { passage: front_door, to: hall }, Leg { passage: hallway, to: stairs }],
  seconds: 70,
}

// Team 1 has been to the cellar and back by the hall, and only tally 11 checked out, at 440.
fn with_one_checked_out() -> Drill {
  var drill = with_team_in_cellar()
  drill.report(400, passed(1, hall))
  drill.report(430, passed(1, outside))
  drill.report(440, :checked_out(11))
  drill
}

test "someone who doesn't come out with their team is looked for where it last was" {
  var drill = with_one_checked_out()
  drill.advance(499)
  expect calls_for_help(drill).is_empty()

  for now in [500, 1801] {
    drill.advance(u32(now))
    expect calls_for_help(drill) == [relieve(1, :left_behind, :send(2), to_hall)]
  }
}

test "relief is never called for someone who checks out within the grace" {
  var drill = with_one_checked_out()
  drill.report(499, :checked_out(12))
  drill.advance(2000)
  expect not drill.timeline(0).any(entry => entry.event is :called(:relieve(_) | :ready_teams(_)))
}

test "a reading doesn't end the search, and a checkpoint inside only moves it" {
  var drill = with_one_checked_out()
  drill.report(510, reading(12, 240))
  expect calls_for_help(drill) == [relieve(1, :left_behind, :send(2), to_hall)]
  drill.report(520, passed(1, stairs))
  expect calls_for_help(drill) == [relieve(1, :left_behind, :send(2), to_stairs)]
}

test "after an early check-out, no checkpoint restarts the grace" {
  var drill = with_team_in_cellar()
  drill.report(300, :checked_out(11))
  drill.report(330, passed(1, cellar))
  drill.report(350, passed(1, outside))
  drill.advance(359)
  expect not drill.timeline(0).any(entry => entry.event is :called(:relieve(_) | :ready_teams(_)))
  drill.advance(360)
  expect calls_for_help(drill) == [relieve(1, :left_behind, :send(2), to_cellar)]
}

test "someone who's checked out by mistake in the cellar is looked for until the last is out" {
  var drill = with_team_in_cellar(three_waiting)
  drill.report(300, reading(12, 230))
  drill.report(310, :checked_out(12))
  expect withdrawals(drill) == [(1, :split)]
  drill.advance(369)
  expect calls_for_help(drill).is_empty()
  drill.advance(370)
  expect calls_for_help(drill) == [relieve(1, :left_behind, :send(2), to_cellar)]

  for (now, place) in [(380, stairs), (450, outside)] {
    drill.report(u32(now), passed(1, place))
    expect calls_for_help(drill) == [relieve(1, :left_behind, :send(2), to_stairs)]
  }

  drill.report(460, :checked_out(11))
  expect drill.calls().is_empty()
}

test "someone is left behind even if their team's report of the outside never came" {
  var drill = with_team_in_cellar(three_waiting)
  drill.report(400, passed(1, hall))
  drill.report(440, :checked_out(11))
  drill.advance(499)
  expect calls_for_help(drill).is_empty()

  var in_time = copy drill
  in_time.report(499, :checked_out(12))
  in_time.advance(2000)
  expect not in_time.timeline(0).any(entry => entry.event is :called(:relieve(_)))

  drill.advance(500)
  expect calls_for_help(drill) == [relieve(1, :left_behind, :send(2), to_hall)]
}

test "the search starts outside if the team reported no checkpoint inside" {
  var drill = with_team_inside()
  drill.report(100, :checked_out(11))
  drill.advance(160)
  expect calls_for_help(drill) == [relieve(1, :left_behind, :send(2), no_legs)]
}

test "the search starts at the same place whatever the reason, and whoever is on their way" {
  var drill = with_one_checked_out()
  drill.report(450, :missed_check(1))
  drill.report(460, :missed_check(1))
  expect calls_for_help(drill) == [relieve(1, :out_of_contact, :send(2), no_legs)]
  drill.advance(500)
  expect calls_for_help(drill) == [relieve(1, :out_of_contact, :send(2), to_hall)]
  drill.report(510, sent_to_relieve(2, 1))
  expect calls_for_help(drill) == [relieve(1, :out_of_contact, :on_its_way(2), to_hall)]
}

test "someone who's left behind a blockage has a call with no route" {
  var drill = with_one_checked_out()
  for passage in [front_door, hallway] { drill.report(500, :blocked(passage)) }
  expect calls_for_help(drill) == [relieve(1, :left_behind, :send(2), none)]
}

test "a team that would be called out as it arrives is passed over" {
  drill = with_silent_team([small_sets(2, 244), ordinary_sets(3)])
  expect calls_for_help(drill) == [relieve(1, :out_of_contact, :send(3), to_cellar)]
}

test "with one more bar it's offered, and arrives" {
  var drill = with_silent_team([small_sets(2, 245), ordinary_sets(3)])
  expect calls_for_help(drill) == [relieve(1, :out_of_contact, :send(2), to_cellar)]

  drill.report(140, sent_to_relieve(2, 1))
  for (now, place) in [(170, hall), (210, stairs), (260, cellar)] {
    drill.report(u32(now), passed(2, place))
  }

  expect calls_for_help(drill) == [relieve(1, :out_of_contact, :on_its_way(2), no_legs)]
}

test "if no team can get there, another is called for, and one that's sent anyway doesn't count" {
  var drill = with_silent_team([small_sets(2, 244), small_sets(3, 244)])
  expect calls_for_help(drill) == [relieve(1, :out_of_contact, :nobody, to_cellar), :ready_teams(1)]

  drill.report(150, :checked_in(ordinary_sets(4)))
  expect calls_for_help(drill) == [relieve(1, :out_of_contact, :send(4), to_cellar)]
  drill.report(160, sent_to_relieve(2, 1))
  expect calls_for_help(drill) == [relieve(1, :out_of_contact, :send(4), to_cellar)]
  expect drill.status().inside.size == 2 and withdrawals(drill) == [(1, :out_of_contact)]
}

test "a team that would be called out at a checkpoint on the way is passed over" {
  loft = Passage { from: hall, to: 5, seconds: 300 }
  drill = with_silent_team([small_sets(2, 245), ordinary_sets(3)], [loft])
  expect calls_for_help(drill) == [relieve(1, :out_of_contact, :send(3), to_cellar)]
}

test "any ready team will do for a call with no route" {
  var drill = with_silent_team([small_sets(2, 244), ordinary_sets(3)])
  drill.report(150, :blocked(cellar_steps))
  expect calls_for_help(drill) == [relieve(1, :cut_off, :send(2), none)]
}

test "a team that's passed over can serve a nearer crew" {
  var drill = with_silent_team([ordinary_sets(2), small_sets(3, 244), ordinary_sets(4)])
  drill.report(140, :checked_in(ordinary_sets(5)))
  drill.report(140, :sent_in(2))
  drill.report(170, passed(2, hall))
  for _ in 0..2 { drill.report(180, :missed_check(2)) }
  expect calls_for_help(drill) == [
    relieve(1, :out_of_contact, :send(4), to_cellar),
    relieve(2, :out_of_contact, :send(3), to_hall),
  ]
}

test "a crew that can be reached gets the only spare team before one that's cut off" {
  var drill = with_team_inside(three_waiting)
  drill.report(10, :sent_in(2))
  drill.report(70, passed(2, yard))
  drill.report(120, passed(1, cellar))
  drill.report(140, :blocked(cellar_steps))
  expect calls_for_help(drill) == [relieve(1, :cut_off, :send(3), none)]

  drill.report(150, :missed_check(2))
  drill.report(160, :missed_check(2))
  expect calls_for_help(drill) == [
    relieve(2, :out_of_contact, :send(3), to_yard),
    relieve(1, :cut_off, :nobody, none),
    :ready_teams(1),
  ]
}

// Team 1 has been at the door since 200, and is low on air. Team 2 is in the yard.
fn with_crew_at_the_door() -> Drill {
  var drill = with_team_inside(three_waiting)
  drill.report(200, passed(1, outside))
  drill.report(600, :sent_in(2))
  drill.report(660, passed(2, yard))
  drill.advance(1801)
  drill
}

test "a silent crew gets the only spare team before one that's low on air at the door" {
  var drill = with_crew_at_the_door()
  expect calls_for_help(drill) == [relieve(1, :low_air, :send(3), no_legs)]

  drill.report(1810, :missed_check(2))
  drill.report(1820, :missed_check(2))
  expect calls_for_help(drill) == [
    relieve(2, :out_of_contact, :send(3), to_yard),
    relieve(1, :low_air, :nobody, no_legs),
    :ready_teams(1),
  ]
}

test "so does a crew that's cut off" {
  var drill = with_crew_at_the_door()
  for passage in [side_gate, back_door] { drill.report(1810, :blocked(passage)) }
  expect calls_for_help(drill) == [
    relieve(2, :cut_off, :send(3), none),
    relieve(1, :low_air, :nobody, no_legs),
    :ready_teams(1),
  ]
}

test "a crew at the door keeps its turn if it's silent too" {
  var drill = with_crew_at_the_door()
  for team in [2, 2, 1, 1] { drill.report(1810, :missed_check(u32(team))) }
  expect calls_for_help(drill) == [
    relieve(1, :out_of_contact, :send(3), no_legs),
    relieve(2, :out_of_contact, :nobody, to_yard),
    :ready_teams(1),
  ]
}

test "a rescue goes on when the last standby team is lost" {
  var drill = with_rescue(two_waiting)
  drill.report(210, passed(2, stairs))
  drill.report(255, :checked_out(31))
  down_the_steps = Route { legs: [Leg { passage: cellar_steps, to: cellar }], seconds: 50 }
  expect withdrawals(drill) == [(1, :out_of_contact)]
  expect calls_for_help(drill)
    == [relieve(1, :out_of_contact, :on_its_way(2), down_the_steps), :ready_teams(1)]

  drill.report(260, passed(2, cellar))
  expect calls_for_help(drill)
    == [relieve(1, :out_of_contact, :on_its_way(2), no_legs), :ready_teams(1)]
  for tally in [11, 12] { drill.report(400, :checked_out(u32(tally))) }
  expect withdrawals(drill) == [(2, :relief_done)]
}

test "a team that didn't go in as relief is still called out when the last standby team is lost" {
  var drill = with_team_in_cellar([ordinary_sets(2)])
  drill.report(255, :checked_out(21))
  expect withdrawals(drill) == [(1, :no_standby)]
}

// Team 2 would have to turn back in the cellar at 263, and the way round takes until 370.
fn with_rescue_blocked() -> Drill {
  var drill = with_rescue([small_sets(2, 245), ordinary_sets(3), ordinary_sets(4)])
  drill.report(170, :blocked(hallway))
  drill
}

test "a relief team that can't go the way round doesn't count, and the next is offered at once" {
  var drill = with_rescue_blocked()
  expect calls_for_help(drill) == [relieve(1, :out_of_contact, :send(3), round_by_yard)]
  expect withdrawals(drill) == [(1, :out_of_contact)]

  drill.report(200, sent_to_relieve(3, 1))
  expect calls_for_help(drill) == [relieve(1, :out_of_contact, :on_its_way(3), round_by_yard)]
}

test "it counts again once the way is clear, until it's too late to arrive" {
  var drill = with_rescue_blocked()
  drill.report(180, :cleared(hallway))
  from_hall = Route { legs: to_cellar.legs[1..], seconds: 90 }
  for now in [180, 212] {
    drill.advance(u32(now))
    expect calls_for_help(drill) == [relieve(1, :out_of_contact, :on_its_way(2), from_hall)]
  }

  drill.advance(213)
  expect calls_for_help(drill) == [relieve(1, :out_of_contact, :send(3), to_cellar)]
  expect withdrawals(drill) == [(1, :out_of_contact)]
}

test "a relief team doesn't count once the search moves out of its reach" {
  var drill = with_team_in_cellar([small_sets(2, 244), ordinary_sets(3), ordinary_sets(4)])
  drill.report(430, passed(1, outside))
  drill.report(440, :checked_out(11))
  for now in [445, 450] { drill.report(u32(now), :missed_check(1)) }
  expect calls_for_help(drill) == [relieve(1, :out_of_contact, :send(2), no_legs)]

  drill.report(450, sent_to_relieve(2, 1))
  drill.advance(499)
  expect calls_for_help(drill) == [relieve(1, :out_of_contact, :on_its_way(2), no_legs)]
  drill.advance(500)
  expect calls_for_help(drill) == [relieve(1, :out_of_contact, :send(3), to_cellar)]
}
