// Who gets relief, from which team and by what way, in drills that are worked out by hand.

import /drill { Drill }
import /src/building { Leg, Route }
import /src/calls { Call }
import /src/fixtures { house, passed, reading, usual }
import /src/procedure { Procedure }
import /src/relief { Relief, ReliefReason, Responder }
import /src/report { Dispatch }
import /src/team { Crew, Wearer }
import /src/units { TeamId }

const rare_readings: Procedure = Procedure { ..usual, reading_interval: 3000 }

const to_hall: Route = Route { legs: [Leg { passage: 0, to: 1 }], seconds: 30 }

const to_cellar: Route = Route {
  legs: [Leg { passage: 0, to: 1 }, Leg { passage: 1, to: 2 }, Leg { passage: 2, to: 3 }],
  seconds: 120,
}

const no_legs: Route = Route { legs: [], seconds: 0 }

// Team 1 has the tallies 11 and 12, and so on.
fn ordinary_sets(team: TeamId) -> Crew {
  first = Wearer { tally: team * 10 + 1, bar: 300, cylinder_ml: 6800, litres_per_minute: 50 }
  Crew { team, wearers: [first, Wearer { ..first, tally: first.tally + 1 }] }
}

// Team 1 goes in at time 0, and these teams wait outside.
fn begin(waiting: [Crew] = [ordinary_sets(2), ordinary_sets(3)]) -> Drill {
  var drill = Drill.new(5, house, rare_readings)
  drill.report(0, :checked_in(ordinary_sets(1)))
  for crew in waiting { drill.report(0, :checked_in(crew)) }
  drill.report(0, :sent_in(1))
  drill
}

fn Drill.calls_for_help(self) -> List<Call> {
  @calls().filter(call => call is :relieve(_) | :ready_teams(_))
}

fn relieve(team: TeamId, reason: ReliefReason, responder: Responder, take route: Route?) -> Call {
  :relieve(Relief { team, reason, responder, route })
}

// Team 1 has been to the cellar and back by the hall, and only tally 11 checked out, at 440.
fn with_one_checked_out() -> Drill {
  var drill = begin()
  drill.report(120, passed(1, 3))
  drill.report(400, passed(1, 1))
  drill.report(430, passed(1, 0))
  drill.report(440, :checked_out(11))
  drill
}

test "someone who doesn't come out with their team is looked for where it last was" {
  var drill = with_one_checked_out()
  drill.advance(499)
  expect drill.calls_for_help().is_empty()

  for now in [500, 1801] {
    drill.advance(u32(now))
    expect drill.calls_for_help() == [relieve(1, :left_behind, :send(2), to_hall)]
  }
}

test "relief is never called for someone who checks out within the grace" {
  var drill = with_one_checked_out()
  drill.report(499, :checked_out(12))
  drill.advance(2000)
  expect not drill.timeline(0).any(entry => entry.event is :called(:relieve(_) | :ready_teams(_)))
}

test "a reading doesn't end the search, but a checkpoint inside does" {
  var drill = with_one_checked_out()
  drill.report(510, reading(12, 240))
  expect drill.calls_for_help() == [relieve(1, :left_behind, :send(2), to_hall)]
  drill.report(520, passed(1, 2))
  expect drill.calls_for_help().is_empty()
}

test "after an early check-out, the grace runs from the first report of the outside" {
  var drill = begin()
  drill.report(120, passed(1, 3))
  drill.report(300, :checked_out(11))
  drill.report(430, passed(1, 0))
  drill.report(460, passed(1, 0))
  drill.advance(489)
  expect not drill.timeline(0).any(entry => entry.event is :called(:relieve(_) | :ready_teams(_)))
  drill.advance(490)
  expect drill.calls_for_help() == [relieve(1, :left_behind, :send(2), to_cellar)]
}

test "the search starts outside if the team reported no checkpoint inside" {
  var drill = begin()
  drill.report(100, :checked_out(11))
  drill.advance(160)
  expect drill.calls_for_help() == [relieve(1, :left_behind, :send(2), no_legs)]
}

test "the search starts at the same place whatever the reason, and whoever is on their way" {
  var drill = with_one_checked_out()
  drill.report(450, :missed_check(1))
  drill.report(460, :missed_check(1))
  expect drill.calls_for_help() == [relieve(1, :out_of_contact, :send(2), no_legs)]
  drill.advance(500)
  expect drill.calls_for_help() == [relieve(1, :out_of_contact, :send(2), to_hall)]
  drill.report(510, :sent_to_relieve(Dispatch { team: 2, relieves: 1 }))
  expect drill.calls_for_help() == [relieve(1, :out_of_contact, :on_its_way(2), to_hall)]
}

test "someone who's left behind a blockage has a call with no route" {
  var drill = with_one_checked_out()
  for passage in [0, 1] { drill.report(500, :blocked(u32(passage))) }
  expect drill.calls_for_help() == [relieve(1, :left_behind, :send(2), none)]
}
