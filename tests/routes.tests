// The route ahead of each team that's inside, in drills that are worked out by hand.

import /drill { Drill }
import /src/fixtures { assigned, house, job_opened, ordinary_sets, passed, rare_readings, reading }
import /src/report { Dispatch }
import /src/units { Place, TeamId }

const outside: Place = 0
const hall: Place = 1
const stairs: Place = 2
const cellar: Place = 3
const yard: Place = 4

fn four_teams() -> Drill {
  var drill = Drill.new(5, house, rare_readings)
  for team in 1..=4 { drill.report(0, :checked_in(ordinary_sets(TeamId(team)))) }
  drill
}

// Returns the places along a team's route ahead, and its seconds.
fn Drill.ahead(self, team: TeamId) -> (List<Place>, Int)? {
  status = @status()
  shown = status.inside.first_where(each => each.team == team) else panic("the team is inside")
  route = try shown.route_ahead
  (route.legs.map(leg => leg.to), route.seconds)
}

test "a team on its way to a job is given the way round a blockage" {
  var drill = four_teams()
  drill.report(0, job_opened(cellar, 300))
  drill.report(0, assigned(1, cellar))
  expect drill.ahead(1) == ([hall, stairs, cellar], 120)
  drill.report(20, :blocked(1))
  expect drill.ahead(1) == ([yard, stairs, cellar], 170)
  drill.report(30, passed(1, hall))
  expect drill.ahead(1) == ([outside, yard, stairs, cellar], 200)
  drill.report(35, :cleared(1))
  expect drill.ahead(1) == ([stairs, cellar], 90)
  drill.report(36, :blocked(2))
  expect drill.ahead(1) is none

  drill.report(37, :cleared(2))
  drill.report(120, passed(1, cellar))
  expect drill.ahead(1) == ([], 0)
  drill.report(130, :sent_in(2))
  expect drill.ahead(2) is none
  drill.report(200, :job_closed(cellar))
  expect drill.ahead(1) is none
}

// Team 1 is silent in the cellar. Team 2 went in for it at 140, and reported the hall at 170.
fn with_rescue() -> Drill {
  var drill = four_teams()
  drill.report(0, :sent_in(1))
  drill.report(120, passed(1, cellar))
  for now in [130, 140] { drill.report(u32(now), :missed_check(1)) }
  drill.report(140, :sent_to_relieve(Dispatch { team: 2, relieves: 1 }))
  drill.report(170, passed(2, hall))
  drill
}

test "so is a second relief team, which no call shows" {
  var drill = with_rescue()
  drill.report(200, :sent_to_relieve(Dispatch { team: 3, relieves: 1 }))
  drill.report(230, passed(3, hall))
  drill.report(240, :blocked(1))
  expect drill.calls()[0] is :relieve(relief) and relief.responder == :on_its_way(2)
  expect drill.ahead(each(u32(2), 3)) == ([outside, yard, stairs, cellar], 200)
  expect drill.ahead(1) is none
}

test "a relief team has a route to its crew after the call has ended, or to where the search is" {
  var drill = with_rescue()
  drill.report(180, reading(11, 278))
  expect not drill.calls().any(call => call is :relieve(_))
  expect drill.ahead(2) == ([stairs, cellar], 90)

  drill.report(300, passed(1, outside))
  drill.report(300, :checked_out(11))
  expect drill.ahead(2) == ([outside], 30)
  drill.advance(360)
  expect drill.ahead(2) == ([stairs, cellar], 90)
  drill.report(370, :checked_out(12))
  expect drill.ahead(2) is none
}
