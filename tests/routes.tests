// The route ahead of each team that's inside, in drills that are worked out by hand.

import /src/building { outside }
import /src/fixtures {
  assigned, cellar, cellar_steps, hall, hallway, job_opened, ordinary_sets, passed, reading,
  sent_to_relieve, stairs, yard,
}
import ./drills { three_waiting, way_ahead, with_rescue, with_teams }

test "a team on its way to a job is given the way round a blockage" {
  var drill = with_teams([ordinary_sets(1)] + three_waiting)
  drill.report(0, job_opened(cellar, 300))
  drill.report(0, assigned(1, cellar))
  expect way_ahead(drill, 1) == ([hall, stairs, cellar], 120)
  drill.report(20, :blocked(hallway))
  expect way_ahead(drill, 1) == ([yard, stairs, cellar], 170)
  drill.report(30, passed(1, hall))
  expect way_ahead(drill, 1) == ([outside, yard, stairs, cellar], 200)
  drill.report(35, :cleared(hallway))
  expect way_ahead(drill, 1) == ([stairs, cellar], 90)
  drill.report(36, :blocked(cellar_steps))
  expect way_ahead(drill, 1) is none

  drill.report(37, :cleared(cellar_steps))
  drill.report(120, passed(1, cellar))
  expect way_ahead(drill, 1) == ([], 0)
  drill.report(130, :sent_in(2))
  expect way_ahead(drill, 2) is none
  drill.report(200, :job_closed(cellar))
  expect way_ahead(drill, 1) is none
}

test "so is a second relief team, which no call shows" {
  var drill = with_rescue(three_waiting)
  drill.report(200, sent_to_relieve(3, 1))
  drill.report(230, passed(3, hall))
  drill.report(240, :blocked(hallway))
  expect drill.calls()[0] is :relieve(relief) and relief.responder == :on_its_way(2)
  expect way_ahead(drill, each(u32(2), 3)) == ([outside, yard, stairs, cellar], 200)
  expect way_ahead(drill, 1) is none
}

test "a relief team has a route to its crew after the call has ended, or to where the search is" {
  var drill = with_rescue(three_waiting)
  drill.report(180, reading(11, 278))
  expect not drill.calls().any(call => call is :relieve(_))
  expect way_ahead(drill, 2) == ([stairs, cellar], 90)

  drill.report(300, passed(1, outside))
  drill.report(300, :checked_out(11))
  expect way_ahead(drill, 2) == ([outside], 30)
  drill.advance(360)
  expect way_ahead(drill, 2) == ([stairs, cellar], 90)
  drill.report(370, :checked_out(12))
  expect way_ahead(drill, 2) is none
}
