// The route ahead of each team that's inside.

import /drill { Drill }
import /src/building { Leg, Passage, outside }
import /src/fixtures {
  Rooms, assigned, cellar, cellar_steps, hall, hallway, job_opened, ordinary_sets, pair,
  passages_of, passed, reading, sent_to_relieve, stairs, to_cellar, usual, yard,
}
import /src/procedure { Procedure }
import /src/withdrawal { called_out }
import ./drills {
  call_to_take_over, route_ahead, start_rescue, take_over, three_waiting, way_ahead, with_rescue,
  with_silent_team, with_teams,
}
import ./generated { with_round_times }

test "a team on its way to a job is given the way round a blockage" {
  var drill = with_teams([ordinary_sets(1)] + three_waiting)
  drill.report(0, job_opened(cellar, 300))
  drill.report(0, assigned(1, cellar))
  expect way_ahead(drill, 1) == ([hall, stairs, cellar], 120)
  drill.report(20, :blocked(hallway))
  expect way_ahead(drill, 1) == ([yard, stairs, cellar], 170)
  drill.report(30, passed(1, hall))
  expect way_ahead(drill, 1) == ([outside, yard, stairs, cellar], 200)
  drill.report(35, :cleared(hallway))
  expect way_ahead(drill, 1) == ([stairs, cellar], 90)
  drill.report(36, :blocked(cellar_steps))
  expect way_ahead(drill, 1) is none

  drill.report(37, :cleared(cellar_steps))
  drill.report(120, passed(1, cellar))
  expect way_ahead(drill, 1) == ([], 0)
  drill.report(130, :sent_in(2))
  expect way_ahead(drill, 2) is none
  drill.report(200, :job_closed(cellar))
  expect way_ahead(drill, 1) is none
}

test "so is a second relief team, which no call shows" {
  var drill = with_rescue(three_waiting)
  drill.report(200, sent_to_relieve(3, 1))
  drill.report(230, passed(3, hall))
  drill.report(240, :blocked(hallway))
  expect drill.calls()[0] is :relieve(relief) and relief.responder == :on_its_way(2)
  expect way_ahead(drill, each(u32(2), 3)) == ([outside, yard, stairs, cellar], 200)
  expect way_ahead(drill, 1) is none
}

test "a relief team keeps its route ahead after the call has ended, and it follows the search" {
  var drill = with_rescue(three_waiting)
  drill.report(180, reading(11, 278))
  expect not drill.calls().any(call => call is :relieve(_))
  expect way_ahead(drill, 2) == ([stairs, cellar], 90)

  drill.report(300, passed(1, outside))
  drill.report(300, :checked_out(11))
  expect way_ahead(drill, 2) == ([outside], 30)
  drill.advance(360)
  expect way_ahead(drill, 2) == ([stairs, cellar], 90)
  drill.report(370, :checked_out(12))
  expect way_ahead(drill, 2) is none
}

// With these, the way from the hall to the cellar takes 90 seconds by the stairs or by a store.
const by_store: [Passage; 2] = [
  Passage { from: hall, to: 5, seconds: 70 },
  Passage { from: 5, to: cellar, seconds: 20 },
]

test "where two ways are equally quick, a team on a job keeps to the one that it was offered" {
  var drill = with_teams([ordinary_sets(1)] + three_waiting, annexes: by_store)
  drill.report(0, job_opened(cellar, 300))
  expect drill.calls() == [take_over(1, to_cellar)]

  drill.report(0, assigned(1, cellar))
  drill.report(30, passed(1, hall))
  expect way_ahead(drill, 1) == ([stairs, cellar], 90)
}

test "so does a relief team, whether or not a call shows it" {
  var drill = with_silent_team(three_waiting, by_store)
  start_rescue(edit drill)
  drill.report(200, sent_to_relieve(3, 1))
  drill.report(230, passed(3, hall))
  expect way_ahead(drill, each(u32(2), 3)) == ([stairs, cellar], 90)
}

test "a team that follows its route ahead gets to its job, and never meets a blockage" (
  rooms: Rooms,
  are_times_round: Bool,
  room: u8,
  // Before each leg, a passage may be blocked, or cleared again.
  changes: List<u8?>,
) {
  passages = if are_times_round { with_round_times(rooms) } else { passages_of(rooms) }
  goal = 1 + u32(room % rooms.size)
  var drill =
    Drill.new(u32(rooms.size + 1), passages, Procedure { ..usual, reading_interval: 9000 })
  for team in 1..=2 { drill.report(0, :checked_in(pair(u32(team)))) }
  drill.report(0, job_opened(goal, 1))
  offered = call_to_take_over(drill)?.route else panic("nothing is blocked")
  drill.report(0, assigned(1, goal))

  var now: u32 = 0, place: u32 = outside, blocked = Set<u32>(), walked = List<Leg>()
  while place != goal {
    if changes.get(walked.size) is some(some(number)) {
      passage = u32(number % passages.size)
      if blocked.has(passage) { _ = blocked.swap_remove(passage) } else { _ = blocked.add(passage) }
      drill.report(now, if blocked.has(passage) { :blocked(passage) } else { :cleared(passage) })
    }

    leg = route_ahead(drill, 1)?.legs.first() else {
      is_job_cut_off = call_to_take_over(drill) is some(call) and call.route is none
      expect is_job_cut_off or called_out(drill.calls()).has(1)
      return
    }

    way = passages[leg.passage]
    expect not blocked.has(leg.passage)
    expect [(way.from, way.to), (way.to, way.from)].has((place, leg.to))
    (now, place) = (now + way.seconds, leg.to)
    drill.report(now, passed(1, place))
    walked.push(leg)
  }

  // Its air was judged by the route that was offered, so an equally quick one won't do.
  if changes.all(change => change is none) { expect walked == offered.legs }
}
