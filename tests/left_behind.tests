// The search for someone whose team has partly checked out.

import /drill { Drill }
import /src/building { outside }
import /src/fixtures {
  Academy, Rooms, cellar, front_door, hall, hallway, no_legs, pair, passages_of, passed, reading,
  sent_to_relieve, stairs, to_cellar, to_hall, to_stairs, wearer,
}
import /src/team { Crew }
import ./drills {
  calls_for_help, relief_for, relieve, three_waiting, with_team_in_cellar, with_team_inside,
  withdrawals,
}

// Team 1 has been to the cellar and back by the hall, and only tally 11 checked out, at 440.
fn with_one_checked_out() -> Drill {
  var drill = with_team_in_cellar()
  drill.report(400, passed(1, hall))
  drill.report(430, passed(1, outside))
  drill.report(440, :checked_out(11))
  drill
}

test "someone who doesn't come out with their team is looked for where it last was" {
  var drill = with_one_checked_out()
  drill.advance(499)
  expect calls_for_help(drill).is_empty()

  for now in [500, 1801] {
    drill.advance(u32(now))
    expect calls_for_help(drill) == [relieve(1, :left_behind, :send(2), to_hall)]
  }
}

test "relief is never called for someone who checks out within the grace" {
  var drill = with_one_checked_out()
  drill.report(499, :checked_out(12))
  drill.advance(2000)
  expect not drill.timeline(0).any(entry => entry.event is :called(:relieve(_) | :ready_teams(_)))
}

test "a reading doesn't end the search, and a checkpoint inside only moves it" {
  var drill = with_one_checked_out()
  drill.report(510, reading(12, 240))
  expect calls_for_help(drill) == [relieve(1, :left_behind, :send(2), to_hall)]
  drill.report(520, passed(1, stairs))
  expect calls_for_help(drill) == [relieve(1, :left_behind, :send(2), to_stairs)]
}

test "after an early check-out, no checkpoint restarts the grace" {
  var drill = with_team_in_cellar()
  drill.report(300, :checked_out(11))
  drill.report(330, passed(1, cellar))
  drill.report(350, passed(1, outside))
  drill.advance(359)
  expect not drill.timeline(0).any(entry => entry.event is :called(:relieve(_) | :ready_teams(_)))
  drill.advance(360)
  expect calls_for_help(drill) == [relieve(1, :left_behind, :send(2), to_cellar)]
}

test "someone who's checked out by mistake in the cellar is looked for until the last is out" {
  var drill = with_team_in_cellar(three_waiting)
  drill.report(300, reading(12, 230))
  drill.report(310, :checked_out(12))
  expect withdrawals(drill) == [(1, :split)]
  drill.advance(369)
  expect calls_for_help(drill).is_empty()
  drill.advance(370)
  expect calls_for_help(drill) == [relieve(1, :left_behind, :send(2), to_cellar)]

  for (now, place) in [(380, stairs), (450, outside)] {
    drill.report(u32(now), passed(1, place))
    expect calls_for_help(drill) == [relieve(1, :left_behind, :send(2), to_stairs)]
  }

  drill.report(460, :checked_out(11))
  expect drill.calls().is_empty()
}

test "someone is left behind even if their team's report of the outside never came" {
  var drill = with_team_in_cellar(three_waiting)
  drill.report(400, passed(1, hall))
  drill.report(440, :checked_out(11))
  drill.advance(499)
  expect calls_for_help(drill).is_empty()

  var in_time = copy drill
  in_time.report(499, :checked_out(12))
  in_time.advance(2000)
  expect not in_time.timeline(0).any(entry => entry.event is :called(:relieve(_)))

  drill.advance(500)
  expect calls_for_help(drill) == [relieve(1, :left_behind, :send(2), to_hall)]
}

test "the search starts outside if the team reported no checkpoint inside" {
  var drill = with_team_inside()
  drill.report(100, :checked_out(11))
  drill.advance(160)
  expect calls_for_help(drill) == [relieve(1, :left_behind, :send(2), no_legs)]
}

test "the search starts at the same place whatever the reason, and whoever is on their way" {
  var drill = with_one_checked_out()
  drill.report(450, :missed_check(1))
  drill.report(460, :missed_check(1))
  expect calls_for_help(drill) == [relieve(1, :out_of_contact, :send(2), no_legs)]
  drill.advance(500)
  expect calls_for_help(drill) == [relieve(1, :out_of_contact, :send(2), to_hall)]
  drill.report(510, sent_to_relieve(2, 1))
  expect calls_for_help(drill) == [relieve(1, :out_of_contact, :on_its_way(2), to_hall)]
}

test "someone who's left behind a blockage has a call with no route" {
  var drill = with_one_checked_out()
  for passage in [front_door, hallway] { drill.report(500, :blocked(passage)) }
  expect calls_for_help(drill) == [relieve(1, :left_behind, :send(2), none)]
}

// What happens to a team of four, the last of whom never checks out.
type Happening = goes_to(u8) | comes_out | one_checks_out | last_reads | misses_check | nothing

test "whatever else happens, someone whose team has partly checked out is looked for" (
  rooms: Rooms,
  academy: Academy,
  // Each comes that many seconds after the one before.
  happenings: List<(u8, Happening)>,
) {
  procedure = academy.procedure()
  wearers = List.filled_by(4, seat => wearer(u32(seat)))
  var drill = Drill.new(u32(rooms.size + 1), passages_of(rooms), procedure)
  drill.report(0, :checked_in(Crew { team: 1, wearers }))
  drill.report(0, :checked_in(pair(2)))
  drill.report(0, :sent_in(1))

  var now: u32 = 0, bar: u16 = 300, checked_out: u32 = 0, places: List<u32> = [outside]
  var seconds_missing = 0
  for (seconds, happening) in happenings {
    now += seconds
    if checked_out > 0 { seconds_missing += seconds }
    drill.advance(now)
    match happening {
      :goes_to(room) => {
        place = 1 + u32(room % rooms.size)
        drill.report(now, passed(1, place))
        places.push(place)
      }
      :comes_out => {
        drill.report(now, passed(1, outside))
        places.push(outside)
      }
      :one_checks_out if checked_out < 3 => {
        drill.report(now, :checked_out(checked_out))
        checked_out += 1
      }
      :last_reads if bar > 0 => {
        bar -= 1
        drill.report(now, reading(3, bar))
      }
      :misses_check => drill.report(now, :missed_check(1))
      else => {}
    }

    if seconds_missing >= procedure.reading_grace {
      route = relief_for(drill, 1)?.route else panic("relief is called, and nothing is blocked")
      expect route.legs.last()?.to == places.filter(place => place != outside).last()
    }
  }
}
