import ./src/building { Leg, Route, outside }
import ./src/fixtures {
  cellar, cellar_steps, front_door, hall, hallway, pair, passed, reading, sent_to_relieve,
  side_gate, stairs, usual, yard,
}
import ./src/relief { Relief }
import ./src/timeline { Event, TurnBack }
import ./tests/drills {
  places, reason_for, relief_for, with_round_numbers, withdraw, withdrawal_for,
}

test "a team is called out at its turn-back time, and not before" {
  var drill = with_round_numbers()
  drill.advance(1969)
  expect drill.calls().is_empty()

  drill.advance(1970)
  legs = [
    Leg { passage: cellar_steps, to: stairs },
    Leg { passage: hallway, to: hall },
    Leg { passage: front_door, to: outside },
  ]
  route = Route { legs, seconds: 120 }
  expect drill.calls() == [withdraw(1, :time_up, route)]
}

test "a good reading doesn't undo a withdrawal that came due before it" {
  var drill = with_round_numbers()
  drill.report(1971, reading(11, 250))
  drill.report(1971, reading(12, 250))
  expect drill.status().inside[0].timing?.turn_back_at == 3441 and reason_for(drill, 1) == :time_up
}

test "a sudden fall is noticed, however soon it comes after the last reading" {
  var drill = with_round_numbers(usual)
  for tally in [11, 12] { drill.report(300, reading(Tally(tally), 270)) }
  drill.report(each(u32(330), 359, 360), reading(11, 240))

  // At 30 bar a minute, there are 6 minutes to the reserve, and getting out safely takes over 7.
  expect drill.status().inside[0].members[0].millibars_per_second == 500
  expect reason_for(drill, 1) == :time_up
}

test "a withdrawal stands until the last member is checked out, and doesn't come back" {
  var drill = with_round_numbers()
  drill.report(2000, passed(1, outside))
  drill.report(2000, :checked_out(11))
  expect reason_for(drill, 1) == :time_up
  drill.report(2000, :checked_out(12))
  expect drill.calls().is_empty()

  drill.report(2000, :checked_in(pair(1)))
  drill.report(2000, :sent_in(1))
  expect drill.calls().is_empty()
}

test "a blocked route can bring a withdrawal at once, and changes the way that it gives" {
  var drill = with_round_numbers()
  drill.report(1900, :blocked(hallway))
  expect reason_for(drill, 1) == :time_up
    and places(withdrawal_for(drill, 1)?.route) == [stairs, yard, outside]
  drill.report(1901, :blocked(side_gate))
  expect reason_for(drill, 1) == :time_up and places(withdrawal_for(drill, 1)?.route) is none
  drill.report(1902, :cleared(hallway))
  expect reason_for(drill, 1) == :time_up
    and places(withdrawal_for(drill, 1)?.route) == [stairs, hall, outside]
}

test "a reading is called for when it's due, and the team is called out if it doesn't come" {
  var drill = with_round_numbers(usual)
  drill.advance(299)
  expect drill.calls().is_empty()
  drill.advance(300)
  expect drill.calls() == [:read_gauge(11), :read_gauge(12)]

  drill.report(310, reading(11, 270))
  expect drill.report(359, reading(12, 300)) fails :doubtful_reading
  expect drill.calls() == [:read_gauge(12)]
  drill.advance(360)
  expect reason_for(drill, 1) == :reading_overdue
}

test "one missed radio check calls for readings, and a second in a row for a withdrawal" {
  var drill = with_round_numbers()
  drill.report(10, :missed_check(1))
  expect drill.calls() == [:read_gauge(11), :read_gauge(12)]
  drill.report(20, reading(11, 298))
  drill.report(30, :missed_check(1))
  expect reason_for(drill, 1) is none
  drill.report(40, :missed_check(1))
  expect reason_for(drill, 1) == :out_of_contact
}

test "a team is called out when the last standby team is lost" {
  var drill = with_round_numbers()
  drill.report(10, :checked_out(21))
  expect reason_for(drill, 1) is none
  drill.report(20, reading(31, 100))
  expect reason_for(drill, 1) == :no_standby and drill.calls().has(:ready_teams(1))
}

test "nobody is left to work on after a teammate has come out" {
  var drill = with_round_numbers()
  drill.report(10, :checked_out(11))
  expect reason_for(drill, 1) == :split
}

test "a refused report still moves the clock, and so the calls" {
  var drill = with_round_numbers()
  expect drill.report(1970, reading(99, 200)) fails :unknown_tally
  expect reason_for(drill, 1) == :time_up
}

test "relief is called at the last second that gets it there before the reserve" {
  var drill = with_round_numbers()
  drill.advance(2400 - 90 - 170 - 1)
  expect relief_for(drill, 1) is none

  drill.advance(2400 - 90 - 170)
  relief = relief_for(drill, 1) else panic("relief is due")
  expect relief.reason == :low_air and relief.responder == :send(2)
  expect places(relief.route) == [hall, stairs, cellar]
}

test "a team that turns back on time needs no relief" {
  var drill = with_round_numbers()
  for (now, place) in [(2070, stairs), (2110, hall), (2140, outside)] {
    drill.advance(Seconds(now - 1))
    expect relief_for(drill, 1) is none
    drill.report(Seconds(now), passed(1, place))
  }

  expect relief_for(drill, 1) is none
}

test "a team that's cut off needs relief until a way is cleared" {
  var drill = with_round_numbers()
  drill.report(10, :blocked(cellar_steps))
  expect relief_for(drill, 1)
    == Relief { team: 1, reason: :cut_off, responder: :send(2), route: none }
  drill.report(20, :cleared(cellar_steps))
  expect relief_for(drill, 1) is none and reason_for(drill, 1) == :cut_off
}

// As `with_round_numbers`, but the team has been silent, and team 2 went in for it at time 100.
fn with_relief_sent() -> Drill {
  var drill = with_round_numbers()
  drill.report(10, :missed_check(1))
  drill.report(20, :missed_check(1))
  drill.report(100, sent_to_relieve(2, 1))
  drill
}

test "a relief team on its way is directed around a new blockage" {
  var drill = with_relief_sent()
  drill.report(130, passed(2, hall))
  expect relief_for(drill, 1)?.responder == :on_its_way(2)
  expect places(relief_for(drill, 1)?.route) == [stairs, cellar]
  drill.report(135, :blocked(hallway))
  expect places(relief_for(drill, 1)?.route) == [outside, yard, stairs, cellar]
}

test "a relief team that's called out itself no longer counts as help" {
  var drill = with_relief_sent()
  drill.report(200, reading(21, 70))
  expect reason_for(drill, 2) == :time_up and relief_for(drill, 1)?.responder == :nobody
}

test "a relief team comes out once everyone that it went in for is checked out" {
  var drill = with_relief_sent()
  drill.report(500, :checked_out(11))
  expect reason_for(drill, 2) is none
  drill.report(500, :checked_out(12))
  expect reason_for(drill, 2) == :relief_done and relief_for(drill, 1) is none
}

test "a relief team needs a standby team, and someone to relieve" {
  var drill = with_round_numbers()
  expect drill.report(0, sent_to_relieve(2, each(u32(2), 3, 9))) fails :team_not_inside

  drill.report(5, :sent_in(2))
  drill.report(10, :blocked(cellar_steps))
  expect relief_for(drill, 1)?.responder == :nobody and drill.calls().has(:ready_teams(1))
  expect drill.report(20, sent_to_relieve(3, 1)) fails :no_standby

  drill.report(30, :checked_in(pair(4)))
  expect relief_for(drill, 1)?.responder == :send(3) and not drill.calls().has(:ready_teams(1))
  drill.report(40, sent_to_relieve(3, 1))
}

test "when two teams need relief, the one with less time is served first" {
  var drill = with_round_numbers()
  drill.report(0, :checked_in(pair(4)))
  drill.report(0, :sent_in(2))
  drill.report(100, passed(2, cellar))
  drill.report(100, reading(22, 270))
  drill.report(110, :blocked(cellar_steps))
  expect relief_for(drill, 2)?.responder == :send(3) and relief_for(drill, 1)?.responder == :nobody

  drill.report(120, :checked_in(pair(5)))
  expect relief_for(drill, 2)?.responder == :send(3) and relief_for(drill, 1)?.responder == :send(4)
}

// Returns what's added to the timeline by one report, which may be refused.
fn Drill.events_of(edit self, now: Seconds, report: Report) -> List<Event> {
  seen = @timeline(0).size
  @report(now, report) catch _ {}
  @timeline(u64(seen)).map(entry => entry.event)
}

test "the timeline has what came due, then the report, and then what followed from it" {
  var drill = with_round_numbers(usual)
  expect drill.events_of(300, reading(11, 240)) == [
    :called(:read_gauge(11)),
    :called(:read_gauge(12)),
    :reported(reading(11, 240)),
    :retimed(TurnBack { team: 1, at: 770, first_to_leave: 11 }),
    :ended(:read_gauge(11)),
  ]
  expect drill.events_of(301, reading(12, 280))
    == [:reported(reading(12, 280)), :ended(:read_gauge(12))]
}

test "the timeline shows a call being revised by a blockage" {
  var drill = with_round_numbers()
  drill.advance(1970)
  [:reported(_), :retimed(turn_back), :revised(:withdraw(call))] =
    drill.events_of(1980, :blocked(hallway)) else panic("a blockage revises the time and the route")
  expect turn_back.at == 1870 and places(call.route) == [stairs, yard, outside]
}

test "each call for the same person's reading is on the timeline" {
  var drill = with_round_numbers(usual)
  drill.report(300, reading(11, 290))
  expect drill.events_of(600, reading(11, 280)).has(:called(:read_gauge(11)))
}

test "a refused report is on the timeline, which never goes back in time" {
  var drill = with_round_numbers()
  drill.advance(50)
  expect drill.events_of(40, :sent_in(2))
    == [:refused(Refused { report: :sent_in(2), why: :clock_went_back })]
  expect drill.timeline(0).last()?.at == 50 and drill.status().inside.size == 1
}

test "a quiet second adds nothing, and there's nothing past the end" {
  var drill = with_round_numbers()
  drill.advance(1970)
  size = u64(drill.timeline(0).size)
  drill.advance(1971)
  expect drill.timeline(each(size, size + 1, u64.max_value())).is_empty()
}
