// When gauge readings are called for, and what they do to a team's time.

import /src/fixtures { out_of_cellar, pair, reading, to_cellar, usual }
import /src/units { Tally }
import ./drills {
  calls_except_readings, reason_for, relieve, three_waiting, with_round_numbers,
  with_team_in_cellar, with_teams, withdraw,
}
import ./generated { Fall, History }

test "a reading is called for when it's due, and the team is called out if it doesn't come" {
  var drill = with_round_numbers(usual)
  drill.advance(299)
  expect drill.calls().is_empty()
  drill.advance(300)
  expect drill.calls() == [:read_gauge(11), :read_gauge(12)]

  drill.report(310, reading(11, 270))
  expect drill.report(359, reading(12, 300)) fails :doubtful_reading
  expect drill.calls() == [:read_gauge(12)]
  drill.advance(360)
  expect reason_for(drill, 1) == :reading_overdue
}

test "one missed radio check calls for readings, and a second in a row for a withdrawal" {
  var drill = with_round_numbers()
  drill.report(10, :missed_check(1))
  expect drill.calls() == [:read_gauge(11), :read_gauge(12)]
  drill.report(20, reading(11, 298))
  drill.report(30, :missed_check(1))
  expect reason_for(drill, 1) is none
  drill.report(40, :missed_check(1))
  expect reason_for(drill, 1) == :out_of_contact
}

test "a sudden fall is noticed, however soon it comes after the last reading" {
  var drill = with_round_numbers(usual)
  for tally in [11, 12] { drill.report(300, reading(Tally(tally), 270)) }
  drill.report(each(u32(330), 359, 360), reading(11, 240))

  // At 30 bar a minute, there are 6 minutes to the reserve, and getting out safely takes over 7.
  expect drill.status().inside[0].members[0].millibars_per_second == 500
  expect reason_for(drill, 1) == :time_up
}

test "a refused reading doesn't end a run of missed checks" {
  var drill = with_team_in_cellar(three_waiting)
  drill.report(300, reading(11, 263))
  drill.report(302, :missed_check(1))
  expect drill.report(305, reading(11, 263)) fails :doubtful_reading
  drill.report(420, :missed_check(1))
  expect calls_except_readings(drill) == [
    relieve(1, :out_of_contact, :send(2), to_cellar),
    withdraw(1, :out_of_contact, out_of_cellar),
  ]
}

fn turn_back_after(falls: [Fall]) -> Int {
  var drill = with_teams([pair(1), pair(2)], usual), now: u32 = 0, bar: u16 = 300
  drill.report(0, :sent_in(1))
  for fall in falls {
    now += fall.seconds
    bar -= fall.bars
    drill.report(now, reading(11, bar))
    drill.report(now, reading(12, bar))
  }

  drill.status().inside[0].timing?.turn_back_at else panic("nothing is cut off")
}

test "losing the same air sooner never earns a team more time" (
  history: History,
  fall: Fall,
  other_seconds: u8,
) {
  sooner = Fall { ..fall, seconds: min(fall.seconds, other_seconds) }
  later = Fall { ..fall, seconds: max(fall.seconds, other_seconds) }
  expect turn_back_after(history + [sooner]) <= turn_back_after(history + [later])
}
