// When gauge readings are called for, and what they do to a team's time.

import /src/fixtures { reading, usual }
import /src/units { Tally }
import ./drills { reason_for, with_round_numbers }

test "a reading is called for when it's due, and the team is called out if it doesn't come" {
  var drill = with_round_numbers(usual)
  drill.advance(299)
  expect drill.calls().is_empty()
  drill.advance(300)
  expect drill.calls() == [:read_gauge(11), :read_gauge(12)]

  drill.report(310, reading(11, 270))
  expect drill.report(359, reading(12, 300)) fails :doubtful_reading
  expect drill.calls() == [:read_gauge(12)]
  drill.advance(360)
  expect reason_for(drill, 1) == :reading_overdue
}

test "one missed radio check calls for readings, and a second in a row for a withdrawal" {
  var drill = with_round_numbers()
  drill.report(10, :missed_check(1))
  expect drill.calls() == [:read_gauge(11), :read_gauge(12)]
  drill.report(20, reading(11, 298))
  drill.report(30, :missed_check(1))
  expect reason_for(drill, 1) is none
  drill.report(40, :missed_check(1))
  expect reason_for(drill, 1) == :out_of_contact
}

test "a sudden fall is noticed, however soon it comes after the last reading" {
  var drill = with_round_numbers(usual)
  for tally in [11, 12] { drill.report(300, reading(Tally(tally), 270)) }
  drill.report(each(u32(330), 359, 360), reading(11, 240))

  // At 30 bar a minute, there are 6 minutes to the reserve, and getting out safely takes over 7.
  expect drill.status().inside[0].members[0].millibars_per_second == 500
  expect reason_for(drill, 1) == :time_up
}
