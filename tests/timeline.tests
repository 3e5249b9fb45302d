// What goes on the timeline, and in what order.

import /drill { Drill }
import /src/building { outside }
import /src/fixtures { hallway, reading, stairs, usual, yard }
import /src/report { Report }
import /src/timeline { Event, Refused, TurnBack }
import /src/units { Seconds }
import ./drills { places, with_round_numbers }

// Returns what's added to the timeline by one report, which may be refused.
fn Drill.events_of(edit self, now: Seconds, report: Report) -> List<Event> {
  seen = @timeline(0).size
  @report(now, report) catch _ {}
  @timeline(u64(seen)).map(entry => entry.event)
}

test "the timeline has what came due, then the report, and then what followed from it" {
  var drill = with_round_numbers(usual)
  expect drill.events_of(300, reading(11, 240)) == [
    :called(:read_gauge(11)),
    :called(:read_gauge(12)),
    :reported(reading(11, 240)),
    :retimed(TurnBack { team: 1, at: 770, first_to_leave: 11 }),
    :ended(:read_gauge(11)),
  ]
  expect drill.events_of(301, reading(12, 280))
    == [:reported(reading(12, 280)), :ended(:read_gauge(12))]
}

test "the timeline shows a call being revised by a blockage" {
  var drill = with_round_numbers()
  drill.advance(1970)
  [:reported(_), :retimed(turn_back), :revised(:withdraw(call))] =
    drill.events_of(1980, :blocked(hallway)) else panic("a blockage revises the time and the route")
  expect turn_back.at == 1870 and places(call.route) == [stairs, yard, outside]
}

test "each call for the same person's reading is on the timeline" {
  var drill = with_round_numbers(usual)
  drill.report(300, reading(11, 290))
  expect drill.events_of(600, reading(11, 280)).has(:called(:read_gauge(11)))
}

test "a refused report is on the timeline, which never goes back in time" {
  var drill = with_round_numbers()
  drill.advance(50)
  expect drill.events_of(40, :sent_in(2))
    == [:refused(Refused { report: :sent_in(2), why: :clock_went_back })]
  expect drill.timeline(0).last()?.at == 50 and drill.status().inside.size == 1
}

test "a quiet second adds nothing, and there's nothing past the end" {
  var drill = with_round_numbers()
  drill.advance(1970)
  size = u64(drill.timeline(0).size)
  drill.advance(1971)
  expect drill.timeline(each(size, size + 1, u64.max_value())).is_empty()
}
