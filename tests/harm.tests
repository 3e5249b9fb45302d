// Plays trainees whose true air and position the library never sees, and checks that doing as it
// says gets them out with air to spare. This knows nothing of how the times are worked out.

import /drill { Drill }
import /src/building { Route }
import /src/fixtures { house, pair, passed, reading, usual }

// In millibars a second. The plan is for 100.
type TrueRate = Int where 20 <= it <= 300

// Returns none until the team is called out.
fn route_out(drill: Drill) -> Route? {
  for call in drill.calls() {
    if call is :withdraw(withdrawal) { return withdrawal.route else panic("nothing is cut off") }
  }

  none
}

test "a team that wanders until it's called out gets out with its reserve" (
  first_rate: TrueRate,
  second_rate: TrueRate,
  turns: [u8; 8],
  // The second member's gauge can't be read from this time on, in tens of seconds.
  gauge_fails_at: u8,
  is_hallway_blocked: Bool,
) {
  var drill = Drill.new(5, house, usual)
  drill.report(0, :checked_in(pair(1)))
  drill.report(0, :checked_in(pair(2)))
  drill.report(0, :sent_in(1))
  if is_hallway_blocked { drill.report(0, :blocked(1)) }

  var now: u32 = 0, place: u32 = 0
  for leg in 0..1000 {
    ways = house.filter(
      way => (way.from == place or way.to == place) and not (is_hallway_blocked and way == house[1])
    )
    way = ways[turns[leg % 8] % ways.size]
    for walked in 1..=Int(way.seconds) {
      now += 1
      drill.advance(now)
      if route_out(drill) is some(route) {
        // They go back to their last checkpoint, and then follow the route.
        out_at = now + walked + route.seconds
        expect 300_000 - max(first_rate, second_rate) * out_at >= 60_000
        return
      }

      if drill.calls().has(:read_gauge(11)) {
        drill.report(now, reading(11, u16((300_000 - first_rate * now) / 1000)))
      }

      if drill.calls().has(:read_gauge(12)) and now < Int(gauge_fails_at) * 10 {
        drill.report(now, reading(12, u16((300_000 - second_rate * now) / 1000)))
      }
    }

    place = if way.from == place { way.to } else { way.from }
    drill.report(now, passed(1, place))
  }

  panic("the team was never called out")
}
