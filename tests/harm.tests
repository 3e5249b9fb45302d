// Plays trainees whose true air and position the library never sees, and checks that doing as it
// says gets them out with air to spare. This knows nothing of how the times are worked out.

import /drill { Drill }
import /src/building { Route, outside }
import /src/fixtures { Academy, Rooms, hallway, house, pair, passages_of, passed, reading, usual }
import /src/team { Crew, Wearer }
import ./drills { with_teams, withdrawal_for }
import ./generated { CylinderSize, Litres }

// In millibars a second. The plan is for 100.
type TrueRate = Int where 20 <= it <= 300

// Returns none until team 1 is called out.
fn route_out(drill: Drill) -> Route? {
  (try withdrawal_for(drill, 1)).route else panic("nothing is cut off")
}

test "a team that wanders until it's called out gets out with its reserve" (
  first_rate: TrueRate,
  second_rate: TrueRate,
  turns: [u8; 8],
  // The second member's gauge can't be read from this time on, in tens of seconds.
  gauge_fails_at: u8,
  is_hallway_blocked: Bool,
) {
  var drill = with_teams([pair(1), pair(2)], usual)
  drill.report(0, :sent_in(1))
  if is_hallway_blocked { drill.report(0, :blocked(hallway)) }

  var now: u32 = 0, place: u32 = outside
  for leg in 0..1000 {
    ways = house.filter(
      way => (way.from == place or way.to == place)
        and not (is_hallway_blocked and way == house[hallway])
    )
    way = ways[turns[leg % 8] % ways.size]
    for walked in 1..=Int(way.seconds) {
      now += 1
      drill.advance(now)
      if route_out(drill) is some(route) {
        // They go back to their last checkpoint, and then follow the route.
        out_at = now + walked + route.seconds
        expect 300_000 - max(first_rate, second_rate) * out_at >= 60_000
        return
      }

      if drill.calls().has(:read_gauge(11)) {
        drill.report(now, reading(11, u16((300_000 - first_rate * now) / 1000)))
      }

      if drill.calls().has(:read_gauge(12)) and now < Int(gauge_fails_at) * 10 {
        drill.report(now, reading(12, u16((300_000 - second_rate * now) / 1000)))
      }
    }

    place = if way.from == place { way.to } else { way.from }
    drill.report(now, passed(1, place))
  }

  panic("the team was never called out")
}

// Someone who breathes no harder than was planned for them.
type Trainee {
  cylinder_ml: CylinderSize,
  planned_litres: Litres,
  saved_litres: u8,
  gives_readings: Bool,
}

type Trainees = List<Trainee> where 2 <= it.size <= 5

// Returns their true pressure, rounded down as a gauge shows it.
fn Trainee.bar_after(self, seconds: Int) -> Int {
  litres_per_minute = max(Int(@planned_litres) - @saved_litres, 10)
  300 - (seconds * litres_per_minute * 1000).ceil_div(60 * Int(@cylinder_ml))
}

test "in any building, a team that's called out can walk out and wait for relief on its air" (
  rooms: Rooms,
  academy: Academy,
  trainees: Trainees,
  turns: [u8; 8],
  start_minute: u16,
) {
  passages = passages_of(rooms)
  procedure = academy.procedure()
  start = 60 * u32(start_minute)
  wearers = List.filled_by(trainees.size, index => Wearer {
    tally: u32(index),
    bar: 300,
    cylinder_ml: trainees[index].cylinder_ml,
    litres_per_minute: trainees[index].planned_litres,
  })

  var drill = Drill.new(u32(rooms.size + 1), passages, procedure)
  drill.report(0, :checked_in(Crew { team: 1, wearers }))
  drill.report(0, :checked_in(pair(2)))
  drill.report(start, :sent_in(1))
  if route_out(drill) is not none { return }  // They don't leave the door.

  var elapsed: u32 = 0, place: u32 = outside
  for leg in 0..100_000 {
    ways = passages.filter(way => way.from == place or way.to == place)
    way = ways[turns[leg % 8] % ways.size]
    for step in 1..=Int(way.seconds) {
      elapsed += 1
      now = start + elapsed
      drill.advance(now)
      for index, trainee in trainees {
        if trainee.gives_readings and drill.calls().has(:read_gauge(u32(index))) {
          // A gauge that hasn't moved yet isn't believed.
          drill.report(
            now,
            reading(u32(index), u16(trainee.bar_after(elapsed))),
          ) catch :doubtful_reading {}
        }
      }

      // They go back to their last checkpoint, and then follow the route. Relief walks as far.
      if route_out(drill) is some(route) {
        walk = step + route.seconds
        safe_after = Int(elapsed) + walk + procedure.relief_delay + walk
        expect trainees.all(trainee => trainee.bar_after(safe_after) >= procedure.reserve_bar)
        return
      }
    }

    place = if way.from == place { way.to } else { way.from }
    drill.report(start + elapsed, passed(1, place))
    if route_out(drill) is some(route) {
      safe_after = Int(elapsed) + route.seconds + procedure.relief_delay + route.seconds
      expect trainees.all(trainee => trainee.bar_after(safe_after) >= procedure.reserve_bar)
      return
    }
  }

  panic("the team was never called out")
}
