// Who gets relief, from which team and by what way, in drills that are worked out by hand.

import /drill { Drill }
import /src/building { Leg, Route }
import /src/calls { Call }
import /src/fixtures { house, passed, usual }
import /src/procedure { Procedure }
import /src/team { Crew, Wearer }
import /src/units { TeamId }

const rare_readings: Procedure = Procedure { ..usual, reading_interval: 3000 }

const to_hall: Route = Route { legs: [Leg { passage: 0, to: 1 }], seconds: 30 }

// Team 1 has the tallies 11 and 12, and so on.
fn ordinary_sets(team: TeamId) -> Crew {
  first = Wearer { tally: team * 10 + 1, bar: 300, cylinder_ml: 6800, litres_per_minute: 50 }
  Crew { team, wearers: [first, Wearer { ..first, tally: first.tally + 1 }] }
}

// Team 1 goes in at time 0, and these teams wait outside.
fn begin(waiting: [Crew] = [ordinary_sets(2), ordinary_sets(3)]) -> Drill {
  var drill = Drill.new(5, house, rare_readings)
  drill.report(0, :checked_in(ordinary_sets(1)))
  for crew in waiting { drill.report(0, :checked_in(crew)) }
  drill.report(0, :sent_in(1))
  drill
}

fn Drill.calls_for_help(self) -> List<Call> {
  @calls().filter(call => call is :relieve(_) | :ready_teams(_))
}

// Team 1 has been to the cellar and back by the hall, and only tally 11 checked out, at 440.
fn with_one_checked_out() -> Drill {
  var drill = begin()
  drill.report(120, passed(1, 3))
  drill.report(400, passed(1, 1))
  drill.report(430, passed(1, 0))
  drill.report(440, :checked_out(11))
  drill
}

test "someone who doesn't come out with their team is looked for where it last was" {
  var drill = with_one_checked_out()
  drill.advance(499)
  expect drill.calls_for_help().is_empty()

  for now in [500, 1801] {
    drill.advance(u32(now))
    [:relieve(relief)] = drill.calls_for_help() else panic("relief is due")
    expect relief.team == 1 and relief.responder == :send(2) and relief.route == to_hall
  }
}
