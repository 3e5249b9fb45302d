// What the tests with generated inputs share.

import /drill { Drill }
import /src/building { Passage }
import /src/fixtures {
  Rooms, assigned, job_opened, pair, passages_of, passed, reading, sent_to_relieve, usual, wearer,
}
import /src/procedure { Procedure }
import /src/report { Report }
import /src/team { Crew, Wearer }
import /src/withdrawal { called_out }
import ./drills { drill_in, route_ahead }

pub type CylinderSize = u16 where 3000 <= it <= 9000
pub type Litres = u16 where 30 <= it <= 120

// The seconds and the bars since the last reading. Six of these can't go below the reserve.
pub data Fall { seconds: u8, bars: FewBars }

pub type FewBars = u16 where 1 <= it <= 40

pub type History = List<Fall> where it.size <= 5

// This makes many routes equally quick, so that a revised one could take another way.
pub fn with_round_times(rooms: Rooms) -> List<Passage> {
  passages_of(rooms).map(way => Passage { ..way, seconds: 30 + 30 * (way.seconds % 2) })
}

// A team's number, a place or a passage, in a drill in the house with five teams.
pub type Few = u32 where it < 5

pub type Move =
  | opens(Few)
  | closes(Few)
  | assigns(Few, Few)
  | sends(Few)
  | relieves(Few, Few)
  | reaches(Few, Few)
  | reads(Few, u8)
  | misses(Few)
  | blocks(Few)
  | clears(Few)
  | checks_out(Few)

pub fn Move.report(self) -> Report {
  match self {
    :opens(place) => job_opened(place, 300)
    :closes(place) => :job_closed(place)
    :assigns(team, place) => assigned(team, place)
    :sends(team) => :sent_in(team)
    :relieves(team, relieves) => sent_to_relieve(team, relieves)
    :reaches(team, place) => passed(team, place)
    :reads(team, bar) => reading(team * 10 + 1, bar)
    :misses(team) => :missed_check(team)
    :blocks(passage) => :blocked(passage)
    :clears(passage) => :cleared(passage)
    :checks_out(team) => :checked_out(team * 10 + 2)
  }
}

// Plays the moves in a drill, whether or not they're accepted.
pub fn play(edit drill: Drill, moves: [(u8, Move)]) {
  for (seconds, move) in moves {
    drill.report(drill.status().now + seconds, move.report()) catch _ {}
  }
}

// Team 1 is silent at `place`, and teams 2 and 3 wait. Team 2 has someone with this set.
pub fn with_silence_at(passages: [Passage], place: u32, relief_delay: u32, set: Wearer) -> Drill {
  procedure = Procedure { ..usual, entry_bar: 61, relief_delay, reading_interval: 100_000 }
  var drill = drill_in(passages, procedure)
  drill.report(0, :checked_in(pair(1)))
  drill.report(0, :checked_in(Crew { team: 2, wearers: [wearer(21), set] }))
  drill.report(0, :checked_in(pair(3)))
  drill.report(0, :sent_in(1))
  drill.report(5, passed(1, place))
  for _ in 0..2 { drill.report(10, :missed_check(1)) }
  drill
}

// Returns whether a team that left its last checkpoint at `left_at` gets to the end of its route
// ahead without being called out. It goes a leg at a time, whether or not a call counts on it.
pub fn walks_on(take drill: Drill, passages: [Passage], team: u32, left_at: u32) -> Bool {
  var now = left_at
  loop {
    if called_out(drill.calls()).has(team) { return false }
    leg = route_ahead(drill, team)?.legs.first() else return true
    now = max(now + passages[leg.passage].seconds, drill.status().now)
    drill.report(now, passed(team, leg.to))
  }
}
