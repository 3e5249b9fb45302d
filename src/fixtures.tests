// What the tests of several modules share.

import ./board { Board }
import ./building { Building, Leg, Passage, Route, outside }
import ./procedure { Procedure }
import ./report { Assignment, Checkpoint, Correction, Dispatch, Job, Reading, Report }
import ./team { Crew, Wearer }
import ./units { Bar, PassageId, Place, Seconds, Tally, TeamId }

pub const hall: Place = 1
pub const stairs: Place = 2
pub const cellar: Place = 3
pub const yard: Place = 4

pub const front_door: PassageId = 0
pub const hallway: PassageId = 1
pub const cellar_steps: PassageId = 2
pub const side_gate: PassageId = 3
pub const back_door: PassageId = 4

// outside -30s- hall -40s- stairs -50s- cellar
//    \                      /
//     `--60s-- yard --60s--'
pub const house: [Passage; 5] = [
  Passage { from: outside, to: hall, seconds: 30 },   // front_door
  Passage { from: hall, to: stairs, seconds: 40 },    // hallway
  Passage { from: stairs, to: cellar, seconds: 50 },  // cellar_steps
  Passage { from: outside, to: yard, seconds: 60 },   // side_gate
  Passage { from: yard, to: stairs, seconds: 60 },    // back_door
]

pub fn open_house() -> Building { Building.new(5, house) }

pub const to_cellar: Route = Route {
  legs: [
    Leg { passage: front_door, to: hall },
    Leg { passage: hallway, to: stairs },
    Leg { passage: cellar_steps, to: cellar },
  ],
  seconds: 120,
}

pub const round_by_yard: Route = Route {
  legs: [
    Leg { passage: side_gate, to: yard },
    Leg { passage: back_door, to: stairs },
    Leg { passage: cellar_steps, to: cellar },
  ],
  seconds: 170,
}

pub const out_of_cellar: Route = Route {
  legs: [
    Leg { passage: cellar_steps, to: stairs },
    Leg { passage: hallway, to: hall },
    Leg { passage: front_door, to: outside },
  ],
  seconds: 120,
}

pub const no_legs: Route = Route { legs: [], seconds: 0 }

pub const to_stairs: Route = Route {
  legs: [Leg { passage: front_door, to: hall }, Leg { passage: hallway, to: stairs }],
  seconds: 70,
}

pub const to_hall: Route = Route { legs: [Leg { passage: front_door, to: hall }], seconds: 30 }
pub const to_yard: Route = Route { legs: [Leg { passage: side_gate, to: yard }], seconds: 60 }

pub const usual: Procedure = Procedure {
  reserve_bar: 60,
  entry_bar: 240,
  relief_delay: 90,
  reading_interval: 300,
  reading_grace: 60,
  missed_check_limit: 2,
}

pub const rare_readings: Procedure = Procedure { ..usual, reading_interval: 3000 }

// A passage from some earlier place, and its seconds less one.
pub type Link = (u8, u8)

// Each room is joined to an earlier place, so that it has a way out, and perhaps to a second.
pub type Rooms = List<(Link, Link?)> where 1 <= it.size <= 6

pub fn passages_of(rooms: Rooms) -> List<Passage> {
  var passages = List<Passage>()
  for index, (first, second) in rooms {
    room = u32(index + 1)
    passages.push(Passage { from: u32(first.0) % room, to: room, seconds: u16(first.1) + 1 })
    if second is some((to, seconds)) {
      passages.push(Passage { from: room, to: u32(to) % room, seconds: u16(seconds) + 1 })
    }
  }

  passages
}

// Numbers that an academy might use, with which a team gets in and stays for a while.
pub data Academy { reserve_bar: u8, margin: u8, delay: u8, interval: u8, grace: u8, checks: u8 }

pub fn Academy.procedure(self) -> Procedure {
  Procedure {
    reserve_bar: @reserve_bar / 2,
    entry_bar: 300 - u16(@margin / 2),
    relief_delay: @delay,
    reading_interval: 1 + 4 * u32(@interval),
    reading_grace: 1 + u32(@grace),
    missed_check_limit: 1 + u32(@checks % 4),
  }
}

// Their pressure is planned to fall by a bar every 10 seconds.
pub fn wearer(tally: Tally, bar: Bar = 300) -> Wearer {
  Wearer { tally, bar, cylinder_ml: 6000, litres_per_minute: 36 }
}

// Team 1 has the tallies 11 and 12, and so on.
pub fn pair(team: TeamId) -> Crew {
  Crew { team, wearers: [wearer(team * 10 + 1), wearer(team * 10 + 2)] }
}

pub fn ordinary_sets(team: TeamId) -> Crew {
  first = Wearer { tally: team * 10 + 1, bar: 300, cylinder_ml: 6800, litres_per_minute: 50 }
  Crew { team, wearers: [first, Wearer { ..first, tally: first.tally + 1 }] }
}

pub fn small_sets(team: TeamId, bar: Bar) -> Crew {
  first = Wearer { tally: team * 10 + 1, bar, cylinder_ml: 3000, litres_per_minute: 60 }
  Crew { team, wearers: [first, Wearer { ..first, tally: first.tally + 1 }] }
}

// Team 1 went in at time 0, and teams 2 and 3 are standing by.
pub fn started(procedure: Procedure = usual) -> Board {
  var board = Board.new(open_house(), procedure)
  for team in 1..=3 { board.apply(:checked_in(pair(TeamId(team)))) }
  board.apply(:sent_in(1))
  board
}

pub fn sent_to_relieve(team: TeamId, relieves: TeamId) -> Report {
  :sent_to_relieve(Dispatch { team, relieves })
}

pub fn reading(tally: Tally, bar: Bar) -> Report { :reading(Reading { tally, bar }) }

pub fn corrected(tally: Tally, bar: Bar, read_at: Seconds) -> Report {
  :reading_corrected(Correction { tally, bar, read_at })
}

pub fn passed(team: TeamId, place: Place) -> Report { :passed(Checkpoint { team, place }) }

pub fn job_opened(place: Place, work_seconds: Seconds) -> Report {
  :job_opened(Job { place, work_seconds })
}

pub fn assigned(team: TeamId, place: Place) -> Report { :assigned(Assignment { team, place }) }
