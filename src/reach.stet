// Whether a team has the air to get to the end of a route, and to work there.
//
// There's one rule. As a team finishes each leg, it has to be short of the turn-back time that it
// would have at either end of it. The end that it left counts too, because what comes due at a
// second is called before a report at that second.
//
// The code has two methods. A crew that waits outside has no turn-back time yet, and many may be
// tried for one route, so the route is turned once into the seconds of air that it takes. A team
// that's inside has its own checkpoint, estimates and start, so it's walked along its route.
//
//              A crew that waits                 A team that's inside
//              spec            code              spec            code
//   A place    crew_can_be_at  air_to_be_at      team_can_be_at  has_air_to_be_at
//   A route    crew_can_reach  air_to_reach      team_can_reach  has_air_to_reach
//   A job      crew_can_work   air_to_work

import ./air { Air, Sample, planned_rate }
import ./board { Board }
import ./building { Leg, Route, can_walk_back, outside }
import ./report { Job }
import ./team { Crew, Team, Wearer, relief_seconds }
import ./units { Place }

// Whether a crew that's sent now, breathes as planned and reports each checkpoint on time is never
// called out for time, up to and including its last report. With no route, any crew will do.
pub spec fn crew_can_reach(board: Board, crew: Crew, route: Route?) -> Bool {
  some(found) = route else return true

  crew_can_be_at(board, crew, outside, 0)
    and every index in 0..found.legs.size { crew_can_walk_leg(board, crew, found.legs, index) }
}

// Whether it can reach a job too, and would then have the job's stay before its turn-back time. The
// stay may end just as that time comes, so it's the second before that has to be short of it.
pub spec fn crew_can_work(board: Board, crew: Crew, route: Route?, job: Job) -> Bool {
  route is some(found)
    and crew_can_reach(board, crew, route)
    and crew_can_be_at(board, crew, job.place, found.seconds + job.work_seconds - 1)
}

spec fn crew_can_walk_leg(board: Board, crew: Crew, legs: [Leg], index: Int) -> Bool {
  leg = legs.get(index) else return false
  seconds = board.building.seconds_along(legs[..index + 1])
  crew_can_be_at(board, crew, place_after(legs[..index], outside), seconds)
    and crew_can_be_at(board, crew, leg.to, seconds)
}

// Whether a crew that went in `seconds` ago would be short of its turn-back time at a checkpoint. A
// team is called out at that time itself, so it needs one more second of air, besides the way out
// and the relief time.
spec fn crew_can_be_at(board: Board, crew: Crew, place: Place, seconds: Int) -> Bool {
  board.building.has_place(place)
    and board.building.way_out(place) is some(walk)
    and has_air_for(board, crew, seconds + 1 + walk + board.procedure.relief_delay + walk)
}

// Whether everyone could breathe as planned for this long, and not be into their reserve.
spec fn has_air_for(board: Board, crew: Crew, seconds: Int) -> Bool {
  every wearer in crew.wearers {
    wearer.has_rate()
      and planned_rate(wearer.litres_per_minute, wearer.cylinder_ml) * seconds
        <= (wearer.bar - board.procedure.reserve_bar) * 1000
  }
}

// As `crew_can_reach`, for a team that's inside and breathes as estimated, along a route from its
// last checkpoint. With no route, or no legs, there's nothing to stop it.
pub spec fn team_can_reach(board: Board, team: Team, route: Route?) -> Bool {
  some(found) = route else return true

  every index in 0..found.legs.size { team_can_walk_leg(board, team, found.legs, index) }
}

spec fn team_can_walk_leg(board: Board, team: Team, legs: [Leg], index: Int) -> Bool {
  leg = legs.get(index) else return false
  time = finishes_at(board, team, legs[..index + 1])
  team_can_be_at(board, team, place_after(legs[..index], team.place), time)
    and team_can_be_at(board, team, leg.to, time)
}

// Whether a team would be short of its turn-back time, if this were its last checkpoint at `time`.
spec fn team_can_be_at(board: Board, team: Team, place: Place, time: Int) -> Bool {
  board.building.has_place(place)
    and board.building.way_out(place) is some(walk)
    and time < team.turn_back_at(board.procedure, walk)
}

// The first leg ends that passage's time after the team's last checkpoint, or now if that's later.
spec fn finishes_at(board: Board, team: Team, legs: [Leg]) -> Int {
  first = legs.first() else return team.passed_at
  first_seconds = board.building.passages.get(first.passage)?.seconds else 0
  max(team.passed_at, board.now - first_seconds) + board.building.seconds_along(legs)
}

spec fn place_after(legs: [Leg], from: Place) -> Place { legs.last()?.to else from }

// The rule is the same for a crew as for the team that it becomes by going in.
pub proof fn agrees_with_turn_back(
  board: Board,
  crew: Crew,
  team: Team,
  place: Place,
  seconds: Int,
) {
  require team.starts_as(crew, board.now)

  claim crew_can_be_at(board, crew, place, seconds)
    == team_can_be_at(board, team, place, board.now + seconds)
}

// Returns the position of the first of these crews that can reach the end of a route from the
// outside.
pub fn first_to_reach(board: Board, crews: [Crew], route: Route?) -> Size? {
  proved require any goal: Place { board.building.is_quickest(route, outside, goal) }
  proved require crews.size > 0 and every crew in crews {
    every wearer in crew.wearers { wearer.has_rate() }
  }

  claim if result is some(index) {
    index < crews.size and crew_can_reach(board, crews[index], route)
  }

  claim every crew in crews[..result else crews.size] { not crew_can_reach(board, crew, route) }

  some(found) = route else return 0
  first_with_air(board, crews, air_to_reach(board, found))
}

// Returns the position of the first of these crews that can reach a job by this route, and stay.
pub fn first_to_work(board: Board, crews: [Crew], route: Route, job: Job) -> Size? {
  proved require board.building.is_quickest(route, outside, job.place)
  proved require every crew in crews {
    every wearer in crew.wearers { wearer.has_rate() }
  }

  claim if result is some(index) {
    index < crews.size and crew_can_work(board, crews[index], route, job)
  }

  claim every crew in crews[..result else crews.size] { not crew_can_work(board, crew, route, job) }

  first_with_air(board, crews, air_to_work(board, route, job))
}

fn first_with_air(board: Board, crews: [Crew], seconds: Int) -> Size? {
  proved require every crew in crews {
    every wearer in crew.wearers { wearer.has_rate() }
  }

  claim if result is some(index) {
    index < crews.size and has_air_for(board, crews[index], seconds)
  }

  claim every crew in crews[..result else crews.size] { not has_air_for(board, crew, seconds) }

  crews.find_where(crew => crew.wearers.all(wearer => air_seconds(board, wearer) >= seconds))
}

// How long someone's air would last above the reserve, at their planned rate.
fn air_seconds(board: Board, wearer: Wearer) -> Int {
  proved require wearer.has_rate()

  rate = planned_rate(wearer.litres_per_minute, wearer.cylinder_ml)
  Air.new(Sample { at: 0, bar: wearer.bar }, rate).lasts_until(board.procedure.reserve_bar)
}

// Returns the seconds of air that a crew needs for a route from the outside. The worst checkpoint
// needn't be the last, since a long passage that begins at one adds to its way out.
fn air_to_reach(board: Board, route: Route) -> Int {
  proved require any goal: Place { board.building.is_quickest(route, outside, goal) }

  claim every crew: Crew {
    crew_can_reach(board, crew, route) == has_air_for(board, crew, result)
  }

  prove board.building.leads(route.legs, outside, place_after(route.legs, outside))
  prove route.seconds == board.building.seconds_along(route.legs) <= 1 << 42

  // A checkpoint counts until the next is reported, so that's the only time to try it at.
  var needed = 0, place: Place = outside, seconds = 0
  for index, leg in route.legs {
    invariant place == place_after(route.legs[..index], outside)
    invariant seconds == board.building.seconds_along(route.legs[..index])
    invariant every crew: Crew {
      (has_air_for(board, crew, needed) and crew_can_be_at(board, crew, place, seconds))
        == (crew_can_be_at(board, crew, outside, 0)
          and every i in 0..index { crew_can_walk_leg(board, crew, route.legs, i) })
    }

    proof can_walk_back(board.building, route.legs[..index], place)
    prove board.building.seconds_along(route.legs[..index + 1]) <= route.seconds
    seconds += board.building.passages[leg.passage].seconds
    needed = max(needed, air_to_be_at(board, place, seconds))
    place = leg.to
  }

  proof can_walk_back(board.building, route.legs, place)
  max(needed, air_to_be_at(board, place, seconds))
}

// The same, for getting to a job and staying there.
fn air_to_work(board: Board, route: Route, job: Job) -> Int {
  proved require board.building.is_quickest(route, outside, job.place)

  claim every crew: Crew {
    crew_can_work(board, crew, route, job) == has_air_for(board, crew, result)
  }

  last_second_of_stay = route.seconds + job.work_seconds - 1
  max(air_to_reach(board, route), air_to_be_at(board, job.place, last_second_of_stay))
}

// The same, for being at a checkpoint `seconds` after going in.
fn air_to_be_at(board: Board, place: Place, seconds: Int) -> Int {
  proved require board.building.has_place(place) and board.building.way_out(place) is not none
  proved require seconds <= 1 << 43

  claim every crew: Crew {
    crew_can_be_at(board, crew, place, seconds) == has_air_for(board, crew, result)
  }

  way_out = board.building.way_out(place) else never
  earliest_turn_back = seconds + 1
  earliest_turn_back + way_out + relief_seconds(board.procedure, way_out)
}

// Whether a team that's inside has the air for a route from its last checkpoint.
pub fn has_air_to_reach(board: Board, team: Team, route: Route?) -> Bool {
  proved require board.building.has_place(team.place)
  proved require any goal: Place { board.building.is_route(route, team.place, goal) }

  claim result == team_can_reach(board, team, route)

  some(found) = route else return true
  var place = team.place, time = Int(team.passed_at)
  for index, leg in found.legs {
    invariant place == place_after(found.legs[..index], team.place)
    invariant time == finishes_at(board, team, found.legs[..index])
    invariant every done in 0..index { team_can_walk_leg(board, team, found.legs, done) }

    time = max(time + board.building.passages[leg.passage].seconds, board.now)
    if not has_air_to_be_at(board, team, place, time) { return false }
    place = leg.to
    if not has_air_to_be_at(board, team, place, time) { return false }
  }

  true
}

fn has_air_to_be_at(board: Board, team: Team, place: Place, time: Int) -> Bool {
  require board.building.has_place(place)

  claim result == team_can_be_at(board, team, place, time)

  board.building.way_out(place) is some(walk) and time < team.turn_back_at(board.procedure, walk)
}
