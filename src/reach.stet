// Whether a team has the air to get to a crew, or to a job and work there.

import ./air { Air, Sample, planned_rate }
import ./board { Board }
import ./building { Leg, Route, can_walk_back, outside }
import ./report { Job }
import ./team { Crew, Team, Wearer, relief_seconds }
import ./units { Place }

// Whether a team that's sent now, breathes as planned and reports each checkpoint on time is never
// called out for time, up to and including its last report. With no route, any team will do.
pub spec fn can_reach(board: Board, crew: Crew, route: Route?) -> Bool {
  some(found) = route else return true

  has_time(board, crew, place_after(found.legs), found.seconds)
    and every index in 0..found.legs.size { has_time_on_leg(board, crew, found.legs, index) }
}

// Whether it can reach a job too, and would then have the job's stay before its turn-back time.
pub spec fn can_work(board: Board, crew: Crew, route: Route?, job: Job) -> Bool {
  route is some(found)
    and can_reach(board, crew, route)
    and has_time(board, crew, job.place, found.seconds + job.work_seconds - 1)
}

// What comes due at a second is called before a report at that second, so the checkpoint where a
// leg begins still counts at the moment when it ends.
spec fn has_time_on_leg(board: Board, crew: Crew, legs: [Leg], index: Int) -> Bool {
  0 <= index < legs.size
    and has_time(
      board,
      crew,
      place_after(legs[..index]),
      board.building.seconds_along(legs[..index + 1]),
    )
}

spec fn place_after(legs: [Leg]) -> Place { legs.last()?.to else outside }

// Whether a team that went in `seconds` ago could stay at a checkpoint for one more, and still have
// air for the way out and for relief to reach it.
spec fn has_time(board: Board, crew: Crew, place: Place, seconds: Int) -> Bool {
  board.building.has_place(place)
    and board.building.way_out(place) is some(walk)
    and has_air_for(board, crew, seconds + 1 + walk + board.procedure.relief_delay + walk)
}

// Whether everyone could breathe as planned for this long, and not be into their reserve.
spec fn has_air_for(board: Board, crew: Crew, seconds: Int) -> Bool {
  every wearer in crew.wearers {
    wearer.has_rate()
      and planned_rate(wearer.litres_per_minute, wearer.cylinder_ml) * seconds
        <= (wearer.bar - board.procedure.reserve_bar) * 1000
  }
}

// As `can_reach`, for a team that's inside and breathes as estimated, along a route from its last
// checkpoint. With no route, or no legs, there's nothing to stop it.
pub spec fn can_still_reach(board: Board, team: Team, route: Route?) -> Bool {
  some(found) = route else return true

  every index in 0..found.legs.size { ends_leg_in_time(board, team, found.legs, index) }
}

spec fn ends_leg_in_time(board: Board, team: Team, legs: [Leg], index: Int) -> Bool {
  leg = legs.get(index) else return false
  time = finishes_at(board, team, legs[..index + 1])
  is_in_time(board, team, legs[..index].last()?.to else team.place, time)
    and is_in_time(board, team, leg.to, time)
}

// The first leg ends that passage's time after the team's last checkpoint, or now if that's later.
spec fn finishes_at(board: Board, team: Team, legs: [Leg]) -> Int {
  first = legs.first() else return team.passed_at
  first_seconds = board.building.passages.get(first.passage)?.seconds else 0
  max(team.passed_at, board.now - first_seconds) + board.building.seconds_along(legs)
}

// Whether a team with this last checkpoint would still be short of its turn-back time.
spec fn is_in_time(board: Board, team: Team, place: Place, time: Int) -> Bool {
  board.building.has_place(place)
    and board.building.way_out(place) is some(walk)
    and time < team.turn_back_at(board.procedure, walk)
}

// `has_time` agrees with the turn-back time that the team is really given once it has gone in.
pub proof fn agrees_with_turn_back(
  board: Board,
  crew: Crew,
  team: Team,
  place: Place,
  seconds: Int,
) {
  require team.starts_as(crew, board.now), board.building.has_place(place)

  claim if board.building.way_out(place) is some(walk) {
    has_time(board, crew, place, seconds)
      == (board.now + seconds < team.turn_back_at(board.procedure, walk))
  }
}

// Returns the position of the first of these teams that can reach the end of a route from the
// outside.
pub fn first_to_reach(board: Board, crews: [Crew], route: Route?) -> Size? {
  proved require any goal: Place { board.building.is_quickest(route, outside, goal) }
  proved require crews.size > 0 and every crew in crews {
    every wearer in crew.wearers { wearer.has_rate() }
  }

  claim if result is some(index) { index < crews.size and can_reach(board, crews[index], route) }
  claim every crew in crews[..result else crews.size] { not can_reach(board, crew, route) }

  some(found) = route else return 0
  first_with_air(board, crews, seconds_needed(board, found) + 1)
}

// Returns the position of the first of these teams that can reach a job by this route, and would
// then have the job's stay before its turn-back time.
pub fn first_to_work(board: Board, crews: [Crew], route: Route, job: Job) -> Size? {
  proved require board.building.is_quickest(route, outside, job.place)
  proved require every crew in crews {
    every wearer in crew.wearers { wearer.has_rate() }
  }

  claim if result is some(index) {
    index < crews.size and can_work(board, crews[index], route, job)
  }

  claim every crew in crews[..result else crews.size] { not can_work(board, crew, route, job) }

  to_arrive = seconds_needed(board, route) + 1
  to_stay = route.seconds + job.work_seconds + seconds_to_rescue(board, job.place)
  first_with_air(board, crews, max(to_arrive, to_stay))
}

// Whether a team that's inside has the air for a route from its last checkpoint.
pub fn will_arrive(board: Board, team: Team, route: Route?) -> Bool {
  proved require board.building.has_place(team.place)
  proved require any goal: Place { board.building.is_route(route, team.place, goal) }

  claim result == can_still_reach(board, team, route)

  some(found) = route else return true
  var place = team.place, time = Int(team.passed_at)
  for index, leg in found.legs {
    invariant place == (found.legs[..index].last()?.to else team.place)
    invariant time == finishes_at(board, team, found.legs[..index])
    invariant every done in 0..index { ends_leg_in_time(board, team, found.legs, done) }

    time = max(time + board.building.passages[leg.passage].seconds, board.now)
    if not (may_be_at(board, team, place, time) and may_be_at(board, team, leg.to, time)) {
      return false
    }

    place = leg.to
  }

  true
}

fn may_be_at(board: Board, team: Team, place: Place, time: Int) -> Bool {
  require board.building.has_place(place)

  claim result == is_in_time(board, team, place, time)

  board.building.way_out(place) is some(walk) and time < team.turn_back_at(board.procedure, walk)
}

fn first_with_air(board: Board, crews: [Crew], seconds: Int) -> Size? {
  proved require every crew in crews {
    every wearer in crew.wearers { wearer.has_rate() }
  }

  claim if result is some(index) {
    index < crews.size and has_air_for(board, crews[index], seconds)
  }

  claim every crew in crews[..result else crews.size] { not has_air_for(board, crew, seconds) }

  crews.find_where(crew => crew.wearers.all(wearer => air_seconds(board, wearer) >= seconds))
}

// A team is called out somewhere along the route unless its air lasts longer than this. The worst
// checkpoint needn't be the last, since a long passage that begins at one adds to its way out.
fn seconds_needed(board: Board, route: Route) -> Int {
  proved require any goal: Place { board.building.is_quickest(route, outside, goal) }

  claim every crew: Crew {
    can_reach(board, crew, route) == has_air_for(board, crew, result + 1)
  }

  prove board.building.leads(route.legs, outside, place_after(route.legs))
  prove route.seconds == board.building.seconds_along(route.legs) <= 1 << 42

  var needed = 0, place: Place = outside, seconds = 0
  for index, leg in route.legs {
    invariant place == place_after(route.legs[..index])
    invariant seconds == board.building.seconds_along(route.legs[..index])
    invariant 0 <= needed <= 1 << 46
    invariant every crew: Crew {
      has_air_for(board, crew, needed + 1)
        == (has_air_for(board, crew, 1)
          and every i in 0..index { has_time_on_leg(board, crew, route.legs, i) })
    }

    proof can_walk_back(board.building, route.legs[..index], place)
    prove board.building.seconds_along(route.legs[..index + 1]) <= route.seconds
    seconds += board.building.passages[leg.passage].seconds
    needed = max(needed, seconds + seconds_to_rescue(board, place))
    place = leg.to
  }

  proof can_walk_back(board.building, route.legs, place)
  max(needed, seconds + seconds_to_rescue(board, place))
}

// The air that a team has to have in hand at a checkpoint: the way out, and then the relief time.
fn seconds_to_rescue(board: Board, place: Place) -> Int {
  proved require board.building.has_place(place) and board.building.way_out(place) is not none

  way_out = board.building.way_out(place) else never
  way_out + relief_seconds(board.procedure, way_out)
}

// How long someone's air would last above the reserve, at their planned rate.
fn air_seconds(board: Board, wearer: Wearer) -> Int {
  proved require wearer.has_rate()

  rate = planned_rate(wearer.litres_per_minute, wearer.cylinder_ml)
  Air.new(Sample { at: 0, bar: wearer.bar }, rate).lasts_until(board.procedure.reserve_bar)
}
