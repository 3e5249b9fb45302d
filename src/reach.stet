// Whether a team that's outside has the air to get to a crew.

import ./air { planned_rate }
import ./board { Board }
import ./building { Leg, Route, outside }
import ./team { Crew }
import ./units { Place }

// Whether a team that's sent now, breathes as planned and reports each checkpoint on time is never
// called out for time, up to and including its last report. With no route, any team will do.
pub spec fn can_reach(board: Board, crew: Crew, route: Route?) -> Bool {
  some(found) = route else return true

  // What comes due at a second is called before a report at that second, so each checkpoint still
  // counts at the moment when the next is reported.
  has_time(board, crew, place_after(found.legs), found.seconds)
    and every index in 0..found.legs.size {
      seconds = board.building.seconds_along(found.legs[..index + 1])
      has_time(board, crew, place_after(found.legs[..index]), seconds)
    }
}

spec fn place_after(legs: [Leg]) -> Place { legs.last()?.to else outside }

// Whether a team that went in `seconds` ago could stay at a checkpoint for one more, and still have
// air for the way out and for relief to reach it.
spec fn has_time(board: Board, crew: Crew, place: Place, seconds: Int) -> Bool {
  board.building.has_place(place)
    and board.building.way_out(place) is some(walk)
    and has_air_for(board, crew, seconds + 1 + walk + board.procedure.relief_delay + walk)
}

// Whether everyone could breathe as planned for this long, and not be into their reserve.
spec fn has_air_for(board: Board, crew: Crew, seconds: Int) -> Bool {
  every wearer in crew.wearers {
    wearer.has_rate()
      and planned_rate(wearer.litres_per_minute, wearer.cylinder_ml) * seconds
        <= (wearer.bar - board.procedure.reserve_bar) * 1000
  }
}
