// Tells a training officer when each crew must turn back. The simulator keeps the clock, and
// reports what happens in the drill.

// A panic would end the simulator, or lose the board with people still inside.
must only panic explicitly

import ./src/board { Board }
import ./src/building { BadPlan, Building, Passage }
import ./src/procedure { BadProcedure, Procedure }
import ./src/report { Refusal, Report }
import ./src/status { Status }
import ./src/units { Seconds }

// One drill, from the first check-in to the debriefing.
pub type Drill { board: Board }

// Begins a drill at time 0. The building's places are numbered from 0, which is outside, and its
// passages by their position in `passages`.
export fn Drill.new(place_count: u32, passages: [Passage], procedure: Procedure) -> Drill
    fails BadPlan | BadProcedure {
  procedure.validate()
  Drill { board: Board.new(Building.new(place_count, passages), procedure) }
}

// Moves the clock to `now`.
export fn Drill.advance(edit self, now: Seconds) fails Refusal { @board.advance(now) }

// Moves the clock to `now`, and takes in what has just happened.
export fn Drill.report(edit self, now: Seconds, report: Report) fails Refusal {
  @board.advance(now)
  @board.apply(report)
}

// Returns everyone who is on the board, with their air and their times.
export fn Drill.status(self) -> Status { Status.of(@board) }
