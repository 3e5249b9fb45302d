// Tells a training officer when each crew must turn back. The simulator keeps the clock, and
// reports what happens in the drill.

// A panic would end the simulator, or lose the board with people still inside.
must only panic explicitly

import ./src/board { Board }
import ./src/building { BadPlan, Building, Passage }
import ./src/calls { Call, is_out_of_time, relieves, revise, withdraws }
import ./src/procedure { BadProcedure, Procedure }
import ./src/relief { is_in_danger }
import ./src/report { Refusal, Report }
import ./src/status { Status }
import ./src/units { Seconds }

// One drill, from the first check-in to the debriefing.
pub type Drill { board: Board, standing: List<Call> = [] }
  // **Called out.** A team that's out of time, or has no standby team, always has a call to
  // withdraw.
  claim every team in @board.inside {
    if is_out_of_time(@board, team) or not @board.has_standby() { withdraws(@standing, team.id) }
  }
  // The call is never taken back while the team is inside.
  claim every method {
    every team in old @board.inside {
      if withdraws(old @standing, team.id) and any still in @board.inside { still.id == team.id } {
        withdraws(@standing, team.id)
      }
    }
  }
  // **Relief.** A team that's cut off, silent or about to be out of reach always has a call for it.
  claim every team in @board.inside {
    if is_in_danger(@board, team) { relieves(@standing, team.id) }
  }

// Begins a drill at time 0. The building's places are numbered from 0, which is outside, and its
// passages by their position in `passages`.
export fn Drill.new(place_count: u32, passages: [Passage], procedure: Procedure) -> Drill
    fails BadPlan | BadProcedure {
  procedure.validate()
  Drill { board: Board.new(Building.new(place_count, passages), procedure) }
}

// Moves the clock to `now`, and makes the calls that have come due. Do this every second, since the
// library can't make a call between yours.
export fn Drill.advance(edit self, now: Seconds) fails Refusal {
  @board.advance(now)
  @standing = revise(@board, @standing)
}

// Moves the clock to `now`, and takes in what has just happened. A refused report still moves the
// clock, unless its time is in the past.
export fn Drill.report(edit self, now: Seconds, report: Report) fails Refusal {
  @advance(now)
  @board.apply(report)
  @standing = revise(@board, @standing)
}

// Returns the calls that stand now, with the most urgent kind first.
export fn Drill.calls(self) -> List<Call> { @standing }

// Returns everyone who is on the board, with their air and their times.
export fn Drill.status(self) -> Status { Status.of(@board) }
