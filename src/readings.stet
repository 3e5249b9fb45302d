// Decides who is asked for a gauge reading.

import ./board { Board }
import ./calls { Call }
import ./team { Member }
import ./units { Tally }

pub spec fn owes_reading(board: Board, tally: Tally) -> Bool {
  any team in board.inside {
    any member in team.members {
      member.tally == tally
        and (team.missed_checks > 0
          or board.now - member.air.latest.at >= board.procedure.reading_interval)
    }
  }
}

// After a missed radio check, everyone in the team is asked, until one of them is heard from.
pub fn gauge_calls(board: Board) -> List<Call> {
  claim every call in result { call is :read_gauge(_) }
  claim every tally: Tally { result.has(:read_gauge(tally)) == owes_reading(board, tally) }

  var calls = List<Call>()
  for team in board.inside {
    for member in team.members {
      if team.missed_checks > 0 or board.now >= reading_due_at(board, member) {
        calls.push(:read_gauge(member.tally))
      }
    }
  }

  calls
}

fn reading_due_at(board: Board, member: Member) -> Int {
  Int(member.air.latest.at) + board.procedure.reading_interval
}

pub fn is_reading_overdue(board: Board, member: Member) -> Bool {
  board.now >= reading_due_at(board, member) + board.procedure.reading_grace
}
