// Tells a training officer when each team must turn back. The simulator keeps the clock, and
// reports what happens in the drill.

// A panic would end the simulator, or lose the board with people still inside.
must only panic explicitly

import ./src/board { Board }
import ./src/building { BadPlan, Building, Passage }
import ./src/calls { Call, are_consistent, is_sound, reliefs_in, relieves, revise, take_overs_in }
import ./src/handover { is_replaced }
import ./src/jobs { lists_due_jobs, shares_out_spares }
import ./src/procedure { BadProcedure, Procedure }
import ./src/readings { owes_reading }
import ./src/relief { are_in_order, are_served_in_order, is_in_danger, shares_out_standby }
import ./src/report { Refusal, Report }
import ./src/status { Status }
import ./src/timeline { Entry, Refused, Timeline }
import ./src/units { PassageId, Place, Seconds, Tally }
import ./src/withdrawal {
  called_out, hands_over_safely, has_cause, has_to_leave, has_own_reason, withdrawn_in, withdraws,
}

// One drill, from the first check-in to the debriefing.
pub type Drill { board: Board, standing: List<Call> = [], record: Timeline }
  claim every method { @board.procedure == old @board.procedure }
  claim every method { @board.building.passages == old @board.building.passages }
  // **Called out.** A team always has a call to withdraw if it's out of time, cut off or silent, a
  // reading is overdue, a member has checked out, its relief or job is over, or it isn't relief and
  // no team stands by.
  claim every team in @board.inside {
    if has_to_leave(@board, team) { withdraws(@standing, team.id) }
  }
  // The call is never taken back while the team is inside.
  claim every method {
    every team in old @board.inside {
      if withdraws(old @standing, team.id) and any still in @board.inside { still.id == team.id } {
        withdraws(@standing, team.id)
      }
    }
  }
  // **Handing over.** A team is called out once a fresh one, not called out, has reported its job's
  // place. No team is called out as handed over otherwise.
  claim every team in @board.inside {
    if is_replaced(@board, team, withdrawn_in(@standing)) { withdraws(@standing, team.id) }
  }
  claim every method { hands_over_safely(@standing, @board, old @standing) }
  // **Readings.** A person is asked for a reading exactly when they owe one.
  claim every tally: Tally {
    @standing.has(:read_gauge(tally)) == owes_reading(@board, tally)
  }
  // **Relief.** A team always has a call for it if it's cut off, silent or about to be out of
  // reach, or has left someone behind.
  claim every team in @board.inside {
    if is_in_danger(@board, team) { relieves(@standing, team.id) }
  }
  // No team is offered twice, one is always kept back, and the rest are offered where they're
  // needed.
  claim shares_out_standby(reliefs_in(@standing), @board)
  // The calls are listed with those that a team can do most for first, and none loses a team that
  // could reach it to a later one.
  claim are_in_order(reliefs_in(@standing), @board)
  claim are_served_in_order(reliefs_in(@standing), @board)
  // **Jobs.** Each has a call to take over, or a current team whose due time is still ahead. It
  // never has both, and the calls are in the order that the jobs were opened.
  claim lists_due_jobs(take_overs_in(@standing), @board, withdrawn_in(@standing))
  // They're offered only the teams that relief wasn't, each at most once, and one is still kept
  // back.
  claim shares_out_spares(take_overs_in(@standing), @board, reliefs_in(@standing))
  // **Open routes.** Each route leads where its call says, through no blocked passage, and a call
  // has none only if there is none. Relief is only called for a team in danger, and only from a
  // team that has the air to get there, whether it's offered or on its way. A team that's offered
  // for a job has the air to stay too.
  claim every call in @standing { is_sound(call, @board, @standing) }
  // **Standby.** Whenever a team goes in, a ready one is left outside.
  claim every method {
    every team in @board.inside {
      @board.has_standby() or any was in old @board.inside { was.id == team.id }
    }
  }
  // **On the board.** Only a report can take anyone off.
  claim every method except [report] {
    every tally: Tally {
      if (old @board).lists(tally) { @board.lists(tally) }
    }
  }
  // **Timeline.** Read from its start, it gives exactly the calls that stand.
  claim are_consistent(@standing), @record.shows(@standing)
  // It's only ever added to, with the time on the clock, so it's in order.
  claim every method { @record.extends_at(old @record, @board.now) }
  claim @record.is_in_order_up_to(@board.now)

// Begins a drill at time 0. The building's places are numbered from 0, which is outside, and its
// passages by their position in `passages`.
export fn Drill.new(place_count: u32, passages: [Passage], procedure: Procedure) -> Drill
    fails BadPlan | BadProcedure {
  claim never panics
  claim if succeeds {
    result.board.procedure == procedure
      and result.board.building.passages == passages
      and result.board.building.blocked.is_empty()
      and every place: Place {
        result.board.building.has_place(place) == (place < place_count)
      }
  }

  claim if succeeds {
    result.board.now == 0
      and result.board.waiting.is_empty()
      and result.board.inside.is_empty()
      and result.board.jobs.is_empty()
      and result.record.entries.is_empty()
  }

  procedure.validate()
  Drill { board: Board.new(Building.new(place_count, passages), procedure), record: Timeline.new() }
}

// Moves the clock to `now`, and makes the calls that have come due. Do this every second, since the
// library can't make a call between yours.
export fn Drill.advance(edit self, now: Seconds) fails Refusal {
  claim succeeds == (now >= old @board.now), @board.now == max(now, old @board.now)

  // **Missing readings.** Time that passes moves no turn-back time.
  claim @board.differs_only_in_time(old @board)

  // **Called out.**
  claim every call in @standing { has_cause(call, @board, old @standing) }

  // **Handing over.** Time alone hands no job over.
  claim every team in @board.inside {
    withdraws(@standing, team.id) == has_own_reason(@board, old @standing, team)
  }

  claim every call in @standing {
    if call is :withdraw(withdrawal) and withdrawal.reason is :handed_over {
      withdraws(old @standing, withdrawal.team)
    }
  }

  @board.advance(now)

  // The clock moves nobody, so each team that's replaced now was called out already.
  prove every team in @board.inside {
    if is_replaced(@board, team, withdrawn_in(@standing)) { withdraws(@standing, team.id) }
  }

  update_calls(@board, edit @standing, edit @record)
}

// Moves the clock to `now`, and takes in what has just happened. A refused report still moves the
// clock, unless its time is in the past.
export fn Drill.report(edit self, now: Seconds, report: Report) fails Refusal {
  spec is_fair = now >= old @board.now and (old @board).accepts(report)
  claim if report is :assigned(assignment) {
    // A team that has been called out by now isn't free for a job.
    any before: Board {
      before.differs_only_in_time(old @board)
        and before.now == @board.now
        and succeeds
          == (is_fair and every team in before.inside {
            team.id != assignment.team or not has_own_reason(before, old @standing, team)
          })
    }
  } else {
    succeeds == is_fair
  }

  claim @board.now == max(now, old @board.now)

  // **Missing readings.** Neither silence nor a refused reading moves a turn-back time.
  claim if fails or report is :missed_check(_) { @board.has_same_times(old @board) }

  // **Reports.** One that's accepted has its effect on the teams and jobs and no other, and one
  // that's refused has none.
  claim if succeeds { @board.follows_inside(old @board, report) }
  claim if succeeds { @board.follows_outside(old @board, report) }
  claim if succeeds { @board.follows_jobs(old @board, report) }
  claim if fails { @board.differs_only_in_time(old @board) }

  // **Called out.** A new withdrawal's reason was true just before the report, or just after it.
  claim any before: Board {
    before.differs_only_in_time(old @board)
      and before.now == @board.now
      and every call in @standing {
        has_cause(call, before, old @standing) or has_cause(call, @board, old @standing)
      }
  }

  // **On the board.**
  claim if succeeds and report is :checked_in(crew) {
    every wearer in crew.wearers { @board.lists(wearer.tally) }
  }

  claim if succeeds and report is :checked_out(tally) { not @board.lists(tally) }
  claim every tally: Tally {
    if (old @board).lists(tally) { @board.lists(tally) or report == :checked_out(tally) }
  }

  // **Open routes.** A passage is blocked from when that's reported until it's reported clear.
  claim every id: PassageId {
    if succeeds and (report == :blocked(id) or report == :cleared(id)) {
      @board.building.blocked.has(id) == (report is :blocked(_))
    } else {
      @board.building.blocked.has(id) == (old @board).building.blocked.has(id)
    }
  }

  // **Timeline.**
  claim any entry in @record.entries[old @record.entries.size..] {
    if succeeds {
      entry.at == now and entry.event == :reported(report)
    } else {
      entry.event is :refused(refused) and refused.report == report
    }
  }

  {
    @advance(now)
    if assigns_called_out(report, @board, @standing) { fail Refusal.team_not_free }
    @board.apply(report)
  } catch why {
    @record.add(@board.now, :refused(Refused { report, why }))
    fail why
  }

  @record.add(now, :reported(report))
  @record.add_turn_backs(@board)
  update_calls(@board, edit @standing, edit @record)
}

// Whether a report would put a team that's been called out on an open job.
fn assigns_called_out(report: Report, board: Board, standing: [Call]) -> Bool {
  report is :assigned(assignment)
    and board.has_job(assignment.place)
    and called_out(standing).has(assignment.team)
}

fn update_calls(board: Board, edit standing: List<Call>, edit record: Timeline) {
  proved require are_consistent(standing) and record.shows(standing)

  calls = revise(board, standing)
  record.add_due_times(board, calls)
  record.add_calls(board.now, standing, calls)
  standing = calls
}

// Returns the calls that stand now, with the most urgent kind first.
export fn Drill.calls(self) -> List<Call> {
  claim result == @standing
  claim never panics

  @standing
}

// Returns everyone who is on the board, with their air, times and routes, and the open jobs.
export fn Drill.status(self) -> Status {
  claim result.shows(@board, @standing)
  claim never panics

  Status.of(@board, @standing)
}

// Returns the timeline, without its first `skip` entries. Pass 0 for the debriefing, or the number
// that you've seen so far to hear what's new.
export fn Drill.timeline(self, skip: u64) -> List<Entry> {
  claim if skip <= @record.entries.size { result == @record.entries[skip..] }
  claim never panics

  if skip >= @record.entries.size { [] } else { @record.entries[skip..] }
}
