// The record of a drill, for its debriefing.

import ./board { Board }
import ./calls { Call, are_consistent, have_same_subject }
import ./report { Refusal, Report }
import ./status { JobStatus, job_status, timing }
import ./units { Seconds, Tally, TeamId }
import ./withdrawal { called_out }

pub data Entry { at: Seconds, event: Event }

pub type Event =
  | reported(Report)
  | refused(Refused)
  // A team has a new turn-back time, or it's now set by another member.
  | retimed(TurnBack)
  | called(Call)
  // A call that stands has changed, such as by taking another route.
  | revised(Call)
  // A call no longer stands. This is how it last read.
  | ended(Call)
  // A job has been opened, or has a new current team or due time.
  | job_retimed(JobStatus)

pub data Refused { report: Report, why: Refusal }

pub data TurnBack {
  team: TeamId,
  // None if the team is cut off.
  at: Int?,
  first_to_leave: Tally,
}

pub type Timeline {
  pub readonly entries: List<Entry> = [],
  // The last time that was recorded for each team that's inside.
  turn_backs: List<TurnBack> = [],
  // The same for each open job.
  due_times: List<JobStatus> = [],
}
  claim every method { @extends(old self) }

pub spec fn Timeline.extends(self, earlier: Timeline) -> Bool {
  earlier.entries.size <= @entries.size and @entries[..earlier.entries.size] == earlier.entries
}

pub spec fn Timeline.extends_at(self, earlier: Timeline, now: Seconds) -> Bool {
  @extends(earlier) and every entry in @entries[earlier.entries.size..] { entry.at == now }
}

pub spec fn Timeline.is_in_order_up_to(self, now: Seconds) -> Bool {
  every index, entry in @entries {
    entry.at <= now and (index == 0 or @entries[index - 1].at <= entry.at)
  }
}

spec fn makes(event: Event, call: Call) -> Bool {
  event == :called(call) or event == :revised(call)
}

spec fn is_about(event: Event, call: Call) -> Bool {
  event is :called(other) | :revised(other) | :ended(other) and have_same_subject(other, call)
}

// Whether a reader would take this call to stand: the last entry on its subject makes it.
spec fn stands_in(entries: [Entry], call: Call) -> Bool {
  last = entries.last() else return false
  if is_about(last.event, call) { return makes(last.event, call) }
  stands_in(entries[..entries.size - 1], call)
}

// Whether a reader would take these calls to stand, and no others.
pub spec fn Timeline.shows(self, calls: [Call]) -> Bool {
  opaque
  every call: Call { stands_in(@entries, call) == calls.has(call) }
}

pub fn Timeline.new() -> Timeline { Timeline {} }

pub fn Timeline.add(edit self, at: Seconds, take event: Event) {
  claim @entries == old @entries + [Entry { at, event: old event }]
  claim every call: Call {
    stands_in(@entries, call)
      == if is_about(old event, call) {
        makes(old event, call)
      } else {
        stands_in(old @entries, call)
      }
  }

  @entries.push(Entry { at, event })
}

// Records each turn-back time that has changed since this was last called.
pub fn Timeline.add_turn_backs(edit self, board: Board) {
  claim @extends_at(old self, board.now)
  claim every call: Call { stands_in(@entries, call) == stands_in(old @entries, call) }

  current = board.inside.map(team => TurnBack {
    team: team.id,
    at: timing(board, team)?.turn_back_at,
    first_to_leave: team.first_to_leave(board.procedure).tally,
  })

  for turn_back in current {
    if not @turn_backs.has(turn_back) { @add(board.now, :retimed(turn_back)) }
  }

  @turn_backs = current
}

// Records each job whose current team or due time has changed since this was last called. Time
// alone can change those, by calling a team out.
pub fn Timeline.add_due_times(edit self, board: Board, calls: [Call]) {
  claim @extends_at(old self, board.now)
  claim every call: Call { stands_in(@entries, call) == stands_in(old @entries, call) }

  leaving = called_out(calls)
  current = board.jobs.map(job => job_status(board, job, leaving))
  if current == @due_times { return }

  for job in current {
    if not @due_times.has(job) { @add(board.now, :job_retimed(job)) }
  }

  @due_times = current
}

// Records how the standing calls have changed.
pub fn Timeline.add_calls(edit self, at: Seconds, before: [Call], after: [Call]) {
  proved require @shows(before) and are_consistent(before) and are_consistent(after)

  claim @shows(after), @extends_at(old self, at)

  if before == after { return }

  for index, call in before {
    invariant every other: Call {
      stands_in(@entries, other)
        == (before.has(other)
          and (not before[..index].has(other)
            or any next in after { have_same_subject(other, next) }))
    }

    if not after.any(other => is_same_matter(call, other)) { @add(at, :ended(call)) }
  }

  for index, call in after {
    invariant every other: Call {
      stands_in(@entries, other)
        == (after[..index].has(other)
          or before.has(other)
            and (any next in after { have_same_subject(other, next) })
            and every done in after[..index] { not have_same_subject(other, done) })
    }

    match before.first_where(other => is_same_matter(call, other)) {
      some(was) => if was != call { @add(at, :revised(call)) }
      none => @add(at, :called(call))
    }
  }
}

// Whether one call would replace the other.
fn is_same_matter(a: Call, b: Call) -> Bool {
  claim result == have_same_subject(a, b)

  match a {
    :relieve(relief) => b is :relieve(other) and other.team == relief.team
    :ready_teams(_) => b is :ready_teams(_)
    :withdraw(withdrawal) => b is :withdraw(other) and other.team == withdrawal.team
    :read_gauge(tally) => b is :read_gauge(other) and other == tally
    :take_over(take_over) => b is :take_over(other) and other.place == take_over.place
  }
}
