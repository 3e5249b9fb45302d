// The record of a drill, for its debriefing.

import ./board { Board }
import ./calls { Call }
import ./report { Refusal, Report }
import ./status { timing }
import ./units { Seconds, Tally, TeamId }

pub data Entry { at: Seconds, event: Event }

pub type Event =
  | reported(Report)
  | refused(Refused)
  // A team has a new turn-back time, or it's now set by another member.
  | retimed(TurnBack)
  | called(Call)
  // A call that stands has changed, such as by taking another route.
  | revised(Call)
  // A call no longer stands. This is how it last read.
  | ended(Call)

pub data Refused { report: Report, why: Refusal }

pub data TurnBack {
  team: TeamId,
  // None if the team is cut off.
  at: Int?,
  first_to_leave: Tally,
}

pub type Timeline {
  pub readonly entries: List<Entry> = [],
  // The last time that was recorded for each team that's inside.
  turn_backs: List<TurnBack> = [],
}
  claim every method { @extends(old self) }

pub spec fn Timeline.extends(self, earlier: Timeline) -> Bool {
  earlier.entries.size <= @entries.size and @entries[..earlier.entries.size] == earlier.entries
}

pub spec fn Timeline.shows(self, call: Call) -> Bool {
  any entry in @entries {
    entry.event == :called(call) or entry.event == :revised(call)
  }
}

pub fn Timeline.new() -> Timeline { Timeline {} }

pub fn Timeline.add(edit self, at: Seconds, take event: Event) {
  @entries.push(Entry { at, event })
}

// Records each turn-back time that has changed since this was last called.
pub fn Timeline.add_turn_backs(edit self, board: Board) {
  current = board.inside.map(team => TurnBack {
    team: team.id,
    at: timing(board, team)?.turn_back_at,
    first_to_leave: team.first_to_leave(board.procedure).tally,
  })

  for turn_back in current {
    if not @turn_backs.has(turn_back) { @add(board.now, :retimed(turn_back)) }
  }

  @turn_backs = current
}

// Records how the standing calls have changed.
pub fn Timeline.add_calls(edit self, at: Seconds, before: [Call], after: [Call]) {
  claim every call in after { before.has(call) or @shows(call) }

  if before == after { return }

  for call in before {
    if not after.any(other => is_same_matter(call, other)) { @add(at, :ended(call)) }
  }

  for call in after {
    if before.has(call) { continue }
    is_revision = before.any(other => is_same_matter(call, other))
    @add(at, if is_revision { :revised(call) } else { :called(call) })
  }
}

// Whether one call would replace the other.
fn is_same_matter(a: Call, b: Call) -> Bool {
  match a {
    :relieve(relief) => b is :relieve(other) and other.team == relief.team
    :ready_teams(_) => b is :ready_teams(_)
    :withdraw(withdrawal) => b is :withdraw(other) and other.team == withdrawal.team
    :read_gauge(_) => a == b
  }
}
