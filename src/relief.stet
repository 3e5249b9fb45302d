// Decides which teams need relief, and who should go to each.

import ./board { Board }
import ./building { Route, outside }
import ./reach { crew_can_reach, team_can_reach, has_air_to_reach }
import ./spares { Spares }
import ./team { Team }
import ./units { Place, TeamId }

pub data Relief {
  // The team that needs help.
  team: TeamId,
  reason: ReliefReason,
  responder: Responder,
  // The way to the team's last checkpoint, from the responder's if that's on its way, or else from
  // the outside. None if there isn't one. While someone is left behind, it leads to the team's last
  // checkpoint inside, which is only where the search starts.
  route: Route?,
}

pub type ReliefReason =
  // Every way out is blocked.
  | cut_off
  // It has missed too many radio checks in a row.
  | out_of_contact
  // If relief were called any later, someone would be into their reserve before it arrived.
  | low_air
  // Only some of it has checked out, and the grace since the first did has run out. If several
  // reasons hold, this comes before `low_air`.
  | left_behind

pub type Responder =
  // Send this standby team. If there's a route, it has the air to get to the end of it.
  | send(TeamId)
  // This team has been sent, and is the first to have gone in of those that can still get there.
  | on_its_way(TeamId)
  // No ready team can reach it, or none can go until another is ready to stand by.
  | nobody

// Whether a reason to call for relief is true of a team now.
spec fn ReliefReason.applies(self, board: Board, team: Team) -> Bool {
  board.building.has_place(team.place) and match self {
    :cut_off => board.building.way_out(team.place) is none
    :out_of_contact => team.missed_checks >= board.procedure.missed_check_limit
    :low_air => board.building.way_out(team.place) is some(way_in) and any member in team.members {
      member.air.millibars_at(board.now + 1 + board.procedure.relief_delay + way_in)
        < board.procedure.reserve_bar * 1000
    }
    :left_behind =>
      team.split_at is some(since) and board.now >= since + board.procedure.reading_grace
  }
}

pub spec fn is_in_danger(board: Board, team: Team) -> Bool {
  ReliefReason.cut_off.applies(board, team)
    or ReliefReason.out_of_contact.applies(board, team)
    or ReliefReason.left_behind.applies(board, team)
    or ReliefReason.low_air.applies(board, team)
}

// Where a call for relief for this team leads.
pub spec fn search_place(board: Board, team: Team) -> Place {
  if ReliefReason.left_behind.applies(board, team) { team.last_inside } else { team.place }
}

// Whether a call for relief has a true reason, names a team that can answer it, and has a true
// route from where that team is.
pub spec fn Relief.is_sound(self, board: Board) -> Bool {
  any team in board.inside {
    goal = search_place(board, team)
    team.id == @team and @reason.applies(board, team) and match @responder {
      :on_its_way(id) => any helper in board.inside {
        helper.id == id
          and helper.relieves == @team
          and board.building.is_quickest_unless_between_rooms(@route, helper.place, goal)
          and team_can_reach(board, helper, @route)
      }
      :send(id) => board.may_send(id)
        and board.building.is_quickest(@route, outside, goal)
        and any crew in board.waiting { crew.team == id and crew_can_reach(board, crew, @route) }
      :nobody => board.building.is_quickest(@route, outside, goal)
    }
  }
}

// Whether a team is ready outside, and none of the calls asks for it to be sent.
pub spec fn is_spare(id: TeamId, board: Board, reliefs: [Relief]) -> Bool {
  (any crew in board.waiting { crew.team == id and board.is_fit(crew) })
    and every relief in reliefs { relief.responder != :send(id) }
}

// Whether the officer can send every team that's offered, and no call goes without one needlessly.
pub spec fn shares_out_standby(reliefs: [Relief], board: Board) -> Bool {
  every relief in reliefs { relief.is_served(board, reliefs) }
}

// The same, for one of the calls.
spec fn Relief.is_served(self, board: Board, reliefs: [Relief]) -> Bool {
  match @responder {
    :send(_) => (every other in reliefs { other == self or other.responder != @responder })
      and any id: TeamId { is_spare(id, board, reliefs) }
    :nobody => (every a: TeamId {
      every b: TeamId {
        a == b or not (is_spare(a, board, reliefs) and is_spare(b, board, reliefs))
      }
    })
      or every crew in board.waiting {
        not (is_spare(crew.team, board, reliefs) and crew_can_reach(board, crew, @route))
      }
    :on_its_way(_) => true
  }
}

// Whether one call may be served before another. Those with a route come first, then those with
// none, and last those for low air at the door. Among equals, it goes by whose air runs out sooner.
spec fn Relief.may_precede(self, other: Relief, board: Board) -> Bool {
  every ours in board.inside {
    every theirs in board.inside {
      if ours.id == @team and theirs.id == other.team {
        is_at_door = @reason is :low_air and ours.place == outside
        if is_at_door != (other.reason is :low_air and theirs.place == outside) {
          not is_at_door
        } else if not is_at_door and (@route is none) != (other.route is none) {
          other.route is none
        } else {
          ours.reserve_at(board.procedure) <= theirs.reserve_at(board.procedure)
        }
      }
    }
  }
}

pub spec fn are_in_order(reliefs: [Relief], board: Board) -> Bool {
  every j in 0..reliefs.size {
    every i in 0..j { reliefs[i].may_precede(reliefs[j], board) }
  }
}

// Whether no call goes without a team while a later one is offered a team that could have served
// it.
pub spec fn are_served_in_order(reliefs: [Relief], board: Board) -> Bool {
  every j in 0..reliefs.size {
    every i in 0..j {
      every crew in board.waiting {
        if reliefs[i].responder is :nobody and reliefs[j].responder == :send(crew.team) {
          not crew_can_reach(board, crew, reliefs[i].route)
        }
      }
    }
  }
}

// Whether these are just the ready teams that none of the calls asks for.
pub spec fn are_left_by(spares: Spares, board: Board, reliefs: [Relief]) -> Bool {
  spares.are_ready(board) and every id: TeamId { spares.has(id) == is_spare(id, board, reliefs) }
}

// Returns the reliefs that are needed, in the order that they're served, and the ready teams that
// are left. `leaving` has the teams that have been called out, which can't be counted on to help.
pub fn reliefs(board: Board, leaving: [TeamId]) -> (List<Relief>, Spares) {
  spec calls = result.0
  claim every team in board.inside {
    if is_in_danger(board, team) {
      any relief in calls { relief.team == team.id }
    }
  }

  claim every relief in calls { relief.is_sound(board) }
  claim shares_out_standby(calls, board), are_left_by(result.1, board, calls)
  claim are_in_order(calls, board), are_served_in_order(calls, board)
  claim every a in calls {
    every b in calls { a == b or a.team != b.team }
  }

  claim every relief in calls {
    if relief.responder is :on_its_way(id) { not leaving.has(id) }
  }

  var reliefs = reliefs_before_offers(board, leaving)
  spares = offer_standby(board, edit reliefs)
  (reliefs, spares)
}

// Returns the calls for relief in their order, before any standby team is offered.
fn reliefs_before_offers(board: Board, leaving: [TeamId]) -> List<Relief> {
  claim every team in board.inside {
    if is_in_danger(board, team) {
      any relief in result { relief.team == team.id }
    }
  }

  claim every relief in result { relief.is_sound_before_offers(board, leaving) }
  claim are_in_order(result, board)
  claim every j in 0..result.size {
    every i in 0..j { result[i].team != result[j].team }
  }

  var needs = List<Need>()
  for index, team in board.inside {
    invariant every done in board.inside[..index] {
      if is_in_danger(board, done) {
        any need in needs { need.relief.team == done.id }
      }
    }

    invariant every need in needs {
      need.relief.is_sound_before_offers(board, leaving) and any done in board.inside[..index] {
        done.id == need.relief.team and need.priority == priority(board, done, need.relief)
      }
    }

    invariant every j in 0..needs.size {
      every i in 0..j { needs[i].relief.team != needs[j].relief.team }
    }

    relief = relief_for(board, team, leaving) else continue
    needs.push(Need { relief, priority: priority(board, team, relief) })
  }

  needs.sort_by(need => need.priority)
  needs.map(need => need.relief)
}

spec fn Relief.is_sound_before_offers(self, board: Board, leaving: [TeamId]) -> Bool {
  @is_sound(board) and match @responder {
    :send(_) => false
    :on_its_way(id) => not leaving.has(id)
    :nobody => true
  }
}

type Need { relief: Relief, priority: (Int, Int) }

// The lowest is served first. A relief team can do little for a team that it has no route to, and
// least for one that only has to check out.
fn priority(board: Board, team: Team, relief: Relief) -> (Int, Int) {
  is_at_door = relief.reason is :low_air and team.place == outside
  group = if is_at_door { 3 } else if relief.route is none { 2 } else { 1 }
  (group, team.reserve_at(board.procedure))
}

fn relief_for(board: Board, team: Team, leaving: [TeamId]) -> Relief? {
  proved require any other in board.inside { identical(other, team) }

  claim match result {
    some(relief) => relief.team == team.id and relief.is_sound_before_offers(board, leaving)
    none => not is_in_danger(board, team)
  }

  reason = try relief_reason(board, team)
  goal = destination(board, team)
  for helper in board.inside {
    if not is_helping(helper, team, leaving) { continue }
    route = board.building.route(helper.place, goal)
    if has_air_to_reach(board, helper, route) {
      return Relief { team: team.id, reason, responder: :on_its_way(helper.id), route }
    }
  }

  Relief { team: team.id, reason, responder: :nobody, route: board.building.route(outside, goal) }
}

// Offers a team to each call that names nobody, and returns the ready teams that are left.
fn offer_standby(board: Board, edit reliefs: List<Relief>) -> Spares {
  proved require every relief in reliefs {
    relief.is_sound(board) and relief.responder is not :send(_)
  }

  claim reliefs.size == old reliefs.size
  claim every index, relief in reliefs {
    relief.follows((old reliefs)[index]) and relief.is_sound(board)
  }

  claim shares_out_standby(reliefs, board), are_served_in_order(reliefs, board)
  claim are_left_by(result, board, reliefs)

  var spares = Spares.of(board)
  for index in 0..reliefs.size {
    invariant are_left_by(spares, board, reliefs)
    invariant every relief in reliefs[..index] { relief.is_served(board, reliefs) }

    if reliefs[index].responder is not :nobody { continue }
    team = spares.offer(board, :rescue, reliefs[index].route) else continue
    reliefs[index].responder = :send(team)
  }

  spares
}

// Whether this differs from `before` at most by a team being offered.
spec fn Relief.follows(self, before: Relief) -> Bool {
  self == Relief { ..before, responder: @responder }
    and (@responder == before.responder or before.responder is :nobody and @responder is :send(_))
}

fn relief_reason(board: Board, team: Team) -> ReliefReason? {
  require board.building.has_place(team.place)

  claim match result {
    some(reason) => reason.applies(board, team)
    none => not is_in_danger(board, team)
  }

  way_out = board.building.way_out(team.place) else return :cut_off
  if team.is_out_of_contact(board.procedure) { return :out_of_contact }
  if team.has_left_behind(board.procedure, board.now) { return :left_behind }
  if board.now >= team.relief_due_at(board.procedure, way_out) { :low_air } else { none }
}

pub fn destination(board: Board, team: Team) -> Place {
  if team.has_left_behind(board.procedure, board.now) { team.last_inside } else { team.place }
}

fn is_helping(helper: Team, team: Team, leaving: [TeamId]) -> Bool {
  helper.relieves == team.id and not leaving.has(helper.id)
}

// **Jobs.** With the same teams called out, the calls for relief don't depend on the open jobs.
pub proof fn ignores_jobs(a: Board, b: Board, leaving: [TeamId]) {
  require identical(a.building, b.building), a.procedure == b.procedure, a.now == b.now
  require a.waiting == b.waiting, identical(a.inside, b.inside)

  claim reliefs(a, leaving).0 == reliefs(b, leaving).0
}
