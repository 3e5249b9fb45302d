// Decides which teams need relief, and who should go to each.

import ./board { Board }
import ./building { Route, outside }
import ./reach { can_reach }
import ./team { Team }
import ./units { Place, TeamId }

pub data Relief {
  // The team that needs help.
  team: TeamId,
  reason: ReliefReason,
  responder: Responder,
  // The way to the team's last checkpoint, from the responder's if that's on its way, or else from
  // the outside. None if there isn't one. While someone is left behind, it leads to the team's last
  // checkpoint inside, which is only where the search starts.
  route: Route?,
}

pub type ReliefReason =
  // Every way out is blocked.
  | cut_off
  // It has missed too many radio checks in a row.
  | out_of_contact
  // If relief were called any later, someone would be into their reserve before it arrived.
  | low_air
  // It has reported the outside, and only some of it has checked out. If several reasons hold, this
  // comes before `low_air`.
  | left_behind

pub type Responder =
  // Send this standby team.
  | send(TeamId)
  // This team has been sent.
  | on_its_way(TeamId)
  // No team can go until another is ready to stand by.
  | nobody

// Whether a reason to call for relief is true of a team now.
spec fn ReliefReason.applies(self, board: Board, team: Team) -> Bool {
  board.building.has_place(team.place) and match self {
    :cut_off => board.building.way_out(team.place) is none
    :out_of_contact => team.missed_checks >= board.procedure.missed_check_limit
    :low_air => board.building.way_out(team.place) is some(way_in) and any member in team.members {
      member.air.millibars_at(board.now + 1 + board.procedure.relief_delay + way_in)
        < board.procedure.reserve_bar * 1000
    }
    :left_behind =>
      team.missing_since is some(since) and board.now >= since + board.procedure.reading_grace
  }
}

pub spec fn is_in_danger(board: Board, team: Team) -> Bool {
  ReliefReason.cut_off.applies(board, team)
    or ReliefReason.out_of_contact.applies(board, team)
    or ReliefReason.left_behind.applies(board, team)
    or ReliefReason.low_air.applies(board, team)
}

// Whether a call for relief has a true reason, names a team that can answer it, and has a true
// route from where that team is.
pub spec fn Relief.is_sound(self, board: Board) -> Bool {
  any team in board.inside {
    goal = if ReliefReason.left_behind.applies(board, team) { team.last_inside } else { team.place }
    team.id == @team and @reason.applies(board, team) and match @responder {
      :on_its_way(id) => any helper in board.inside {
        helper.id == id
          and helper.relieves == @team
          and board.building.is_route(@route, helper.place, goal)
      }
      :send(id) => board.may_send(id)
        and board.building.is_route(@route, outside, goal)
        and any crew in board.waiting { crew.team == id and can_reach(board, crew, @route) }
      :nobody => board.building.is_route(@route, outside, goal)
    }
  }
}

// Whether a team is ready outside, and none of the calls asks for it to be sent.
spec fn is_spare(id: TeamId, board: Board, reliefs: [Relief]) -> Bool {
  (any crew in board.waiting { crew.team == id and board.is_fit(crew) })
    and every relief in reliefs { relief.responder != :send(id) }
}

// Whether the officer can send every team that's offered, and no call goes without one needlessly.
pub spec fn shares_out_standby(reliefs: [Relief], board: Board) -> Bool {
  every relief in reliefs {
    match relief.responder {
      :send(_) => (every other in reliefs {
        other == relief or other.responder != relief.responder
      }) and any id: TeamId { is_spare(id, board, reliefs) }
      :nobody => every a: TeamId {
        every b: TeamId {
          a == b or not (is_spare(a, board, reliefs) and is_spare(b, board, reliefs))
        }
      }
      :on_its_way(_) => true
    }
  }
}

// Returns the reliefs that are needed, for the team with the least time first. `leaving` has the
// teams that have been called out, which can't be counted on to help.
pub fn reliefs(board: Board, leaving: [TeamId]) -> List<Relief> {
  claim every team in board.inside {
    if is_in_danger(board, team) {
      any relief in result { relief.team == team.id }
    }
  }

  claim every relief in result { board.building.is_open(relief.route) }
  claim every relief in result { relief.is_sound(board) }
  claim shares_out_standby(result, board)
  claim every a in result {
    every b in result { a == b or a.team != b.team }
  }

  claim every relief in result {
    if relief.responder is :on_its_way(id) { not leaving.has(id) }
  }

  var needs = board.inside.filter_map(team => Need { team, reason: try relief_reason(board, team) })
  needs.sort_by(need => need.team.reserve_at(board.procedure))

  var reliefs = List<Relief>(), standby = board.standby_teams()
  prove every j in 0..needs.size {
    every i in 0..j { needs[i].team.id != needs[j].team.id }
  }

  for index, need in needs {
    invariant reliefs.size == index and every i in 0..index { reliefs[i].team == needs[i].team.id }
    invariant every id: TeamId { standby.has(id) == is_spare(id, board, reliefs) }
    invariant every j in 0..standby.size {
      every i in 0..j { standby[i] != standby[j] }
    }

    invariant every relief in reliefs {
      match relief.responder {
        :send(_) => standby.size > 0
          and every other in reliefs { other == relief or other.responder != relief.responder }
        :nobody => standby.size <= 1
        :on_its_way(_) => true
      }
    }

    var responder = Responder.nobody, start = outside
    if board.inside.first_where(other => is_helping(other, need.team, leaving)) is some(helper) {
      (responder, start) = (:on_its_way(helper.id), helper.place)
    } else if standby.size > 1 {
      responder = :send(standby.remove(0))
    }

    route = board.building.route(start, destination(board, need.team))
    reliefs.push(Relief { team: need.team.id, reason: need.reason, responder, route })
  }

  prove if standby.size > 0 { is_spare(standby[0], board, reliefs) }
  reliefs
}

type Need { team: read Team, reason: ReliefReason }

fn relief_reason(board: Board, team: Team) -> ReliefReason? {
  require board.building.has_place(team.place)

  claim match result {
    some(reason) => reason.applies(board, team)
    none => not is_in_danger(board, team)
  }

  way_out = board.building.way_out(team.place) else return :cut_off
  if team.is_out_of_contact(board.procedure) { return :out_of_contact }
  if team.has_left_behind(board.procedure, board.now) { return :left_behind }
  if board.now >= team.relief_due_at(board.procedure, way_out) { :low_air } else { none }
}

fn destination(board: Board, team: Team) -> Place {
  if team.has_left_behind(board.procedure, board.now) { team.last_inside } else { team.place }
}

fn is_helping(helper: Team, team: Team, leaving: [TeamId]) -> Bool {
  helper.relieves == team.id and not leaving.has(helper.id)
}

// Returns how many more teams have to be made ready, so that every relief can go in and still leave
// one standing by.
pub fn teams_short(board: Board, reliefs: [Relief]) -> Int {
  if board.inside.is_empty() { return 0 }

  unanswered = reliefs.count(relief => relief.responder is not :on_its_way(_))
  max(unanswered + 1 - board.standby_teams().size, 0)
}
