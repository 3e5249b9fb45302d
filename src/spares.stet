// Offers the ready teams to the calls that need one. Relief draws on them first, and then jobs.

import ./board { Board }
import ./building { Route, outside }
import ./reach { crew_can_reach, crew_can_work, first_to_reach, first_to_work }
import ./report { Job }
import ./team { Crew }
import ./units { Place, TeamId }

// The teams that are ready outside and haven't been offered yet, in the order that they checked in.
pub type Spares { crews: List<Crew> }
  claim every j in 0..@crews.size {
    every i in 0..j { @crews[i].team != @crews[j].team }
  }

// What a team is wanted for at the end of its route.
pub type Errand = rescue | work(Job)

pub spec fn Errand.suits(self, board: Board, crew: Crew, route: Route?) -> Bool {
  match self {
    :rescue => crew_can_reach(board, crew, route)
    :work(job) => crew_can_work(board, crew, route, job)
  }
}

pub spec fn Spares.has(self, id: TeamId) -> Bool {
  any crew in @crews { crew.team == id }
}

pub spec fn Spares.are_ready(self, board: Board) -> Bool {
  every crew in @crews { board.waiting.has(crew) and board.is_fit(crew) }
}

pub fn Spares.of(board: Board) -> Spares {
  claim result.are_ready(board)
  claim every id: TeamId {
    result.has(id) == any crew in board.waiting { crew.team == id and board.is_fit(crew) }
  }

  Spares { crews: board.waiting.filter(crew => crew.is_ready(board.procedure)) }
}

// Takes out the first team that has the air for an errand. One is always kept back, to stand by.
pub fn Spares.offer(edit self, board: Board, errand: Errand, route: Route?) -> TeamId? {
  proved require @are_ready(board)
  proved require match errand {
    :rescue => any goal: Place { board.building.is_quickest(route, outside, goal) }
    :work(job) => board.building.is_quickest(route, outside, job.place)
  }

  claim @are_ready(board)
  claim every id: TeamId { @has(id) == ((old self).has(id) and id != result) }
  claim if result is some(id) {
    (old self).has(id)
      and board.may_send(id)
      and (any crew in board.waiting { crew.team == id and errand.suits(board, crew, route) })
      and any other: TeamId { @has(other) }
  }

  claim if result is none {
    (every a: TeamId {
      every b: TeamId { a == b or not (@has(a) and @has(b)) }
    }) or every crew in board.waiting { not (@has(crew.team) and errand.suits(board, crew, route)) }
  }

  if @crews.size <= 1 { return none }
  first = match errand {
    :rescue => try first_to_reach(board, @crews, route)
    :work(job) => try first_to_work(board, @crews, try route, job)
  }

  offered = @crews.remove(first)
  prove @has(@crews[0].team)  // This one is left to stand by.
  offered.team
}
