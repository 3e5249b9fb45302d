// The practice building: its checkpoints, the passages between them, and the ways in and out.
//
// Ask for a route by `route`. Code that's claimed never to panic has to ask for `panic_free_route`,
// which is slower. Both are proved to give an open route whenever there is one.

part proofs/searches

import graph
import ./units { PassageId, Place }

// The entry control point, where the board and the standby teams are. Every door leads to it.
pub const outside: Place = 0

// Joins two checkpoints, and takes `seconds` to walk in either direction.
pub data Passage { from: Place, to: Place, seconds: u16 }

// One step of a route: go along `passage`, which ends at `to`.
pub data Leg { passage: PassageId, to: Place }

pub data Route { legs: List<Leg>, seconds: Int }

pub type BadPlan =
  // There's no place but the outside.
  | too_few_places
  // There aren't enough passages to join that many places.
  | too_few_passages
  // There are 2^26 or more.
  | too_many_passages
  // This passage takes no time, leads back to where it starts, or has an end that isn't a place.
  | bad_passage(Int)
  // There's no way out of this place, even with nothing blocked.
  | no_way_out(Int)

// With twice as many, the pressure that a walk uses might not fit in an Int.
const max_passages = (1 << 26) - 1

// How long a walk takes, in seconds. It has at most 2^26 passages, of 2^16 seconds each.
pub type Walk = Int where 0 <= it <= 1 << 42

pub type Building {
  pub readonly passages: List<Passage>,
  pub readonly blocked: Set<PassageId>,
  // For each place, the time of the longest passage that begins there.
  longest_passage: List<u16>,
  ways: Ways,
}
  claim @passages.size <= max_passages, @longest_passage.size <= max_passages + 1
  claim @ways.network.graph.node_count == @longest_passage.size > 0
  claim every passage in @passages {
    passage.seconds > 0 and max(passage.from, passage.to) < @longest_passage.size
  }
  claim @ways.are_of(@passages, @blocked)
  claim @ways.found(@ways.from_outside, outside)
  claim every place, longest in @longest_passage { is_longest_at(@passages, place, longest) }

// The passages that are open, as a network. `passage_ids`, `ends` and `costs` are indexed by its
// edges.
type Ways {
  network: graph.Network,
  passage_ids: List<PassageId>,
  ends: ProofOnly<List<(Int, Int)>>,
  costs: List<u32>,
  from_outside: graph.ShortestPaths,
} where passage_ids.size == costs.size == network.edge_count == from_outside.edge_count

fn find_ways(place_count: Size, passages: [Passage], blocked: Set<PassageId>) -> Ways {
  require place_count > 0, passages.size <= max_passages
  proved require place_count <= max_passages + 1
  proved require every passage in passages { max(passage.from, passage.to) < place_count }

  claim result.network.graph.node_count == place_count
  claim result.are_of(passages, blocked), result.found(result.from_outside, outside)

  var passage_ids = List<PassageId>(), ends = List<(Int, Int)>(), costs = List<u32>()
  for index, passage in passages {
    invariant lists_open(passage_ids, ends, costs, passages[..index], blocked)

    id = PassageId(index)
    if blocked.has(id) { continue }
    passage_ids.push(id)
    ends.push((passage.from, passage.to))
    costs.push(passage.seconds)
  }

  network = graph.Network.undirected(place_count, ends) else never
  from_outside = network.shortest_paths([outside], costs)
  Ways { network, passage_ids, ends: proof_only(ends), costs, from_outside }
}

fn Ways.search(self, start: Place) -> graph.ShortestPaths {
  require start < @network.graph.node_count

  claim @found(result, start)

  @network.shortest_paths([start], @costs)
}

// The places are numbered from 0, which is outside, up to `place_count - 1`.
pub fn Building.new(place_count: u32, passages: [Passage]) -> Building fails BadPlan {
  claim if succeeds { result.passages == passages and result.blocked.is_empty() }
  claim if succeeds {
    every place: Place { result.has_place(place) == (place < place_count) }
  }

  if place_count < 2 { fail :too_few_places }

  // This comes before any list is made, so that a wild count can't fill the memory.
  if passages.size < Int(place_count) - 1 { fail :too_few_passages }
  if passages.size > max_passages { fail :too_many_passages }

  var longest_passage = List.filled(place_count, u16(0))
  for index, passage in passages {
    if passage.seconds == 0 or passage.from == passage.to { fail :bad_passage(index) }
    if max(passage.from, passage.to) >= place_count { fail :bad_passage(index) }
    longest_passage[passage.from] = max(longest_passage[passage.from], passage.seconds)
    longest_passage[passage.to] = max(longest_passage[passage.to], passage.seconds)
  }

  blocked = Set<PassageId>()
  ways = find_ways(place_count, passages, blocked)
  for place in 0..Int(place_count) {
    if ways.from_outside.cost(place) is none { fail :no_way_out(place) }
  }

  Building { passages, blocked, longest_passage, ways }
}

pub fn Building.has_place(self, place: Place) -> Bool { place < @longest_passage.size }

pub fn Building.has_passage(self, id: PassageId) -> Bool { id < @passages.size }

pub fn Building.set_blocked(edit self, id: PassageId, is_blocked: Bool) {
  claim @blocked.has(id) == is_blocked
  claim every other: PassageId {
    other == id or @blocked.has(other) == (old @blocked).has(other)
  }

  if is_blocked { _ = @blocked.add(id) } else { _ = @blocked.swap_remove(id) }
  @ways = find_ways(@longest_passage.size, @passages, @blocked)
}

spec fn Passage.touches(self, place: Int) -> Bool { @from == place or @to == place }

spec fn Passage.joins(self, a: Int, b: Int) -> Bool {
  @from == a and @to == b or @from == b and @to == a
}

// Whether `seconds` is the time of the longest passage that begins at a place, or 0 if none does.
spec fn is_longest_at(passages: [Passage], place: Int, seconds: Int) -> Bool {
  (every passage in passages {
    if passage.touches(place) { passage.seconds <= seconds }
  })
    and (seconds == 0
      or any passage in passages { passage.touches(place) and passage.seconds == seconds })
}

spec fn Building.can_take(self, leg: Leg, from: Place) -> Bool {
  leg.passage < @passages.size
    and not @blocked.has(leg.passage)
    and @passages[leg.passage].joins(from, leg.to)
}

// Whether the legs lead from one place to the other by open passages, each from where the last
// ended.
pub spec fn Building.leads(self, legs: [Leg], from: Place, to: Place) -> Bool {
  (legs.last()?.to else from) == to and every index, leg in legs {
    @can_take(leg, if index == 0 { from } else { legs[index - 1].to })
  }
}

pub spec fn Building.seconds_along(self, legs: [Leg]) -> Int {
  legs.sum(leg => Int(@passages.get(leg.passage)?.seconds else 0))
}

// Whether this is a true route with its true time. None is only right if there's no route at all.
pub spec fn Building.is_route(self, route: Route?, from: Place, to: Place) -> Bool {
  opaque

  match route {
    some(found) => @leads(found.legs, from, to) and found.seconds == @seconds_along(found.legs)
    none => every legs: List<Leg> { not @leads(legs, from, to) }
  }
}

// Whether it's a true route and no other is quicker. Its time then fits in a `Walk`.
pub spec fn Building.is_quickest(self, route: Route?, from: Place, to: Place) -> Bool {
  opaque

  @is_route(route, from, to)
    and if route is some(found) {
      found.seconds <= 1 << 42 and every legs: List<Leg> {
        if @leads(legs, from, to) { found.seconds <= @seconds_along(legs) }
      }
    }
}

// What's proved of `route`. Between two rooms it's a true route, and only tested to be quickest.
pub spec fn Building.is_quickest_unless_between_rooms(
  self,
  route: Route?,
  from: Place,
  to: Place,
) -> Bool {
  @is_route(route, from, to)
    and if from == outside or to == outside { @is_quickest(route, from, to) }
}

// Returns the longest that it can take to walk between the outside and a team whose last checkpoint
// was `place`, or none if they're cut off. They may have gone on from there in any direction, so
// this allows for walking back the whole of the longest passage.
pub fn Building.way_out(self, place: Place) -> Walk? {
  require @has_place(place)

  // **Way out.**
  claim if @route(place, outside) returns quickest {
    match quickest {
      some(route) => result is some(walk) and is_longest_at(@passages, place, walk - route.seconds)
      none => result is none
    }
  }

  seconds = try @ways.from_outside.cost(place)
  proof time_is_bounded(self, @ways.from_outside, outside, place)
  seconds + @longest_passage[place]
}

// Returns the quickest open route, or none if there isn't one. Between two rooms it uses a faster
// search, in which the graph library may panic if its own assumptions fail.
pub fn Building.route(self, from: Place, to: Place) -> Route? {
  require @has_place(from), @has_place(to)

  // **Open routes.**
  claim @is_quickest_unless_between_rooms(result, from, to)
  claim if to == outside { result?.seconds == @ways.from_outside.cost(from) }

  // Most routes begin or end outside. Those need no search, which matters because every call's
  // route is looked up again each second.
  if to == outside { return @route_to_start(@ways.from_outside, from, outside) }
  if from != outside {
    return @nearby_route(from, to) else @route_to_start(@ways.search(to), from, to)
  }

  @route_from_start(@ways.from_outside, outside, to)
}

// As `route`, but it can't panic, and is always proved to be the quickest. The price is a search of
// the whole building, unless the route begins outside.
pub fn Building.panic_free_route(self, from: Place, to: Place) -> Route? {
  require @has_place(from), @has_place(to)

  claim @is_quickest(result, from, to)

  if from == to { return Route { legs: [], seconds: 0 } }
  if from == outside { return @route_from_start(@ways.from_outside, outside, to) }

  // A search from the far end could settle a tie differently, and so lead a team off the route that
  // its air was judged by. tests/routes.tests has such a tie.
  @route_from_start(@ways.search(from), from, to)
}

// Returns the route that leads from where a search began to a place.
fn Building.route_from_start(self, paths: graph.ShortestPaths, start: Place, to: Place) -> Route? {
  proved require @has_place(start) and @has_place(to) and @ways.found(paths, start)

  claim @is_quickest(result, start, to)

  prove every legs: List<Leg> {
    if @leads(legs, start, to) {
      paths.has_path(to) and paths.cost_spec(to) <= @seconds_along(legs)
    }
  } by {
    route_is_no_shortcut(self, paths, start, legs, start, to)
  }

  way_back = try @route_to_start(paths, to, start)
  Route { legs: @retrace(way_back.legs, to), seconds: way_back.seconds }
}

// Looks for a route by a search that stops as soon as it arrives, which takes under half as long as
// a full one. The graph library proves nothing about its answer, so each leg is checked.
fn Building.nearby_route(self, from: Place, to: Place) -> Route? {
  require @has_place(from), @has_place(to)

  claim if result is some(route) {
    @leads(route.legs, from, to) and route.seconds == @seconds_along(route.legs)
  }

  path = try @ways.network.shortest_path(from, to, @ways.costs)
  var legs = List<Leg>(), here = from, seconds = 0
  for edge in path.edges {
    invariant @leads(legs, from, here) and seconds == @seconds_along(legs)

    id = @ways.passage_ids[edge]
    passage = @passages[id]
    if here != passage.from and here != passage.to { return none }
    here = if here == passage.from { passage.to } else { passage.from }
    legs.push(Leg { passage: id, to: here })
    seconds = try seconds.checked_add(passage.seconds)
  }

  if here == to { Route { legs, seconds } } else { none }
}

// Returns the route that leads from a place to where a search began.
fn Building.route_to_start(self, paths: graph.ShortestPaths, from: Place, start: Place) -> Route? {
  proved require @has_place(from) and @has_place(start) and @ways.found(paths, start)

  claim terminates
  claim result?.seconds == paths.cost(from)
  claim @is_quickest(result, from, start)

  prove every legs: List<Leg> {
    if @leads(legs, from, start) {
      paths.has_path(from) and paths.cost_spec(from) <= @seconds_along(legs)
    }
  } by {
    route_is_no_shortcut(self, paths, start, legs, from, start)
  }

  seconds = try paths.cost(from)
  proof time_is_bounded(self, paths, start, from)
  var legs = List<Leg>(), here = from
  while here != start {
    decreases paths.cost_spec(here)
    invariant @has_place(here) and paths.has_path(here) and @leads(legs, from, here)
    invariant seconds == @seconds_along(legs) + paths.cost_spec(here)

    proof step_back(self, paths, start, here)
    (next, edge) = paths.last_step(here) else never
    legs.push(Leg { passage: @ways.passage_ids[edge], to: next })
    here = next
  }

  Route { legs, seconds }
}

// Returns the legs that lead back along a route to where it began.
fn Building.retrace(self, legs: [Leg], from: Place) -> List<Leg> {
  claim every to: Place {
    if @leads(legs, from, to) { @leads(result, to, from) }
  }

  claim @seconds_along(result) == @seconds_along(legs)

  var back = List<Leg>()
  for index, leg in reverse legs {
    back.push(Leg { passage: leg.passage, to: if index == 0 { from } else { legs[index - 1].to } })
  }

  back
}
