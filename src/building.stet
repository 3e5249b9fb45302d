// The practice building: its checkpoints, the passages between them, and the ways in and out.

import graph
import ./units { PassageId, Place }

// The entry control point, where the board and the standby teams are. Every door leads to it.
pub const outside: Place = 0

// Joins two checkpoints, and takes `seconds` to walk in either direction.
pub data Passage { from: Place, to: Place, seconds: u16 }

// One step of a route: go along `passage`, which ends at `to`.
pub data Leg { passage: PassageId, to: Place }

pub data Route { legs: List<Leg>, seconds: Int }

pub type BadPlan =
  // There's no place but the outside.
  | too_few_places
  // There aren't enough passages to join that many places.
  | too_few_passages
  // There are 2^30 or more.
  | too_many_passages
  // This passage takes no time, leads back to where it starts, or has an end that isn't a place.
  | bad_passage(Int)
  // There's no way out of this place, even with nothing blocked.
  | no_way_out(Int)

// The graph library's limit, less one for the extra place that a chain of passages has.
const max_passages = (1 << 30) - 1

// How long a walk takes, in seconds. It has at most 2^30 passages, of 2^16 seconds each.
pub type Walk = Int where 0 <= it <= 1 << 47

pub type Building {
  pub readonly passages: List<Passage>,
  pub readonly blocked: Set<PassageId>,
  // For each place, the time of the longest passage that begins there.
  longest_passage: List<u16>,
  ways: Ways,
}
  claim every id in @ways.passage_ids { not @blocked.has(id) }
  claim @passages.size <= max_passages
  claim @ways.network.graph.node_count == @longest_passage.size > 0

// The passages that are open, as a network. `passage_ids` and `costs` are indexed by its edges.
type Ways {
  network: graph.Network,
  passage_ids: List<PassageId>,
  costs: List<u32>,
  from_outside: graph.ShortestPaths,
} where passage_ids.size == costs.size == network.edge_count == from_outside.edge_count

fn find_ways(place_count: Size, passages: [Passage], blocked: Set<PassageId>) -> Ways {
  require place_count > 0, passages.size <= max_passages

  claim result.network.graph.node_count == place_count
  claim every id in result.passage_ids { not blocked.has(id) }

  var passage_ids = List<PassageId>(), ends = List<(Int, Int)>(), costs = List<u32>()
  for index, passage in passages {
    id = PassageId(index)
    if blocked.has(id) { continue }
    passage_ids.push(id)
    ends.push((passage.from, passage.to))
    costs.push(passage.seconds)
  }

  network = graph.Network.undirected(place_count, ends) else panic("the plan was checked")
  from_outside = network.shortest_paths([outside], costs)
  Ways { network, passage_ids, costs, from_outside }
}

// Most routes begin or end outside. Those need no search, which matters because every call's route
// is looked up again each second.
fn Ways.quickest_path(self, from: Place, to: Place) -> graph.ShortestPath? {
  require from < @network.graph.node_count, to < @network.graph.node_count

  if from == outside { return @from_outside.path(to) }
  if to != outside { return @network.shortest_path(from, to, @costs) }

  way_in = try @from_outside.path(from)
  graph.ShortestPath { ..way_in, nodes: way_in.nodes.reversed(), edges: way_in.edges.reversed() }
}

// The places are numbered from 0, which is outside, up to `place_count - 1`.
pub fn Building.new(place_count: u32, passages: [Passage]) -> Building fails BadPlan {
  if place_count < 2 { fail :too_few_places }

  // This comes before any list is made, so that a wild count can't fill the memory.
  if passages.size < Int(place_count) - 1 { fail :too_few_passages }
  if passages.size > max_passages { fail :too_many_passages }

  var longest_passage = List.filled(place_count, u16(0))
  for index, passage in passages {
    if passage.seconds == 0 or passage.from == passage.to { fail :bad_passage(index) }
    if max(passage.from, passage.to) >= place_count { fail :bad_passage(index) }
    longest_passage[passage.from] = max(longest_passage[passage.from], passage.seconds)
    longest_passage[passage.to] = max(longest_passage[passage.to], passage.seconds)
  }

  blocked = Set<PassageId>()
  ways = find_ways(place_count, passages, blocked)
  for place in 0..Int(place_count) {
    if ways.from_outside.cost(place) is none { fail :no_way_out(place) }
  }

  Building { passages, blocked, longest_passage, ways }
}

pub fn Building.has_place(self, place: Place) -> Bool { place < @longest_passage.size }

pub fn Building.has_passage(self, id: PassageId) -> Bool { id < @passages.size }

pub fn Building.set_blocked(edit self, id: PassageId, is_blocked: Bool) {
  claim @blocked.has(id) == is_blocked
  claim every other: PassageId {
    other == id or @blocked.has(other) == (old @blocked).has(other)
  }

  if is_blocked { _ = @blocked.add(id) } else { _ = @blocked.swap_remove(id) }
  @ways = find_ways(@longest_passage.size, @passages, @blocked)
}

// Returns the longest that it can take to walk between the outside and a team whose last checkpoint
// was `place`, or none if they're cut off. They may have gone on from there in any direction, so
// this allows for walking back the whole of the longest passage.
pub fn Building.way_out(self, place: Place) -> Walk? {
  require @has_place(place)

  seconds = try @ways.from_outside.cost(place)
  Walk.of(i128(seconds) + @longest_passage[place]) else panic("a quickest route repeats no passage")
}

pub spec fn Building.is_open(self, route: Route?) -> Bool {
  if route is some(found) {
    every leg in found.legs { not @blocked.has(leg.passage) }
  }
}

// Returns the quickest open route, or none if there isn't one.
pub fn Building.route(self, from: Place, to: Place) -> Route? {
  require @has_place(from), @has_place(to)

  // **Open routes.**
  claim @is_open(result)

  path = try @ways.quickest_path(from, to)
  var legs = List<Leg>()
  for step, edge in path.edges {
    end = path.nodes.get(step + 1) else panic("a path has one more node than it has edges")
    legs.push(Leg { passage: @ways.passage_ids[edge], to: end })
  }

  Route { legs, seconds: path.cost }
}
