// Why the graph library's searches give the quickest routes through the building.

part of building

// Whether the three lists have an item for each of the open passages, and for no other.
spec fn lists_open(
  ids: [PassageId],
  ends: [(Int, Int)],
  costs: [u32],
  passages: [Passage],
  blocked: Set<PassageId>,
) -> Bool {
  ids.size == ends.size == costs.size
    and (every edge, id in ids {
      id < passages.size
        and not blocked.has(id)
        and ends[edge].0 == passages[id].from
        and ends[edge].1 == passages[id].to
        and costs[edge] == passages[id].seconds
    })
    and every id: PassageId { id >= passages.size or blocked.has(id) or ids.has(id) }
}

// Whether the network's edges are the open passages, in both directions.
spec fn Ways.are_of(self, passages: [Passage], blocked: Set<PassageId>) -> Bool {
  opaque
  lists_open(@passage_ids, @ends, @costs, passages, blocked)
    and @network.has_only_edges(@ends, true)
    and every edge, (a, b) in @ends {
      @network.has_numbered_edge(a, b, edge) and @network.has_numbered_edge(b, a, edge)
    }
}

// What the graph library proves of a search from `start`.
spec fn Ways.found(self, paths: graph.ShortestPaths, start: Place) -> Bool {
  opaque
  paths.edge_count == @costs.size
    and paths.cost_spec(start) == 0
    and every place in 0..@network.graph.node_count {
      if paths.has_path(place) {
        @network.out_edges_are_relaxed(paths, place, @costs)
          and (place == start or @network.has_valid_last_edge(paths, place, @costs))
      }
    }
}

// Each place that a search reached is one open passage further on than the place before it.
proof fn step_back(building: Building, paths: graph.ShortestPaths, start: Place, place: Place) {
  require building.ways.found(paths, start), building.has_place(place)
  require place != start, paths.has_path(place)

  claim paths.last_step(place) is some((next, edge))
    and edge < building.ways.passage_ids.size
    and building.has_place(next)
    and paths.has_path(next)
    and building.can_take(Leg { passage: building.ways.passage_ids[edge], to: next }, place)
    and paths.cost_spec(place)
      == paths.cost_spec(next) + building.passages[building.ways.passage_ids[edge]].seconds
}

// Counts the places under `size` that a search reached in less than `seconds`.
spec fn count_within(paths: graph.ShortestPaths, size: Int, seconds: Int) -> Int {
  claim 0 <= result <= max(size, 0)

  if size <= 0 { return 0 }
  count_within(paths, size - 1, seconds) + if paths.cost_spec(size - 1) < seconds { 1 } else { 0 }
}

spec fn Building.count_nearer(self, paths: graph.ShortestPaths, place: Place) -> Int {
  count_within(paths, @longest_passage.size, paths.cost_spec(place))
}

// A quickest route visits no place twice, so its time is far from overflowing.
proof fn time_is_bounded(
  building: Building,
  paths: graph.ShortestPaths,
  start: Place,
  place: Place,
) {
  require building.ways.found(paths, start), building.has_place(place), paths.has_path(place)
  decreases building.count_nearer(paths, place)

  claim 0 <= paths.cost_spec(place) <= 65_535 * building.count_nearer(paths, place)

  if place != start {
    step_back(building, paths, start, place)
    if paths.last_step(place) is some((next, _)) { time_is_bounded(building, paths, start, next) }
  }
}

// A search that reached one end of an open passage reached the other, at most that much later.
proof fn leg_is_no_shortcut(
  building: Building,
  paths: graph.ShortestPaths,
  start: Place,
  leg: Leg,
  from: Place,
) {
  require building.ways.found(paths, start), building.can_take(leg, from)

  claim paths.has_path(from) == paths.has_path(leg.to)
  claim (paths.cost_spec(from) - paths.cost_spec(leg.to)).abs()
    <= building.passages[leg.passage].seconds

  prove building.ways.passage_ids.has(leg.passage)

  // The library marks a place that it didn't reach by a huge time, which no true one comes near.
  if paths.has_path(from) { time_is_bounded(building, paths, start, from) }

  // The same goes for the other end.
  if paths.has_path(leg.to) { time_is_bounded(building, paths, start, leg.to) }
}

// The same, for the two ends of a whole route.
proof fn route_is_no_shortcut(
  building: Building,
  paths: graph.ShortestPaths,
  start: Place,
  legs: [Leg],
  from: Place,
  to: Place,
) {
  require building.ways.found(paths, start), building.leads(legs, from, to)
  decreases legs.size

  claim paths.has_path(from) == paths.has_path(to)
  claim (paths.cost_spec(from) - paths.cost_spec(to)).abs() <= building.seconds_along(legs)

  if legs.last() is some(last) {
    earlier = legs[..legs.size - 1]
    before = earlier.last()?.to else from
    route_is_no_shortcut(building, paths, start, earlier, from, before)
    leg_is_no_shortcut(building, paths, start, last, before)
  }
}

// Wherever a walk from the outside has got to, there's a way back.
pub proof fn can_walk_back(building: Building, legs: [Leg], place: Place) {
  require building.leads(legs, outside, place)

  claim building.has_place(place) and building.way_out(place) is not none

  route_is_no_shortcut(building, building.ways.from_outside, outside, legs, outside, place)
}
