import ./fixtures { cellar, cellar_steps, hall, hallway, house, open_house, stairs, yard }

fn Building.places_out(self, from: Place) -> List<Place>? {
  (try @route(from, outside)).legs.map(leg => leg.to)
}

test "the way out allows for a team that has gone on past its checkpoint" {
  building = open_house()
  expect building.way_out(outside) == 60
  expect building.way_out(hall) == 30 + 40
  expect building.way_out(cellar) == 120 + 50
}

test "a blocked passage is walked around, until it's cleared" {
  var building = open_house()
  building.set_blocked(hallway, true)
  expect building.places_out(cellar) == [stairs, yard, outside]
    and building.way_out(cellar) == 170 + 50
  building.set_blocked(hallway, false)
  expect building.places_out(cellar) == [stairs, hall, outside]
    and building.way_out(cellar) == 120 + 50
}

test "a place behind a blockage is cut off" {
  var building = open_house()
  building.set_blocked(cellar_steps, true)
  expect building.route(cellar, outside) is none and building.way_out(cellar) is none
}

test "a plan that makes no sense is refused" {
  expect Building.new(each(u32(0), 1), house) fails :too_few_places
  expect Building.new(2, []) fails :too_few_passages
  expect Building.new(each(u32(7), 4_000_000_000), house) fails :too_few_passages
  expect Building.new(6, house) fails :no_way_out(5)
  expect Building.new(4, house) fails :bad_passage(3)
  expect Building.new(2, [Passage { from: 1, to: 1, seconds: 5 }]) fails :bad_passage(0)
  expect Building.new(2, [Passage { from: 0, to: 1, seconds: 0 }]) fails :bad_passage(0)
}

// The model: the quickest time from `start` to each place, by trying every passage again and again.
fn plain_times(building: Building, start: Place) -> List<Int?> {
  var times = List<Int?>.filled(5, none)
  times[start] = 0
  for _ in 0..5 {
    for id, passage in building.passages {
      if building.blocked.has(u32(id)) { continue }
      for (near, far) in [(passage.from, passage.to), (passage.to, passage.from)] {
        time = (times[near] else continue) + passage.seconds
        times[far] = min(times[far] else time, time)
      }
    }
  }

  times
}

type Five = u32 where it < 5
type Ten = u32 where it < 10

test "routes are the quickest, and a blockage never shortens a way out" (
  extra: [(Five, Five, u16)],
  blockages: [Ten],
  from: Five,
  to: Five,
) {
  var passages = copy house[..]
  for (a, b, seconds) in extra {
    if a != b and seconds > 0 { passages.push(Passage { from: a, to: b, seconds }) }
  }

  var building = Building.new(5, passages)
  for id in blockages {
    if not building.has_passage(id) { continue }
    before = building.way_out(from)
    building.set_blocked(id, true)
    if building.way_out(from) is some(after) { expect before is some(was) and was <= after }
  }

  times = plain_times(building, from)
  nearby = passages.filter(passage => passage.from == from or passage.to == from)
  longest = nearby.map(passage => passage.seconds).max() else panic("the house is connected")
  expect building.way_out(from) == times[outside].map(time => time + longest)
  expect building.route(from, to)?.seconds == times[to]

  route = building.route(from, to) else return
  var here: Place = from, walked = 0
  for leg in route.legs {
    passage = passages[leg.passage]
    expect [(passage.from, passage.to), (passage.to, passage.from)].has((here, leg.to))
    here = leg.to
    walked += passage.seconds
  }

  expect here == to and walked == route.seconds
}
