import ./fixtures { pair, usual, wearer }

fn team_of(wearers: [Wearer]) -> Team { Team.new(Crew { team: 1, wearers }, 1000) }

test "the turn-back time leaves the way out, the relief delay and the way in" {
  // 240 bar above the reserve lasts 2400 seconds.
  expect Team.new(pair(1), 1000).turn_back_at(usual, 170) == 1000 + 2400 - 170 - 90 - 170
}

test "the member who has to leave first isn't always the one with the least air" {
  heavy_breather = Wearer { ..wearer(2, 300), litres_per_minute: 72 }
  team = team_of([wearer(1, 250), heavy_breather, wearer(3, 280)])
  expect team.first_to_leave(usual).tally == 2
  expect team.turn_back_at(usual, 100) == 1000 + 1200 - 290
}

test "a small cylinder empties sooner" {
  team = team_of([wearer(1), Wearer { ..wearer(2), cylinder_ml: 3000 }])
  expect team.turn_back_at(usual, 100) == 1000 + 1200 - 290
}

test "a tie goes to the first who was listed" {
  expect team_of([wearer(9), wearer(1)]).first_to_leave(usual).tally == 9
}

test "a team that's too far in should have turned back already" {
  expect Team.new(pair(1), 0).turn_back_at(usual, 2000) == -1690
}

test "a crew is ready if it has two people, and all have enough air" {
  expect Crew { team: 1, wearers: [wearer(1, 240), wearer(2)] }.is_ready(usual)
  expect not Crew { team: 1, wearers: [wearer(1), wearer(2), wearer(3, 239)] }.is_ready(usual)
  expect not Crew { team: 1, wearers: [wearer(1)] }.is_ready(usual)
}
