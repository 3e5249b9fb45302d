import ./fixtures { open_house, pair, started, usual, wearer }
import ./team { Wearer }

test "the last ready team can't be sent in" {
  var board = started()
  board.apply(:sent_in(2))
  expect board.apply(:sent_in(3)) fails :no_standby
  board.apply(:checked_in(pair(4)))
  board.apply(:sent_in(3))
  expect board.inside.map(team => team.id) == [1, 2, 3] and board.standby_teams() == [4]
}

test "one person, or a team that's short of air, can neither stand by nor go in" {
  var board = Board.new(open_house(), usual)
  board.apply(:checked_in(pair(1)))
  board.apply(:checked_in(Crew { team: 2, wearers: [wearer(21)] }))
  board.apply(:checked_in(Crew { team: 3, wearers: [wearer(31), wearer(32, 239)] }))
  expect board.apply(:sent_in(1)) fails :no_standby
  expect board.apply(:sent_in(each(u32(2), 3))) fails :team_not_ready
}

test "only a waiting team can be sent in" {
  var board = started()
  expect board.apply(:sent_in(each(u32(1), 9))) fails :team_not_waiting
}

test "people leave the board one at a time, and their team goes with the last" {
  var board = started()
  board.apply(:checked_out(11))
  expect not board.has(11) and board.has(12) and board.is_inside(1)
  expect board.apply(:checked_out(11)) fails :unknown_tally
  board.apply(:checked_out(12))
  expect not board.has(12) and not board.is_inside(1)

  board.apply(:checked_in(pair(1)))
  expect board.standby_teams() == [2, 3, 1]
}

test "a standby team that loses a member no longer stands by" {
  var board = started()
  board.apply(:checked_out(21))
  expect board.standby_teams() == [3] and board.has(22)
  board.apply(:checked_out(22))
  expect board.waiting.map(crew => crew.team) == [3]
}

test "nobody is on the board twice" {
  var board = started()
  expect board.apply(:checked_in(Crew { ..pair(4), team: each(u32(1), 2) })) fails :team_on_board

  tally = each(u32(11), 21, 41)
  crew = Crew { team: 4, wearers: [wearer(41), wearer(tally)] }
  expect board.apply(:checked_in(crew)) fails :tally_on_board(tally)
}

test "a team with nobody in it, or with a set that can't be planned for, is refused" {
  var board = started()
  expect board.apply(:checked_in(Crew { team: 4, wearers: [] })) fails :empty_team

  odd = each(Wearer { ..wearer(7), cylinder_ml: 0 }, Wearer { ..wearer(7), litres_per_minute: 0 })
  expect board.apply(:checked_in(Crew { team: 4, wearers: [odd] })) fails :bad_wearer(7)
}

test "the clock doesn't go back" {
  var board = started()
  board.advance(10)
  board.advance(10)
  expect board.advance(9) fails :clock_went_back
}
