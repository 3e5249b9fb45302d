import ./fixtures {
  back_door, cellar, hall, hallway, open_house, pair, passed, reading, started, usual, wearer,
}
import ./status { Status }
import ./team { Wearer }

test "the last ready team can't be sent in" {
  var board = started()
  board.apply(:sent_in(2))
  expect board.apply(:sent_in(3)) fails :no_standby
  board.apply(:checked_in(pair(4)))
  board.apply(:sent_in(3))
  expect board.inside.map(team => team.id) == [1, 2, 3] and board.standby_teams() == [4]
}

test "one person, or a team that's short of air, can neither stand by nor go in" {
  var board = Board.new(open_house(), usual)
  board.apply(:checked_in(pair(1)))
  board.apply(:checked_in(Crew { team: 2, wearers: [wearer(21)] }))
  board.apply(:checked_in(Crew { team: 3, wearers: [wearer(31), wearer(32, 239)] }))
  expect board.apply(:sent_in(1)) fails :no_standby
  expect board.apply(:sent_in(each(u32(2), 3))) fails :team_not_ready
}

test "only a waiting team can be sent in" {
  var board = started()
  expect board.apply(:sent_in(each(u32(1), 9))) fails :team_not_waiting
}

test "people leave the board one at a time, and their team goes with the last" {
  var board = started()
  board.apply(:checked_out(11))
  expect not board.has(11) and board.has(12) and board.is_inside(1)
  expect board.apply(:checked_out(11)) fails :unknown_tally
  board.apply(:checked_out(12))
  expect not board.has(12) and not board.is_inside(1)

  board.apply(:checked_in(pair(1)))
  expect board.standby_teams() == [2, 3, 1]
}

test "a standby team that loses a member no longer stands by" {
  var board = started()
  board.apply(:checked_out(21))
  expect board.standby_teams() == [3] and board.has(22)
  board.apply(:checked_out(22))
  expect board.waiting.map(crew => crew.team) == [3]
}

test "nobody is on the board twice" {
  var board = started()
  expect board.apply(:checked_in(Crew { ..pair(4), team: each(u32(1), 2) })) fails :team_on_board

  tally = each(u32(11), 21, 41)
  crew = Crew { team: 4, wearers: [wearer(41), wearer(tally)] }
  expect board.apply(:checked_in(crew)) fails :tally_on_board(tally)
}

test "a team with nobody in it, or with a set that can't be planned for, is refused" {
  var board = started()
  expect board.apply(:checked_in(Crew { team: 4, wearers: [] })) fails :empty_team

  odd = each(Wearer { ..wearer(7), cylinder_ml: 0 }, Wearer { ..wearer(7), litres_per_minute: 0 })
  expect board.apply(:checked_in(Crew { team: 4, wearers: [odd] })) fails :bad_wearer(7)
}

test "the clock doesn't go back" {
  var board = started()
  board.advance(10)
  board.advance(10)
  expect board.advance(9) fails :clock_went_back
}

fn Board.first_turn_back(self) -> Int? { Status.of(self, []).inside[0].timing?.turn_back_at }

test "going deeper, breathing harder and a blocked route each bring the turn-back time forward" {
  var board = started()
  board.apply(passed(1, cellar))
  expect board.first_turn_back() == 2400 - 90 - 2 * 170

  board.advance(200)
  board.apply(reading(12, 260))
  expect board.first_turn_back() == 1200 - 90 - 2 * 170

  board.apply(:blocked(hallway))
  expect board.first_turn_back() == 1200 - 90 - 2 * 220
  board.apply(:blocked(back_door))
  expect board.first_turn_back() is none
  board.apply(:cleared(hallway))
  expect board.first_turn_back() == 1200 - 90 - 2 * 170
}

test "a good reading gives a team no more time while another member's is missing" {
  var board = started()
  board.advance(600)
  board.apply(reading(11, 280))
  board.apply(:missed_check(1))
  expect board.apply(reading(12, each(u16(300), 301, 310, 65535))) fails :doubtful_reading
  expect board.first_turn_back() == 2190

  board.apply(reading(12, 270))
  expect board.first_turn_back() == 2490
}

test "hearing from a team ends its run of missed checks" {
  var board = started()
  board.apply(:missed_check(1))
  board.apply(:missed_check(1))
  expect board.inside[0].missed_checks == 2
  board.apply(each(reading(12, 299), passed(1, hall)))
  expect board.inside[0].missed_checks == 0
}

test "a reading outside decides whether a team can stand by" {
  var board = started()
  board.apply(reading(22, 200))
  expect board.standby_teams() == [3]
  board.apply(reading(22, 290))
  expect board.standby_teams() == [2, 3]
}

test "a team that's back outside stays on the board" {
  var board = started()
  board.apply(passed(1, hall))
  board.apply(passed(1, outside))
  expect board.has(11) and board.has(12) and board.is_inside(1)
}

test "a report about something unknown is refused" {
  var board = started()
  expect board.apply(reading(99, 200)) fails :unknown_tally
  expect board.apply(passed(1, 5)) fails :unknown_place
  expect board.apply(each(passed(2, hall), :missed_check(2))) fails :team_not_inside
  expect board.apply(each(Report.blocked(5), :cleared(5))) fails :unknown_passage
}
