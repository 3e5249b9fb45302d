import ./fixtures { started }

test "the status has each person's air and each team's times" {
  var board = started()
  board.advance(125)
  status = Status.of(board, [])
  expect status.now == 125 and status.standby == [2, 3] and status.inside.size == 1

  team = status.inside[0]
  expect team.timing
    == Timing { turn_back_at: 2190, relief_due_at: 2250, way_out_seconds: 60, relief_seconds: 150 }
  expect team.members[1]
    == MemberStatus { tally: 12, bar: 287, millibars_per_second: 100, read_at: 0, way_out_bar: 6 }
}
