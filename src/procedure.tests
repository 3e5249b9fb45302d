import ./fixtures { usual }

test "a procedure that couldn't be followed is refused" {
  usual.validate()
  expect Procedure { ..usual, entry_bar: 60 }.validate() fails :entry_not_above_reserve
  expect Procedure { ..usual, reading_interval: 0 }.validate() fails :no_reading_interval
  expect Procedure { ..usual, reading_grace: 0 }.validate() fails :no_reading_grace
  expect Procedure { ..usual, missed_check_limit: 0 }.validate() fails :no_missed_check_limit
}
