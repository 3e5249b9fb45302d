// 300 bar at the start, which is planned to fall by 6 bar a minute.
fn full() -> Air { Air.new(Sample { at: 0, bar: 300 }, 100) }

test planned_rate {
  36, 6000 => 100
  50, 6800 => 123
  1, 65535 => 1
  65535, 1 => 1_092_250_000
}

test "without readings, the air falls at the planned rate" {
  expect full().bar_at(0) == 300 and full().bar_at(601) == 239 and full().bar_at(9999) == 0
  expect full().lasts_until(60) == 2400
}

test "a light breather keeps the air they saved, but is still planned for at the full rate" {
  var air = full()
  air.record(Sample { at: 600, bar: 270 })
  expect air.rate == 100 and air.lasts_until(60) == 2700
}

test "the fastest rate is kept after the breathing calms" {
  var air = full()
  air.record(Sample { at: 100, bar: 270 })
  air.record(Sample { at: 200, bar: 265 })
  expect air.rate == 300 and air.lasts_until(55) == 900
}

test "a gauge that's stuck or rising isn't believed" {
  expect full().believes(299) and not full().believes(each(u16(300), 301, 65535))
}

test "one bar between two close readings isn't taken for panic" {
  var air = full()
  air.record(Sample { at: each(u32(0), 1), bar: 299 })
  expect air.rate == 100
}

test "frequent readings still show a fast rate" {
  var air = full()
  for step in 1..=20 {
    air.record(Sample { at: u32(step * 5), bar: u16(300 - step * 2) })
  }

  expect air.rate == 400
}

test "a correction takes back the rate that a slip gave, but not one that was measured before" {
  var air = full()
  air.record(Sample { at: 100, bar: 280 })
  air.record(Sample { at: 200, bar: 207 })
  expect air.rate == 730

  air.correct(Sample { at: 200, bar: 270 })
  expect air.rate == 200 and air.latest == Sample { at: 200, bar: 270 }
  air.correct(Sample { at: 200, bar: 250 })
  expect air.rate == 300 and air.previous_bar() == 280
}

test "the pressure on going in comes before the first reading, and nothing comes before that" {
  var air = full()
  expect air.previous_bar() is none
  air.record(Sample { at: 100, bar: 280 })
  expect air.previous_bar() == 300
}

test "a cylinder that's under a pressure ran down to it in the past" {
  var air = full()
  air.record(Sample { at: 1000, bar: 50 })
  expect air.lasts_until(60) == 960
}

test "the cost of a walk is rounded up" {
  expect full().bar_used_in(170) == 17 and full().bar_used_in(171) == 18
}

test "every walk has a cost, even at the highest rate" (walk: Walk) {
  air = Air.new(Sample { at: 0, bar: 300 }, planned_rate(65535, 1))
  expect air.bar_used_in(walk) == walk * 1_092_250
}
