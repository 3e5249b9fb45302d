// Estimates the air in one person's cylinder from their gauge readings.

import ./building { Walk }
import ./units { Bar, Seconds }

// How fast a cylinder's pressure falls, in millibars a second. The upper limit is just above the
// most that `planned_rate` can return.
pub type Rate = Int where 1 <= it <= 1_100_000_000

// Gauges show whole bars, so a rate that's measured over less time than this is mostly rounding.
const min_measuring_seconds = 60

pub data Sample { at: Seconds, bar: Bar }

pub type Air {
  // The latest reading that was believed.
  pub readonly latest: Sample,
  // The planned rate or the fastest that was measured, whichever is higher.
  pub readonly rate: Rate,
  // The readings that were believed before the latest, oldest first.
  earlier: List<Sample>,
  // The rate before the latest reading was taken in, which a correction starts from again.
  earlier_rate: Rate,
}
  // **Rate.** Calm breathing at another time can't hide a fall.
  claim every past in @earlier { covers(@rate, past, @latest) }

// Returns how fast a cylinder empties at a given breathing rate, rounded up.
pub fn planned_rate(litres_per_minute: u16, cylinder_ml: u16) -> Rate {
  require litres_per_minute > 0, cylinder_ml > 0

  // It's the lowest rate at which a minute takes that many litres from the cylinder.
  claim result * 60 * cylinder_ml >= litres_per_minute * 1_000_000
  claim (result - 1) * 60 * cylinder_ml < litres_per_minute * 1_000_000

  (Int(litres_per_minute) * 1_000_000).ceil_div(Int(cylinder_ml) * 60)
}

pub spec fn Air.starts_at(self, now: Seconds, bar: Bar, rate: Int) -> Bool {
  @latest.at == now and @latest.bar == bar and @rate == rate and @earlier.is_empty()
}

pub fn Air.new(start: Sample, rate: Rate) -> Air {
  Air { latest: start, rate, earlier: [], earlier_rate: rate }
}

// A cylinder that's being breathed from only empties. A gauge that says otherwise is stuck or was
// misread, and believing it would hand out time that nobody has.
pub fn Air.believes(self, bar: Bar) -> Bool { bar < @latest.bar }

// Whether `rate` accounts for the fall between two readings, as if over at least a minute.
spec fn covers(rate: Int, from: Sample, to: Sample) -> Bool {
  rate * max(to.at - from.at, 60) >= (from.bar - to.bar) * 1000
}

// Whether `rate` is `from`, raised just enough to account for how fast the gauge fell to `sample`
// from each earlier reading.
spec fn is_raised(rate: Int, from: Int, earlier: [Sample], sample: Sample) -> Bool {
  rate >= from
    and (every past in earlier { covers(rate, past, sample) })
    and (rate == from or any past in earlier { not covers(rate - 1, past, sample) })
}

// Whether this is what `before` becomes with one more reading.
pub spec fn Air.follows(self, before: Air, sample: Sample) -> Bool {
  sample.bar < before.latest.bar
    and @latest == sample
    and @earlier == before.earlier + [before.latest]
    and @earlier_rate == before.rate
    and is_raised(@rate, before.rate, @earlier, sample)
}

// Whether this is what `before` becomes with `right` in place of the reading that has its time.
// That has to be the latest, and every other reading is kept.
pub spec fn Air.corrects(self, before: Air, right: Sample) -> Bool {
  before.earlier.last() is some(previous)
    and right.bar < previous.bar
    and right.at == before.latest.at
    and @latest == right
    and @earlier == before.earlier
    and @earlier_rate == before.earlier_rate
    and is_raised(@rate, @earlier_rate, @earlier, @latest)
}

// **Corrections.** `typed` and `exact` are one estimate after a wrong reading and after the right
// one. Correcting the first gives the second, in every part. That's again `start` with one more
// reading, so this holds for a second correction too.
pub proof fn correction_is_exact(
  start: Air,
  typed: Air,
  corrected: Air,
  exact: Air,
  right: Sample,
) {
  require typed.follows(start, typed.latest), corrected.corrects(typed, right)
  require exact.follows(start, right)

  claim identical(corrected, exact)
}

// A correction is allowed only once there's a reading, and then for just the figures that would
// have been believed in its place.
pub proof fn corrects_to_what_is_believed(start: Air, typed: Air, first: Sample, rate: Int) {
  claim if start.starts_at(first.at, first.bar, rate) { start.previous_bar() is none }
  claim if typed.follows(start, typed.latest) { typed.previous_bar() == start.latest.bar }
}

// Takes in a reading. The board refuses one that isn't believed.
pub fn Air.record(edit self, sample: Sample) {
  require @believes(sample.bar)

  // **Rate.**
  claim @follows(old self, sample)

  // Someone who loses as much air again as they have since their last reading, in as long again or
  // a minute if that's longer, has no less than is estimated.
  spec elapsed = max(sample.at - old @latest.at, 60)
  spec used = old @latest.bar - sample.bar
  claim @millibars_at(sample.at + elapsed) <= (sample.bar - used) * 1000

  @earlier.push(@latest)
  @earlier_rate = @rate
  @latest = sample
  @rate = raised_rate(@earlier_rate, @earlier, @latest)
}

// Returns the pressure before the latest reading, or none if there has been none since going in.
pub fn Air.previous_bar(self) -> Bar? { @earlier.last()?.bar }

// Puts the right figure in place of the latest reading's.
pub fn Air.correct(edit self, right: Sample) {
  require right.at == @latest.at, @previous_bar() is some(previous) and right.bar < previous

  claim @corrects(old self, right)

  @latest = right
  @rate = raised_rate(@earlier_rate, @earlier, @latest)
}

// Returns `rate`, or the fastest that the gauge fell from an earlier reading, if that's higher.
fn raised_rate(rate: Rate, earlier: [Sample], sample: Sample) -> Rate {
  claim is_raised(result, rate, earlier, sample)

  var fastest = rate
  for past in earlier {
    seconds = max(Int(sample.at) - past.at, min_measuring_seconds)
    measured = ((Int(past.bar) - sample.bar) * 1000).ceil_div(seconds)
    if measured > fastest { fastest = measured }
  }

  fastest
}

// The estimated pressure at a time, which goes on falling below zero.
pub spec fn Air.millibars_at(self, time: Int) -> Int {
  @latest.bar * 1000 - @rate * (time - @latest.at)
}

// Returns the estimated pressure, rounded down.
pub fn Air.bar_at(self, now: Seconds) -> Int {
  claim result == max(@millibars_at(now), 0) / 1000

  millibars = Int(@latest.bar) * 1000 - @rate * (Int(now) - @latest.at)
  max(millibars, 0) / 1000
}

// Returns the last second at which the cylinder still holds `bar`. That may be in the past.
pub fn Air.lasts_until(self, bar: Bar) -> Int {
  claim @millibars_at(result) >= bar * 1000, @millibars_at(result + 1) < bar * 1000

  @latest.at + ((Int(@latest.bar) - bar) * 1000).floor_div(@rate)
}

// Returns the pressure that a walk will use, rounded up.
pub fn Air.bar_used_in(self, walk: Walk) -> Int {
  claim result * 1000 >= @rate * walk > (result - 1) * 1000

  // A plain product of the longest walk and the highest rate would be too much for an Int.
  walk.mul_div(@rate, 1000, :up) else never
}
