// Estimates the air in one person's cylinder from their gauge readings.

import ./building { Walk }
import ./units { Bar, Seconds }

// How fast a cylinder's pressure falls, in millibars a second. The upper limit is just above the
// most that `planned_rate` can return.
pub type Rate = Int where 1 <= it <= 1_100_000_000

// Gauges show whole bars, so a rate that's measured over less time than this is mostly rounding.
const min_measuring_seconds = 60

pub data Sample { at: Seconds, bar: Bar }

pub type Air {
  // The latest reading that was believed.
  pub readonly latest: Sample,
  // The planned rate or the fastest that was measured, whichever is higher.
  pub readonly rate: Rate,
  // The readings that were believed before the latest, oldest first.
  earlier: List<Sample>,
}

// Returns how fast a cylinder empties at a given breathing rate, rounded up.
pub fn planned_rate(litres_per_minute: u16, cylinder_ml: u16) -> Rate {
  require litres_per_minute > 0, cylinder_ml > 0

  (Int(litres_per_minute) * 1_000_000).ceil_div(Int(cylinder_ml) * 60)
}

pub fn Air.new(start: Sample, rate: Rate) -> Air { Air { latest: start, rate, earlier: [] } }

// A cylinder that's being breathed from only empties. A gauge that says otherwise is stuck or was
// misread, and believing it would hand out time that nobody has.
pub fn Air.believes(self, bar: Bar) -> Bool { bar < @latest.bar }

// Takes in a reading, unless it isn't believed.
pub fn Air.record(edit self, sample: Sample) {
  claim if sample.bar < old @latest.bar { @latest == sample } else { identical(self, old self) }
  claim @rate >= old @rate

  if not @believes(sample.bar) { return }

  @earlier.push(@latest)
  baseline =
    @earlier.last_where(past => Int(sample.at) - past.at >= min_measuring_seconds) else @earlier[0]
  seconds = max(Int(sample.at) - baseline.at, min_measuring_seconds)
  measured = ((Int(baseline.bar) - sample.bar) * 1000).ceil_div(seconds)
  if measured > @rate { @rate = measured }
  @latest = sample
}

// The estimated pressure at a time, which goes on falling below zero.
pub spec fn Air.millibars_at(self, time: Int) -> Int {
  @latest.bar * 1000 - @rate * (time - @latest.at)
}

// Returns the estimated pressure, rounded down.
pub fn Air.bar_at(self, now: Seconds) -> Int {
  claim result == max(@millibars_at(now), 0) / 1000

  millibars = Int(@latest.bar) * 1000 - @rate * (Int(now) - @latest.at)
  max(millibars, 0) / 1000
}

// Returns the last second at which the cylinder still holds `bar`. That may be in the past.
pub fn Air.lasts_until(self, bar: Bar) -> Int {
  claim @millibars_at(result) >= bar * 1000, @millibars_at(result + 1) < bar * 1000

  @latest.at + ((Int(@latest.bar) - bar) * 1000).floor_div(@rate)
}

// Returns the pressure that a walk will use, rounded up.
pub fn Air.bar_used_in(self, walk: Walk) -> Int {
  claim result * 1000 >= @rate * walk

  // A small fraction of the longest walk at the highest rate is already too much for an Int.
  walk.mul_div(@rate, 1000, :up) else panic("no building takes 250,000 years to walk out of")
}
