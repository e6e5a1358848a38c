// Times, and the settings that say which differences between them matter.

// Exact to the picosecond, so that a loss and its recoveries add up.
pub type Nanoseconds = Decimal(3)

// What a benchmark took, or how much that changed.
pub type Time = Nanoseconds where it > 0

pub type Hundredths = Decimal(2)
pub type Percent = Hundredths where 0 <= it < 100

// A confirmation needs a repeat, so one night is never enough.
pub type NightCount = Int where it >= 2

pub data Policy {
  // A change counts if it's more than this percentage of the baseline.
  threshold: Percent = 5,
  // How many nights in a row confirm a slowdown, counting the first. As many healthy ones clear it.
  nights_to_confirm: NightCount = 3,
  // A speedup may miss the remaining loss by this percentage of it, either way, and still be a fix.
  tolerance: Percent = 10,
  // Or by this percentage of the time before the regression, if that's more. Without it, ordinary
  // noise would make the fix of a small regression miss. A healthy result gets the same allowance.
  noise: Percent = 2,
} where noise <= threshold

// Returns true if a slowdown or a speedup of this size is more than the threshold.
pub fn Policy.is_significant(self, change: Nanoseconds, baseline: Time) -> Bool {
  claim result == (change.units * 10_000 > baseline.units * @threshold.units)

  change > share(baseline, @threshold)
}

// Returns how far a speedup may be from the remaining loss, in a benchmark that took `before`.
pub fn Policy.margin(self, remaining: Nanoseconds, before: Time) -> Nanoseconds {
  claim result.units
    == max(remaining.units * @tolerance.units, before.units * @noise.units) / 10_000

  max(share(remaining, @tolerance), share(before, @noise))
}

// Returns true if `time` is no slower than the healthy time, allowing for noise.
pub fn Policy.is_healthy(self, time: Time, healthy_time: Time) -> Bool {
  claim result == (time.units * 10_000 <= healthy_time.units * (10_000 + @noise.units))

  time - healthy_time <= share(healthy_time, @noise)
}

fn share(whole: Nanoseconds, percent: Percent) -> Nanoseconds {
  claim result.units == whole.units * percent.units / 10_000

  Nanoseconds.units(Int(i128(whole.units) * i128(percent.units) / 10_000))
}
