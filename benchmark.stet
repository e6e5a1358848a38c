// What's remembered about a benchmark from one night to the next.
import time { Date }
import ./policy { Nanoseconds, Policy, Time }

pub data Benchmark {
  baseline: Time,
  last_night: Date,
  fast_run: FastRun? = none,
  // It has this only while it has standing regressions.
  health: Health? = none,
}

// The time that the benchmark has to get back to, and how many results in a row have.
pub data Health { time: Time, nights: Int = 0 } where nights >= 0

// The latest nights in a row that were faster than the baseline, but recovered no regression.
pub data FastRun { nights: Int, slowest: Time } where nights >= 1

pub spec fn Benchmark.is_settled_at(self, picoseconds: Int) -> Bool {
  @baseline.units == picoseconds and @fast_run is none
}

// True if `now` has counted `time` toward the fast nights in a row that move the baseline of `was`.
pub spec fn counts_fast_nights(was: Benchmark, now: Benchmark, time: Time, policy: Policy) -> Bool {
  if not policy.is_significant(was.baseline - time, was.baseline) {
    return now.is_settled_at(was.baseline.units)
  }

  nights = (was.fast_run?.nights else 0) + 1
  slowest = max(time, was.fast_run?.slowest else time)
  if nights >= policy.nights_to_confirm { return now.is_settled_at(slowest.units) }
  now.baseline == was.baseline
    and now.fast_run is some(run)
    and run.nights == nights
    and run.slowest == slowest
}

// True if the baseline of `now` is the credited result `time`. If that left nothing standing and
// wasn't healthy, it has to be the healthy time instead.
pub spec fn follows_credit(was: Benchmark, now: Benchmark, time: Time, policy: Policy) -> Bool {
  if was.health is some(health)
      and now.health is none
      and not policy.is_healthy(time, health.time) {
    now.is_settled_at(health.time.units)
  } else {
    now.is_settled_at(time.units)
  }
}

pub fn Benchmark.settle_at(edit self, time: Time) {
  @baseline = time
  @fast_run = none
}

// Takes the time before a regression that has just been confirmed or has recurred, and makes it the
// healthy time unless that's lower. Such a night isn't healthy, so the count starts again.
pub fn Benchmark.lower_healthy_time(edit self, before: Time) {
  @health = Health { time: min(before, @health?.time else before) }
}

// Takes the result that has fixed the last standing regression. One night can't show whether a
// shortfall will last, so it's kept out of the baseline, and later nights detect it if it does.
pub fn Benchmark.settle_after_last_fix(edit self, time: Time, policy: Policy) {
  require @health is not none

  health = @health.take() else never
  @settle_at(if policy.is_healthy(time, health.time) { time } else { health.time })
}

// Takes the picoseconds that are still lost to standing regressions, after an acceptance. Whatever
// else the baseline has gained is now part of being healthy.
pub fn Benchmark.raise_healthy_time(edit self, standing_loss: i128) {
  require standing_loss >= 0

  edit health = @health else return
  if standing_loss < @baseline.units - health.time.units {
    health.time = @baseline - Nanoseconds.units(Int(standing_loss))
  }
}

// Takes a result that changed no regression. A speedup has to repeat before it moves the baseline,
// or one lucky night would make every normal one look slow.
pub fn Benchmark.track_uncredited(edit self, time: Time, policy: Policy) {
  claim counts_fast_nights(old self, self, time, policy)

  if not policy.is_significant(@baseline - time, @baseline) {
    @fast_run = none
    return
  }

  run = @fast_run else {
    @fast_run = FastRun { nights: 1, slowest: time }
    return
  }

  slowest = max(run.slowest, time)
  if run.nights >= policy.nights_to_confirm - 1 { return @settle_at(slowest) }
  @fast_run = FastRun { nights: run.nights + 1, slowest }
}
