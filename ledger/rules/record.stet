// The terms for the claims on recording a result and judging its health. None of this runs.

part of ledger

// Returns the ledger as it is between the two halves of `record`.
fn compared(ledger: Ledger, night: Date, benchmark: Str, time: Time, policy: Policy) -> Ledger {
  var halfway = copy ledger
  _ = halfway.compare(night, benchmark, time, policy)
  halfway
}

spec fn is_last_healthy_night(benchmark: Benchmark, time: Time, policy: Policy) -> Bool {
  benchmark.health is some(health)
    and policy.is_healthy(time, health.time)
    and health.nights + 1 >= policy.nights_to_confirm
}

spec fn is_cleared(was: Regression, now: Regression, night: Date) -> Bool {
  is_closed_with(was, now, :cleared, Event { night, change: :cleared, remaining: 0 })
}

// The last healthy night clears all that's standing in its benchmark, and any other is counted or
// restarts the count. Nothing else changes.
spec fn is_judged(
  was: Ledger,
  now: Ledger,
  owner: Id<Benchmark>,
  night: Date,
  time: Time,
  policy: Policy,
) -> Bool {
  if not was.benchmarks.has(owner) or not now.benchmarks.has(owner) { return false }
  earlier = was.benchmarks.at(owner)
  later = now.benchmarks.at(owner)
  is_last = is_last_healthy_night(earlier, time, policy)

  changes_within(was, now, owner)
    and is_same_but_health(earlier, later)
    and (if earlier.health is some(health) and not is_last {
      nights = if policy.is_healthy(time, health.time) { health.nights + 1 } else { 0 }
      later.health is some(counted) and counted.time == health.time and counted.nights == nights
    } else {
      later.health is none
    })
    and every id: Id<Regression> {
      if is_last and is_standing(was, owner, id) {
        is_cleared(was.regressions.at(id), now.regressions.at(id), night)
      } else {
        identical(now.regressions.get(id), was.regressions.get(id))
      }
    }
}

// Only a standing regression is cleared, and only by its own benchmark's last healthy result.
spec fn clears_only_when_healthy(
  was: Ledger,
  now: Ledger,
  known: Id<Benchmark>?,
  time: Time,
  policy: Policy,
) -> Bool {
  every id: Id<Regression> {
    if now.regressions.get(id)?.stage == :cleared and was.regressions.get(id)?.stage != :cleared {
      known is some(owner)
        and is_standing(was, owner, id)
        and is_last_healthy_night(was.benchmarks.at(owner), time, policy)
    }
  }
}

// The count is of healthy results in a row.
spec fn counts_healthy_nights(was: Benchmark, now: Benchmark, time: Time, policy: Policy) -> Bool {
  health = now.health else return true
  counted = was.health?.nights else 0
  health.nights == if policy.is_healthy(time, health.time) { counted + 1 } else { 0 }
}

// A slowdown is never cleared as soon as it's taken as real.
spec fn keeps_what_is_newly_real(was: Ledger, unjudged: Ledger, now: Ledger) -> Bool {
  every id: Id<Regression> {
    if is_taken_as_real(was, unjudged, id) { identical(now.regressions, unjudged.regressions) }
  }
}

// A benchmark that has just slowed down is never left with nothing open.
spec fn is_open_if_slow(
  was: Ledger,
  now: Ledger,
  owner: Id<Benchmark>,
  time: Time,
  policy: Policy,
) -> Bool {
  baseline = was.benchmarks.at(owner).baseline
  if policy.is_significant(time - baseline, baseline) {
    any id in now.links.members_of(owner) { now.regressions.at(id).stage.is_open }
  }
}

// The last fix leaves no slowdown but noise hidden in the baseline.
spec fn last_fix_hides_nothing(
  was: Ledger,
  now: Ledger,
  owner: Id<Benchmark>,
  policy: Policy,
) -> Bool {
  health = was.benchmarks.at(owner).health else return true
  every id: Id<Regression> {
    if is_last_fix(was, now, owner, id) {
      policy.is_healthy(now.benchmarks.at(owner).baseline, health.time)
    }
  }
}
