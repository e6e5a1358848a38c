// The terms for the claims on recording a result and judging its health. None of this runs.

part of ledger

// Returns the ledger as it is between the two halves of `record`.
fn compared(ledger: Ledger, night: Date, benchmark: Str, time: Time, policy: Policy) -> Ledger {
  var halfway = copy ledger
  _ = halfway.compare(night, benchmark, time, policy)
  halfway
}

spec fn is_last_healthy_night(benchmark: Benchmark, time: Time, policy: Policy) -> Bool {
  benchmark.health is some(health)
    and policy.is_healthy(time, health.time)
    and health.nights + 1 >= policy.nights_to_confirm
}

spec fn is_cleared(was: Regression, now: Regression, night: Date) -> Bool {
  is_closed_with(was, now, :cleared, Event { night, change: :cleared, remaining: 0 })
}

// The last healthy night clears all that's standing in its benchmark, and any other is counted or
// restarts the count. Nothing else changes.
spec fn is_judged(
  was: Ledger,
  now: Ledger,
  owner: Id<Benchmark>,
  night: Date,
  time: Time,
  policy: Policy,
) -> Bool {
  if not was.benchmarks.has(owner) or not now.benchmarks.has(owner) { return false }
  earlier = was.benchmarks.at(owner)
  later = now.benchmarks.at(owner)
  is_last = is_last_healthy_night(earlier, time, policy)

  changes_within(was, now, owner)
    and is_same_but_health(earlier, later)
    and (if earlier.health is some(health) and not is_last {
      nights = if policy.is_healthy(time, health.time) { health.nights + 1 } else { 0 }
      later.health is some(counted) and counted.time == health.time and counted.nights == nights
    } else {
      later.health is none
    })
    and every id: Id<Regression> {
      if is_last and is_standing(was, owner, id) {
        is_cleared(was.regressions.at(id), now.regressions.at(id), night)
      } else {
        identical(now.regressions.get(id), was.regressions.get(id))
      }
    }
}
