// The terms for the claims on comparing a result with its baseline. None of this runs.

part of ledger

spec fn is_opened(was: Ledger, now: Ledger, id: Id<Regression>) -> Bool {
  now.regressions.has(id) and not was.regressions.has(id)
}

// It's one of this benchmark's, and its loss is the slowdown to `time`.
spec fn is_right_opening(
  now: Ledger,
  benchmark: Id<Benchmark>?,
  id: Id<Regression>,
  night: Date,
  time: Time,
  policy: Policy,
) -> Bool {
  owner = benchmark else return false
  opened = now.regressions.at(id)

  now.links.owner_of(id) == owner
    and opened.loss == time - opened.before
    and opened.remaining == opened.loss
    and policy.is_significant(opened.loss, opened.before)
    and opened.history == [Event { night, change: :detected, remaining: opened.loss }]
}

// The regression is confirmed or recurred, and a moment ago it was neither.
spec fn is_taken_as_real(was: Ledger, now: Ledger, id: Id<Regression>) -> Bool {
  now.regressions.get(id)?.stage is some(:confirmed | :recurred)
    and was.regressions.get(id)?.stage is not some(:confirmed | :recurred)
}

// With `time`, the detected slowdown has had enough slow nights, and all had the loss of `real`.
spec fn has_lasted(detected: Regression, real: Regression, time: Time, policy: Policy) -> Bool {
  detected.history.size + 1 >= policy.nights_to_confirm
    and policy.is_significant(time - detected.before, detected.before)
    and real.loss <= min(detected.loss, time - detected.before)
}

// The regression was closed, and has been changed in any way.
spec fn is_reopened(was: Ledger, now: Ledger, id: Id<Regression>) -> Bool {
  is_changed(was, now, id) and not was.regressions.at(id).stage.is_open
}

spec fn has_fixed(ledger: Ledger, benchmark: Id<Benchmark>?) -> Bool {
  any id: Id<Regression> { is_in_stage(ledger, benchmark, id, :fixed) }
}

// The regression is detected and `time` would confirm it, but its benchmark has a fixed one.
spec fn is_recurrence(ledger: Ledger, id: Id<Regression>, time: Time, policy: Policy) -> Bool {
  ledger.links.owner_of(id) is some(owner)
    and ledger.regressions.at(id).stage == :detected
    and is_last_slow_night(ledger.regressions.at(id), time, policy)
    and has_fixed(ledger, owner)
}

// The nearest fixed regression has recurred with the loss of the detected one, which names it. All
// of that loss remains in the first, and none in the second.
spec fn takes_over(
  was: Ledger,
  now: Ledger,
  fixed: Id<Regression>,
  detected: Id<Regression>,
  night: Date,
) -> Bool {
  owner = was.links.owner_of(detected) else return false
  if not now.regressions.has(fixed) or not now.regressions.has(detected) { return false }
  recurred = now.regressions.at(fixed)
  dismissed = now.regressions.at(detected)

  is_nearest_fixed(was, owner, fixed, dismissed.loss)
    and recurred.stage == :recurred
    and recurred.before == dismissed.before
    and recurred.loss == dismissed.loss
    and recurred.remaining == dismissed.loss
    and dismissed.stage == :dismissed
    and dismissed.remaining == 0
    and is_noted(was.regressions.at(detected), dismissed, night, was.number_of(fixed))
}

// Of the benchmark's fixed regressions, it's the one whose loss was nearest, and then the newest.
spec fn is_nearest_fixed(
  ledger: Ledger,
  benchmark: Id<Benchmark>,
  chosen: Id<Regression>,
  loss: Time,
) -> Bool {
  is_in_stage(ledger, benchmark, chosen, :fixed) and every id: Id<Regression> {
    if is_in_stage(ledger, benchmark, id, :fixed) {
      best = distance(ledger.regressions.at(chosen).loss.units, loss.units)
      other = distance(ledger.regressions.at(id).loss.units, loss.units)
      best < other or (best == other and is_no_older(ledger, chosen, id))
    }
  }
}

// Returns how much slower the benchmark is than its old baseline, less any noise above the new one.
spec fn slowdown_seen(
  was: Ledger,
  now: Ledger,
  owner: Id<Benchmark>,
  time: Time,
  policy: Policy,
) -> Int {
  baseline = now.benchmarks.at(owner).baseline
  level = if policy.is_significant(time - baseline, baseline) { time } else { baseline }
  level.units - was.benchmarks.at(owner).baseline.units
}

// A regression that's known to be real has been changed in any way, which only a credit may do.
spec fn is_credited(was: Ledger, now: Ledger, id: Id<Regression>) -> Bool {
  was.regressions.has(id)
    and was.regressions.at(id).stage is :confirmed | :recurred
    and not identical(now.regressions.get(id), was.regressions.get(id))
}

// The regression is one of this benchmark's, and the fall from its baseline to `time` suits it.
spec fn may_be_credited(
  ledger: Ledger,
  benchmark: Id<Benchmark>?,
  id: Id<Regression>,
  time: Time,
  policy: Policy,
) -> Bool {
  ledger.links.owner_of(id) is some(owner)
    and benchmark == owner
    and deserves_credit(
      ledger.regressions.at(id),
      ledger.benchmarks.at(owner).baseline,
      time,
      policy,
    )
}

// Of those that may be credited, it's one that would be fixed if there is one, then the nearest in
// size, and then the newest.
spec fn is_best_credit(
  ledger: Ledger,
  benchmark: Id<Benchmark>?,
  chosen: Id<Regression>,
  time: Time,
  policy: Policy,
) -> Bool {
  owner = benchmark else return false
  may_be_credited(ledger, owner, chosen, time, policy) and every id: Id<Regression> {
    if may_be_credited(ledger, owner, id, time, policy) {
      speedup = ledger.benchmarks.at(owner).baseline.units - time.units
      best = ledger.regressions.at(chosen)
      other = ledger.regressions.at(id)
      if falls_short(best, speedup, policy) != falls_short(other, speedup, policy) {
        falls_short(other, speedup, policy)
      } else if distance(best.remaining.units, speedup)
          != distance(other.remaining.units, speedup) {
        distance(best.remaining.units, speedup) < distance(other.remaining.units, speedup)
      } else {
        is_no_older(ledger, chosen, id)
      }
    }
  }
}

// The regression has just been fixed, and its benchmark has nothing standing now.
spec fn is_last_fix(was: Ledger, now: Ledger, owner: Id<Benchmark>, id: Id<Regression>) -> Bool {
  is_standing(was, owner, id)
    and is_in_stage(now, owner, id, :fixed)
    and now.benchmarks.at(owner).health is none
}

// The baseline follows a confirmed loss, a credited speedup or a recurrence. Otherwise only enough
// fast nights in a row move it.
spec fn moves_baseline(
  was: Ledger,
  now: Ledger,
  owner: Id<Benchmark>,
  time: Time,
  policy: Policy,
) -> Bool {
  baseline = was.benchmarks.at(owner).baseline
  benchmark = now.benchmarks.at(owner)

  if any id: Id<Regression> { sets_baseline(was, now, id) } {
    every id: Id<Regression> {
      if sets_baseline(was, now, id) {
        regression = now.regressions.at(id)
        if is_credited(was, now, id) {
          follows_credit(was.benchmarks.at(owner), benchmark, time, policy)
        } else {
          regression.before == baseline
            and benchmark.is_settled_at(baseline.units + regression.loss.units)
        }
      }
    }
  } else {
    counts_fast_nights(was.benchmarks.at(owner), benchmark, time, policy)
  }
}

// The regression has just been confirmed, credited or reopened.
spec fn sets_baseline(was: Ledger, now: Ledger, id: Id<Regression>) -> Bool {
  is_changed(was, now, id) and now.regressions.at(id).stage is :confirmed | :fixed | :recurred
}

// The time before a confirmation or a recurrence becomes the healthy time, unless that's lower.
// Otherwise it stays as it is, with its count, for as long as there is one.
spec fn moves_healthy_time(was: Ledger, now: Ledger, owner: Id<Benchmark>) -> Bool {
  health = now.benchmarks.at(owner).health else return true
  earlier = was.benchmarks.at(owner).health

  if any id: Id<Regression> { is_taken_as_real(was, now, id) } {
    before = was.benchmarks.at(owner).baseline
    health.time == min(before, earlier?.time else before) and health.nights == 0
  } else {
    earlier == health
  }
}

spec fn distance(a: Int, b: Int) -> Int { max(a - b, b - a) }

spec fn is_no_older(ledger: Ledger, a: Id<Regression>, b: Id<Regression>) -> Bool {
  ledger.regressions.by_id.position_of(a) >= ledger.regressions.by_id.position_of(b)
}
