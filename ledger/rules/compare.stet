// The rules for comparing a result with its baseline, each followed by the terms that it needs.
// `known` is the result's benchmark, or none if it's new. None of this runs.

part of ledger

// The baseline starts as the first result.
spec fn starts_benchmark(was: Ledger, now: Ledger, benchmark: Str, time: Time) -> Bool {
  now.baseline(benchmark) == time
    and identical(now.regressions, was.regressions)
    and if now.find(benchmark) is some(id) { now.benchmarks.at(id).fast_run is none }
}

spec fn opens_only_slowdowns(
  was: Ledger,
  now: Ledger,
  known: Id<Benchmark>?,
  night: Date,
  time: Time,
  policy: Policy,
) -> Bool {
  // One slow night confirms nothing.
  (every id: Id<Regression> {
    if is_opened(was, now, id) { now.regressions.at(id).stage == :detected }
  })
    // Only a real slowdown opens a regression, and only one, with exactly that loss.
    and (every id: Id<Regression> {
      if is_opened(was, now, id) { is_right_opening(now, known, id, night, time, policy) }
    })
    and (every a: Id<Regression>, b: Id<Regression> {
      if is_opened(was, now, a) and is_opened(was, now, b) { a == b }
    })
    // Whatever the rules are, a night that's no slower than the baseline never adds to a loss.
    and if known is some(owner) and time <= was.benchmarks.at(owner).baseline {
      every id: Id<Regression> {
        if now.regressions.get(id) is some(later) {
          was.regressions.get(id) is some(earlier) and later.remaining <= earlier.remaining
        }
      }
    }
}

spec fn is_opened(was: Ledger, now: Ledger, id: Id<Regression>) -> Bool {
  now.regressions.has(id) and not was.regressions.has(id)
}

// It's one of this benchmark's, and its loss is the slowdown to `time`.
spec fn is_right_opening(
  now: Ledger,
  benchmark: Id<Benchmark>?,
  id: Id<Regression>,
  night: Date,
  time: Time,
  policy: Policy,
) -> Bool {
  owner = benchmark else return false
  opened = now.regressions.at(id)

  now.links.owner_of(id) == owner
    and opened.loss == time - opened.before
    and opened.remaining == opened.loss
    and policy.is_significant(opened.loss, opened.before)
    and opened.history == [Event { night, change: :detected, remaining: opened.loss }]
}

spec fn confirms_what_lasts(
  was: Ledger,
  now: Ledger,
  known: Id<Benchmark>?,
  time: Time,
  policy: Policy,
) -> Bool {
  // Only its own benchmark's result changes a regression. One that isn't slow dismisses it.
  (every id: Id<Regression> {
    if was.regressions.get(id) is some(earlier) and not identical(now.regressions.at(id), earlier) {
      now.links.owner_of(id) == known
        and if earlier.stage == :detected {
          (now.regressions.at(id).stage != :dismissed or is_recurrence(was, id, time, policy))
            == policy.is_significant(time - earlier.before, earlier.before)
        }
    }
  })
    // No result passes a detected regression by.
    and (every id: Id<Regression> {
      if is_in_stage(was, known, id, :detected) { is_changed(was, now, id) }
    })
    // A regression is confirmed on the night that the policy says, and no sooner.
    and (every id: Id<Regression> {
      if is_changed(was, now, id) and was.regressions.at(id).stage == :detected {
        can_recur = has_fixed(was, known)
        is_follow_up(was.regressions.at(id), now.regressions.at(id), time, policy, can_recur)
      }
    })
    // Whatever the rules are, a slowdown is only taken as real once it has repeated, and for no
    // more than any of its nights showed.
    and every id: Id<Regression> {
      if is_taken_as_real(was, now, id) {
        any detected: Id<Regression> {
          is_in_stage(was, known, detected, :detected)
            and has_lasted(was.regressions.at(detected), now.regressions.at(id), time, policy)
        }
      }
    }
}

// The regression is confirmed or recurred, and a moment ago it was neither.
spec fn is_taken_as_real(was: Ledger, now: Ledger, id: Id<Regression>) -> Bool {
  now.regressions.get(id)?.stage is some(:confirmed | :recurred)
    and was.regressions.get(id)?.stage is not some(:confirmed | :recurred)
}

// With `time`, the detected slowdown has had enough slow nights, and all had the loss of `real`.
spec fn has_lasted(detected: Regression, real: Regression, time: Time, policy: Policy) -> Bool {
  detected.history.size + 1 >= policy.nights_to_confirm
    and policy.is_significant(time - detected.before, detected.before)
    and real.loss <= min(detected.loss, time - detected.before)
}

spec fn recurs_once(
  was: Ledger,
  now: Ledger,
  known: Id<Benchmark>?,
  night: Date,
  time: Time,
  policy: Policy,
) -> Bool {
  // On the night that would confirm a regression, a fixed one recurs instead, if there is one.
  (every id: Id<Regression> {
    if is_changed(was, now, id) and is_recurrence(was, id, time, policy) {
      any fixed: Id<Regression> { takes_over(was, now, fixed, id, night) }
    }
  })
    // None recurs at any other time, and never more than one.
    and (every fixed: Id<Regression> {
      if is_reopened(was, now, fixed) {
        any id: Id<Regression> {
          is_recurrence(was, id, time, policy) and takes_over(was, now, fixed, id, night)
        }
      }
    })
    and (every a: Id<Regression>, b: Id<Regression> {
      if is_reopened(was, now, a) and is_reopened(was, now, b) { a == b }
    })
    // Whichever regression ends up with it, a slowdown that recurs is in the total exactly once.
    and if known is some(owner) {
      every id: Id<Regression> {
        if is_changed(was, now, id) and is_recurrence(was, id, time, policy) {
          total_loss(now)
            == total_loss(was)
              - was.regressions.at(id).remaining.units
              + slowdown_seen(was, now, owner, time, policy)
        }
      }
    }
}

// The regression was closed, and has been changed in any way.
spec fn is_reopened(was: Ledger, now: Ledger, id: Id<Regression>) -> Bool {
  is_changed(was, now, id) and not was.regressions.at(id).stage.is_open
}

spec fn has_fixed(ledger: Ledger, benchmark: Id<Benchmark>?) -> Bool {
  any id: Id<Regression> { is_in_stage(ledger, benchmark, id, :fixed) }
}

// The regression is detected and `time` would confirm it, but its benchmark has a fixed one.
spec fn is_recurrence(ledger: Ledger, id: Id<Regression>, time: Time, policy: Policy) -> Bool {
  ledger.links.owner_of(id) is some(owner)
    and ledger.regressions.at(id).stage == :detected
    and is_last_slow_night(ledger.regressions.at(id), time, policy)
    and has_fixed(ledger, owner)
}

// The nearest fixed regression has recurred with the loss of the detected one, which names it. All
// of that loss remains in the first, and none in the second.
spec fn takes_over(
  was: Ledger,
  now: Ledger,
  fixed: Id<Regression>,
  detected: Id<Regression>,
  night: Date,
) -> Bool {
  owner = was.links.owner_of(detected) else return false
  if not now.regressions.has(fixed) or not now.regressions.has(detected) { return false }
  recurred = now.regressions.at(fixed)
  dismissed = now.regressions.at(detected)

  is_nearest_fixed(was, owner, fixed, dismissed.loss)
    and recurred.stage == :recurred
    and recurred.before == dismissed.before
    and recurred.loss == dismissed.loss
    and recurred.remaining == dismissed.loss
    and dismissed.stage == :dismissed
    and dismissed.remaining == 0
    and is_noted(was.regressions.at(detected), dismissed, night, was.number_of(fixed))
}

// Of the benchmark's fixed regressions, it's the one whose loss was nearest, and then the newest.
spec fn is_nearest_fixed(
  ledger: Ledger,
  benchmark: Id<Benchmark>,
  chosen: Id<Regression>,
  loss: Time,
) -> Bool {
  is_in_stage(ledger, benchmark, chosen, :fixed) and every id: Id<Regression> {
    if is_in_stage(ledger, benchmark, id, :fixed) {
      best = distance(ledger.regressions.at(chosen).loss.units, loss.units)
      other = distance(ledger.regressions.at(id).loss.units, loss.units)
      best < other or (best == other and is_no_older(ledger, chosen, id))
    }
  }
}

// Returns how much slower the benchmark is than its old baseline, less any noise above the new one.
spec fn slowdown_seen(
  was: Ledger,
  now: Ledger,
  owner: Id<Benchmark>,
  time: Time,
  policy: Policy,
) -> Int {
  baseline = now.benchmarks.at(owner).baseline
  level = if policy.is_significant(time - baseline, baseline) { time } else { baseline }
  level.units - was.benchmarks.at(owner).baseline.units
}

spec fn credits_fairly(
  was: Ledger,
  now: Ledger,
  known: Id<Benchmark>?,
  time: Time,
  policy: Policy,
) -> Bool {
  // A speedup is credited within the tolerance, and only once.
  (every id: Id<Regression> {
    if is_credited(was, now, id) {
      known is some(owner)
        and is_fair_credit(
          was.regressions.at(id),
          now.regressions.at(id),
          was.benchmarks.at(owner).baseline.units - time.units,
          policy,
        )
    }
  })
    and (every a: Id<Regression>, b: Id<Regression> {
      if is_credited(was, now, a) and is_credited(was, now, b) { a == b }
    })
    // A speedup that deserves credit gets it, and the regression that fits it best is chosen.
    and (every id: Id<Regression> {
      if may_be_credited(was, known, id, time, policy) {
        any chosen: Id<Regression> { is_credited(was, now, chosen) }
      }
    })
    and every chosen: Id<Regression> {
      if is_credited(was, now, chosen) { is_best_credit(was, known, chosen, time, policy) }
    }
}

// A regression that's known to be real has been changed in any way, which only a credit may do.
spec fn is_credited(was: Ledger, now: Ledger, id: Id<Regression>) -> Bool {
  was.regressions.has(id)
    and was.regressions.at(id).stage is :confirmed | :recurred
    and not identical(now.regressions.get(id), was.regressions.get(id))
}

// The regression is one of this benchmark's, and the fall from its baseline to `time` suits it.
spec fn may_be_credited(
  ledger: Ledger,
  benchmark: Id<Benchmark>?,
  id: Id<Regression>,
  time: Time,
  policy: Policy,
) -> Bool {
  ledger.links.owner_of(id) is some(owner)
    and benchmark == owner
    and deserves_credit(
      ledger.regressions.at(id),
      ledger.benchmarks.at(owner).baseline,
      time,
      policy,
    )
}

// Of those that may be credited, it's one that would be fixed if there is one, then the nearest in
// size, and then the newest.
spec fn is_best_credit(
  ledger: Ledger,
  benchmark: Id<Benchmark>?,
  chosen: Id<Regression>,
  time: Time,
  policy: Policy,
) -> Bool {
  owner = benchmark else return false
  may_be_credited(ledger, owner, chosen, time, policy) and every id: Id<Regression> {
    if may_be_credited(ledger, owner, id, time, policy) {
      speedup = ledger.benchmarks.at(owner).baseline.units - time.units
      best = ledger.regressions.at(chosen)
      other = ledger.regressions.at(id)
      if falls_short(best, speedup, policy) != falls_short(other, speedup, policy) {
        falls_short(other, speedup, policy)
      } else if distance(best.remaining.units, speedup)
          != distance(other.remaining.units, speedup) {
        distance(best.remaining.units, speedup) < distance(other.remaining.units, speedup)
      } else {
        is_no_older(ledger, chosen, id)
      }
    }
  }
}

// A history tells of every change, and of nothing else. `takes_over` has a recurrence's line.
spec fn notes_each_change(
  was: Ledger,
  now: Ledger,
  night: Date,
  time: Time,
  policy: Policy,
) -> Bool {
  every id: Id<Regression> {
    if is_changed(was, now, id) and not is_recurrence(was, id, time, policy) {
      is_noted(was.regressions.at(id), now.regressions.at(id), night, none)
    }
  }
}

spec fn hides_no_slowdown(
  was: Ledger,
  now: Ledger,
  owner: Id<Benchmark>,
  time: Time,
  policy: Policy,
) -> Bool {
  earlier = was.benchmarks.at(owner).baseline
  later = now.benchmarks.at(owner).baseline

  // A slowdown is either detected or taken as real.
  (if policy.is_significant(time - earlier, earlier) {
    any id: Id<Regression> {
      is_in_stage(now, owner, id, :detected)
        or (is_standing(now, owner, id) and is_taken_as_real(was, now, id))
    }
  })
    // An older regression doesn't hide a new slowdown. What the last fix fell short by is left for
    // the next night to detect.
    and if policy.is_significant(time - later, later) {
      any id: Id<Regression> {
        is_in_stage(now, owner, id, :detected) or is_last_fix(was, now, owner, id)
      }
    }
}

// The regression has just been fixed, and its benchmark has nothing standing now.
spec fn is_last_fix(was: Ledger, now: Ledger, owner: Id<Benchmark>, id: Id<Regression>) -> Bool {
  is_standing(was, owner, id)
    and is_in_stage(now, owner, id, :fixed)
    and now.benchmarks.at(owner).health is none
}

// The baseline follows a confirmed loss, a credited speedup or a recurrence. Otherwise only enough
// fast nights in a row move it.
spec fn moves_baseline(
  was: Ledger,
  now: Ledger,
  owner: Id<Benchmark>,
  time: Time,
  policy: Policy,
) -> Bool {
  baseline = was.benchmarks.at(owner).baseline
  benchmark = now.benchmarks.at(owner)

  if any id: Id<Regression> { sets_baseline(was, now, id) } {
    every id: Id<Regression> {
      if sets_baseline(was, now, id) {
        regression = now.regressions.at(id)
        if is_credited(was, now, id) {
          follows_credit(was.benchmarks.at(owner), benchmark, time, policy)
        } else {
          regression.before == baseline
            and benchmark.is_settled_at(baseline.units + regression.loss.units)
        }
      }
    }
  } else {
    counts_fast_nights(was.benchmarks.at(owner), benchmark, time, policy)
  }
}

// The regression has just been confirmed, credited or reopened.
spec fn sets_baseline(was: Ledger, now: Ledger, id: Id<Regression>) -> Bool {
  is_changed(was, now, id) and now.regressions.at(id).stage is :confirmed | :fixed | :recurred
}

// The time before a confirmation or a recurrence becomes the healthy time, unless that's lower.
// Otherwise it stays as it is, with its count, for as long as there is one.
spec fn moves_healthy_time(was: Ledger, now: Ledger, owner: Id<Benchmark>) -> Bool {
  health = now.benchmarks.at(owner).health else return true
  earlier = was.benchmarks.at(owner).health

  if any id: Id<Regression> { is_taken_as_real(was, now, id) } {
    before = was.benchmarks.at(owner).baseline
    health.time == min(before, earlier?.time else before) and health.nights == 0
  } else {
    earlier == health
  }
}

// The night of a confirmation or a recurrence isn't healthy.
spec fn is_unhealthy_if_real(
  was: Ledger,
  now: Ledger,
  known: Id<Benchmark>?,
  time: Time,
  policy: Policy,
) -> Bool {
  every id: Id<Regression> {
    if is_taken_as_real(was, now, id) {
      known is some(owner)
        and now.benchmarks.at(owner).health is some(health)
        and not policy.is_healthy(time, health.time)
    }
  }
}

spec fn clears_nothing(was: Ledger, now: Ledger) -> Bool {
  every id: Id<Regression> {
    if now.regressions.get(id)?.stage == :cleared { was.regressions.get(id)?.stage == :cleared }
  }
}

// Other benchmarks are left alone, and nothing is renamed.
spec fn leaves_the_rest(was: Ledger, now: Ledger, benchmark: Str) -> Bool {
  known = was.find(benchmark)

  identical(now.earlier_names, was.earlier_names)
    and (every name: Text {
      if name != benchmark { now.benchmarks.find(name) == was.benchmarks.find(name) }
    })
    and (if known is not none { now.find(benchmark) == known })
    and every id: Id<Benchmark> {
      if was.benchmarks.has(id) and known != id {
        identical(now.benchmarks.get(id), was.benchmarks.get(id))
      }
    }
}

spec fn distance(a: Int, b: Int) -> Int { max(a - b, b - a) }

spec fn is_no_older(ledger: Ledger, a: Id<Regression>, b: Id<Regression>) -> Bool {
  ledger.regressions.by_id.position_of(a) >= ledger.regressions.by_id.position_of(b)
}
