// The terms that the ledger's claims use, and the lemmas behind them. None of this runs.

part of ledger

// Every regression keeps its number and its benchmark, and has a stage that may follow its last.
spec fn only_moves_forward(was: Ledger, now: Ledger) -> Bool {
  every id: Id<Regression> {
    if was.regressions.has(id) {
      now.regressions.has(id)
        and now.regressions.position_of(id) == was.regressions.position_of(id)
        and now.links.owner_of(id) == was.links.owner_of(id)
        and may_become(was.regressions.at(id).stage, now.regressions.at(id).stage)
    }
  }
}

spec fn leaves_final_alone(was: Ledger, now: Ledger) -> Bool {
  every id: Id<Regression> {
    if was.regressions.get(id)?.stage is some(:cleared | :accepted) { not is_changed(was, now, id) }
  }
}

// A name that means a benchmark goes on meaning that one.
spec fn keeps_names(was: Ledger, now: Ledger) -> Bool {
  every name: Text {
    if was.find(name) is some(id) { now.find(name) == id }
  }
}

spec fn is_changed(was: Ledger, now: Ledger, id: Id<Regression>) -> Bool {
  was.regressions.has(id) and not identical(now.regressions.get(id), was.regressions.get(id))
}

// A regression that's known to be real has been changed in any way, which only a credit may do.
spec fn is_credited(was: Ledger, now: Ledger, id: Id<Regression>) -> Bool {
  was.regressions.has(id)
    and was.regressions.at(id).stage is :confirmed | :recurred
    and not identical(now.regressions.get(id), was.regressions.get(id))
}

// The regression is confirmed or recurred, and a moment ago it was neither.
spec fn is_taken_as_real(was: Ledger, now: Ledger, id: Id<Regression>) -> Bool {
  now.regressions.get(id)?.stage is some(:confirmed | :recurred)
    and was.regressions.get(id)?.stage is not some(:confirmed | :recurred)
}

// With `time`, the detected slowdown has had enough slow nights, and all had the loss of `real`.
spec fn has_lasted(detected: Regression, real: Regression, time: Time, policy: Policy) -> Bool {
  detected.history.size + 1 >= policy.nights_to_confirm
    and policy.is_significant(time - detected.before, detected.before)
    and real.loss <= min(detected.loss, time - detected.before)
}

// A detected regression is measured from its benchmark's baseline, and that benchmark has no other
// that's detected.
spec fn is_consistent(ledger: Ledger) -> Bool {
  every id: Id<Regression> {
    if ledger.links.owner_of(id) is some(owner) and ledger.regressions.at(id).stage == :detected {
      ledger.regressions.at(id).before == ledger.benchmarks.at(owner).baseline
        and ledger.benchmarks.at(owner).fast_run is none
        and every other: Id<Regression> {
          if other != id and ledger.links.owner_of(other) == owner {
            ledger.regressions.at(other).stage != :detected
          }
        }
    }
  }
}

// A detected regression's loss and the time before it add up to a time that a result could have.
spec fn has_possible_slowdowns(ledger: Ledger) -> Bool {
  every id: Id<Regression> {
    if ledger.regressions.get(id) is some(regression) and regression.stage == :detected {
      regression.before.units + regression.loss.units <= Int.max_value()
    }
  }
}

// The regression is one of this benchmark's, and the fall from its baseline to `time` suits it.
spec fn may_be_credited(
  ledger: Ledger,
  benchmark: Id<Benchmark>?,
  id: Id<Regression>,
  time: Time,
  policy: Policy,
) -> Bool {
  ledger.links.owner_of(id) is some(owner)
    and benchmark == owner
    and deserves_credit(
      ledger.regressions.at(id),
      ledger.benchmarks.at(owner).baseline,
      time,
      policy,
    )
}

// Of those that may be credited, it's one that would be fixed if there is one, then the nearest in
// size, and then the newest.
spec fn is_best_credit(
  ledger: Ledger,
  benchmark: Id<Benchmark>?,
  chosen: Id<Regression>,
  time: Time,
  policy: Policy,
) -> Bool {
  owner = benchmark else return false
  may_be_credited(ledger, owner, chosen, time, policy) and every id: Id<Regression> {
    if may_be_credited(ledger, owner, id, time, policy) {
      speedup = ledger.benchmarks.at(owner).baseline.units - time.units
      best = ledger.regressions.at(chosen)
      other = ledger.regressions.at(id)
      if falls_short(best, speedup, policy) != falls_short(other, speedup, policy) {
        falls_short(other, speedup, policy)
      } else if distance(best.remaining.units, speedup)
          != distance(other.remaining.units, speedup) {
        distance(best.remaining.units, speedup) < distance(other.remaining.units, speedup)
      } else {
        is_no_older(ledger, chosen, id)
      }
    }
  }
}

spec fn is_in_stage(
  ledger: Ledger,
  benchmark: Id<Benchmark>?,
  id: Id<Regression>,
  stage: Stage,
) -> Bool {
  ledger.links.owner_of(id) is some(owner)
    and benchmark == owner
    and ledger.regressions.at(id).stage == stage
}

spec fn is_opened(was: Ledger, now: Ledger, id: Id<Regression>) -> Bool {
  now.regressions.has(id) and not was.regressions.has(id)
}

// It's one of this benchmark's, and its loss is the slowdown to `time`.
spec fn is_right_opening(
  now: Ledger,
  benchmark: Id<Benchmark>?,
  id: Id<Regression>,
  night: Date,
  time: Time,
  policy: Policy,
) -> Bool {
  owner = benchmark else return false
  opened = now.regressions.at(id)

  now.links.owner_of(id) == owner
    and opened.loss == time - opened.before
    and opened.remaining == opened.loss
    and policy.is_significant(opened.loss, opened.before)
    and opened.history == [Event { night, change: :detected, remaining: opened.loss }]
}

// The regression was closed, and has been changed in any way.
spec fn is_reopened(was: Ledger, now: Ledger, id: Id<Regression>) -> Bool {
  is_changed(was, now, id) and not was.regressions.at(id).stage.is_open
}

spec fn has_fixed(ledger: Ledger, benchmark: Id<Benchmark>?) -> Bool {
  any id: Id<Regression> { is_in_stage(ledger, benchmark, id, :fixed) }
}

// The regression is detected and `time` would confirm it, but its benchmark has a fixed one.
spec fn is_recurrence(ledger: Ledger, id: Id<Regression>, time: Time, policy: Policy) -> Bool {
  ledger.links.owner_of(id) is some(owner)
    and ledger.regressions.at(id).stage == :detected
    and is_last_slow_night(ledger.regressions.at(id), time, policy)
    and has_fixed(ledger, owner)
}

// The nearest fixed regression has recurred with the loss of the detected one, which names it. All
// of that loss remains in the first, and none in the second.
spec fn takes_over(
  was: Ledger,
  now: Ledger,
  fixed: Id<Regression>,
  detected: Id<Regression>,
  night: Date,
) -> Bool {
  owner = was.links.owner_of(detected) else return false
  if not now.regressions.has(fixed) or not now.regressions.has(detected) { return false }
  recurred = now.regressions.at(fixed)
  dismissed = now.regressions.at(detected)

  is_nearest_fixed(was, owner, fixed, dismissed.loss)
    and recurred.stage == :recurred
    and recurred.before == dismissed.before
    and recurred.loss == dismissed.loss
    and recurred.remaining == dismissed.loss
    and dismissed.stage == :dismissed
    and dismissed.remaining == 0
    and is_noted(was.regressions.at(detected), dismissed, night, was.number_of(fixed))
}

// Returns the picoseconds that remain in all the regressions.
spec fn total_loss(ledger: Ledger) -> Int {
  ledger.regressions.values.sum(regression => regression.remaining.units)
}

// Returns how much slower the benchmark is than its old baseline, less any noise above the new one.
spec fn slowdown_seen(
  was: Ledger,
  now: Ledger,
  owner: Id<Benchmark>,
  time: Time,
  policy: Policy,
) -> Int {
  baseline = now.benchmarks.at(owner).baseline
  level = if policy.is_significant(time - baseline, baseline) { time } else { baseline }
  level.units - was.benchmarks.at(owner).baseline.units
}

// Of the benchmark's fixed regressions, it's the one whose loss was nearest, and then the newest.
spec fn is_nearest_fixed(
  ledger: Ledger,
  benchmark: Id<Benchmark>,
  chosen: Id<Regression>,
  loss: Time,
) -> Bool {
  is_in_stage(ledger, benchmark, chosen, :fixed) and every id: Id<Regression> {
    if is_in_stage(ledger, benchmark, id, :fixed) {
      best = distance(ledger.regressions.at(chosen).loss.units, loss.units)
      other = distance(ledger.regressions.at(id).loss.units, loss.units)
      best < other or (best == other and is_no_older(ledger, chosen, id))
    }
  }
}

// The baseline follows a confirmed loss, a credited speedup or a recurrence. Otherwise only enough
// fast nights in a row move it.
spec fn moves_baseline(
  was: Ledger,
  now: Ledger,
  owner: Id<Benchmark>,
  time: Time,
  policy: Policy,
) -> Bool {
  baseline = was.benchmarks.at(owner).baseline
  benchmark = now.benchmarks.at(owner)

  if any id: Id<Regression> { sets_baseline(was, now, id) } {
    every id: Id<Regression> {
      if sets_baseline(was, now, id) {
        regression = now.regressions.at(id)
        if is_credited(was, now, id) {
          follows_credit(was.benchmarks.at(owner), benchmark, time, policy)
        } else {
          regression.before == baseline
            and benchmark.is_settled_at(baseline.units + regression.loss.units)
        }
      }
    }
  } else {
    counts_fast_nights(was.benchmarks.at(owner), benchmark, time, policy)
  }
}

// The regression has just been confirmed, credited or reopened.
spec fn sets_baseline(was: Ledger, now: Ledger, id: Id<Regression>) -> Bool {
  is_changed(was, now, id) and now.regressions.at(id).stage is :confirmed | :fixed | :recurred
}

spec fn is_standing(ledger: Ledger, benchmark: Id<Benchmark>, id: Id<Regression>) -> Bool {
  ledger.links.owner_of(id) == benchmark
    and ledger.regressions.at(id).stage is :confirmed | :recurred
}

// A benchmark has a healthy time and a count exactly while it has a standing regression.
spec fn has_health_while_standing(ledger: Ledger) -> Bool {
  every owner: Id<Benchmark> {
    if ledger.benchmarks.has(owner) {
      (ledger.benchmarks.at(owner).health is not none)
        == any id: Id<Regression> { is_standing(ledger, owner, id) }
    }
  }
}

// The regression has just been fixed, and its benchmark has nothing standing now.
spec fn is_last_fix(was: Ledger, now: Ledger, owner: Id<Benchmark>, id: Id<Regression>) -> Bool {
  is_standing(was, owner, id)
    and is_in_stage(now, owner, id, :fixed)
    and now.benchmarks.at(owner).health is none
}

// The time before a confirmation or a recurrence becomes the healthy time, unless that's lower.
// Otherwise it stays as it is, with its count, for as long as there is one.
spec fn moves_healthy_time(was: Ledger, now: Ledger, owner: Id<Benchmark>) -> Bool {
  health = now.benchmarks.at(owner).health else return true
  earlier = was.benchmarks.at(owner).health

  if any id: Id<Regression> { is_taken_as_real(was, now, id) } {
    before = was.benchmarks.at(owner).baseline
    health.time == min(before, earlier?.time else before) and health.nights == 0
  } else {
    earlier == health
  }
}

// Returns the ledger as it is between the two halves of `record`.
fn compared(ledger: Ledger, night: Date, benchmark: Str, time: Time, policy: Policy) -> Ledger {
  var halfway = copy ledger
  _ = halfway.compare(night, benchmark, time, policy)
  halfway
}

spec fn is_last_healthy_night(benchmark: Benchmark, time: Time, policy: Policy) -> Bool {
  benchmark.health is some(health)
    and policy.is_healthy(time, health.time)
    and health.nights + 1 >= policy.nights_to_confirm
}

spec fn is_cleared(was: Regression, now: Regression, night: Date) -> Bool {
  is_closed_with(was, now, :cleared, Event { night, change: :cleared, remaining: 0 })
}

// The last healthy night clears all that's standing in its benchmark, and any other is counted or
// restarts the count. Nothing else changes.
spec fn is_judged(
  was: Ledger,
  now: Ledger,
  owner: Id<Benchmark>,
  night: Date,
  time: Time,
  policy: Policy,
) -> Bool {
  if not was.benchmarks.has(owner) or not now.benchmarks.has(owner) { return false }
  earlier = was.benchmarks.at(owner)
  later = now.benchmarks.at(owner)
  is_last = is_last_healthy_night(earlier, time, policy)

  changes_within(was, now, owner)
    and is_same_but_health(earlier, later)
    and (if earlier.health is some(health) and not is_last {
      nights = if policy.is_healthy(time, health.time) { health.nights + 1 } else { 0 }
      later.health is some(counted) and counted.time == health.time and counted.nights == nights
    } else {
      later.health is none
    })
    and every id: Id<Regression> {
      if is_last and is_standing(was, owner, id) {
        is_cleared(was.regressions.at(id), now.regressions.at(id), night)
      } else {
        identical(now.regressions.get(id), was.regressions.get(id))
      }
    }
}

// Nothing is added or removed, no night is recorded, and other benchmarks are left alone.
spec fn changes_within(was: Ledger, now: Ledger, owner: Id<Benchmark>) -> Bool {
  identical(now.links, was.links)
    and has_same_ids(was.regressions, now.regressions)
    and leaves_other_benchmarks(was, now, owner)
    and now.benchmarks.get(owner)?.last_night == was.benchmarks.get(owner)?.last_night
}

spec fn has_same_ids(was: IdMap<Regression>, now: IdMap<Regression>) -> Bool {
  now.size() == was.size() and every id: Id<Regression> {
    now.has(id) == was.has(id) and if was.has(id) { now.position_of(id) == was.position_of(id) }
  }
}

spec fn leaves_other_benchmarks(was: Ledger, now: Ledger, owner: Id<Benchmark>) -> Bool {
  (every name: Text { now.benchmarks.find(name) == was.benchmarks.find(name) })
    and identical(now.earlier_names, was.earlier_names)
    and every id: Id<Benchmark> {
      if id != owner { identical(now.benchmarks.get(id), was.benchmarks.get(id)) }
    }
}

spec fn is_same_but_health(a: Benchmark, b: Benchmark) -> Bool {
  a.baseline == b.baseline and a.last_night == b.last_night and a.fast_run == b.fast_run
}

spec fn is_no_older(ledger: Ledger, a: Id<Regression>, b: Id<Regression>) -> Bool {
  ledger.regressions.position_of(a) >= ledger.regressions.position_of(b)
}

spec fn distance(a: Int, b: Int) -> Int { max(a - b, b - a) }
