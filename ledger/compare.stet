// Comparing one night's result with its baseline, which detects, confirms, dismisses, credits and
// reopens regressions.

part of ledger

// Compares a result with its benchmark's baseline, which is all of `record` but the clearing.
fn Ledger.compare(
  edit self,
  night: Date,
  benchmark: Str,
  time: Time,
  policy: Policy,
) -> Id<Benchmark> fails OutOfOrder {
  spec known = (old self).find(benchmark)

  claim fails == (known is some(id) and night <= (old @benchmarks).at(id).last_night)
  claim if fails { identical(self, old self) }
  claim if succeeds {
    @find(benchmark) == result and @benchmarks.at(result).last_night == night
  }

  // One slow night confirms nothing, and neither does another benchmark's.
  claim every id: Id<Regression> {
    if @regressions.has(id) and not (old @regressions).has(id) {
      @regressions.at(id).stage == :detected
    }
  }

  claim every id: Id<Regression> {
    if (old @regressions).get(id) is some(was) and not identical(@regressions.at(id), was) {
      @links.owner_of(id) == known
        and if was.stage == :detected {
          (@regressions.at(id).stage != :dismissed or is_recurrence(old self, id, time, policy))
            == policy.is_significant(time - was.before, was.before)
        }
    }
  }

  // Whatever the rules are, a slowdown is only taken as real once it has repeated, and for no more
  // than any of its nights showed.
  claim every id: Id<Regression> {
    if is_taken_as_real(old self, self, id) {
      any detected: Id<Regression> {
        is_in_stage(old self, known, detected, :detected)
          and has_lasted((old @regressions).at(detected), @regressions.at(id), time, policy)
      }
    }
  }

  // A regression is confirmed on the night that the policy says, and no sooner.
  claim every id: Id<Regression> {
    if is_changed(old self, self, id) and (old @regressions).at(id).stage == :detected {
      can_recur = has_fixed(old self, known)
      is_follow_up((old @regressions).at(id), @regressions.at(id), time, policy, can_recur)
    }
  }

  // On that night a fixed regression recurs instead, if there is one, and at no other time.
  claim every id: Id<Regression> {
    if is_changed(old self, self, id) and is_recurrence(old self, id, time, policy) {
      any fixed: Id<Regression> { takes_over(old self, self, fixed, id, night) }
    }
  }

  claim every fixed: Id<Regression> {
    if is_reopened(old self, self, fixed) {
      any id: Id<Regression> {
        is_recurrence(old self, id, time, policy) and takes_over(old self, self, fixed, id, night)
      }
    }
  }

  claim every a: Id<Regression>, b: Id<Regression> {
    if is_reopened(old self, self, a) and is_reopened(old self, self, b) { a == b }
  }

  // Whichever regression ends up with it, a slowdown that recurs is in the total exactly once.
  claim if known is some(owner) {
    every id: Id<Regression> {
      if is_changed(old self, self, id) and is_recurrence(old self, id, time, policy) {
        total_loss(self)
          == total_loss(old self)
            - (old @regressions).at(id).remaining.units
            + slowdown_seen(old self, self, owner, time, policy)
      }
    }
  }

  // No result passes a detected regression by.
  claim if succeeds {
    every id: Id<Regression> {
      if is_in_stage(old self, known, id, :detected) { is_changed(old self, self, id) }
    }
  }

  // Only a real slowdown opens a regression, and only one, with exactly that loss.
  claim every id: Id<Regression> {
    if is_opened(old self, self, id) { is_right_opening(self, known, id, night, time, policy) }
  }

  claim every a: Id<Regression>, b: Id<Regression> {
    if is_opened(old self, self, a) and is_opened(old self, self, b) { a == b }
  }

  // A history tells of every change, and of nothing else. `takes_over` has a recurrence's line.
  claim every id: Id<Regression> {
    if is_changed(old self, self, id) and not is_recurrence(old self, id, time, policy) {
      is_noted((old @regressions).at(id), @regressions.at(id), night, none)
    }
  }

  // A speedup is credited fairly, and only once.
  claim every id: Id<Regression> {
    if is_credited(old self, self, id) {
      known is some(owner)
        and is_fair_credit(
          (old @regressions).at(id),
          @regressions.at(id),
          (old @benchmarks).at(owner).baseline.units - time.units,
          policy,
        )
    }
  }

  claim every a: Id<Regression>, b: Id<Regression> {
    if is_credited(old self, self, a) and is_credited(old self, self, b) { a == b }
  }

  // A speedup that deserves credit gets it, and the regression that fits it best is chosen.
  claim if succeeds {
    every id: Id<Regression> {
      if may_be_credited(old self, known, id, time, policy) {
        any chosen: Id<Regression> { is_credited(old self, self, chosen) }
      }
    }
  }

  claim every chosen: Id<Regression> {
    if is_credited(old self, self, chosen) { is_best_credit(old self, known, chosen, time, policy) }
  }

  // A slowdown is either detected or taken as real.
  claim if succeeds and known is some(owner) {
    baseline = (old @benchmarks).at(owner).baseline
    if policy.is_significant(time - baseline, baseline) {
      any id: Id<Regression> {
        is_in_stage(self, owner, id, :detected)
          or (is_standing(self, owner, id) and is_taken_as_real(old self, self, id))
      }
    }
  }

  // An older regression doesn't hide a new slowdown. What the last fix fell short by is left for
  // the next night to detect.
  claim if succeeds and known is some(owner) {
    baseline = @benchmarks.at(owner).baseline
    if policy.is_significant(time - baseline, baseline) {
      any id: Id<Regression> {
        is_in_stage(self, owner, id, :detected) or is_last_fix(old self, self, owner, id)
      }
    }
  }

  // The baseline starts as the first result, and only moves by the rules.
  claim if known is none {
    @baseline(benchmark) == time and identical(@regressions, old @regressions)
  }

  claim if known is none and @find(benchmark) is some(id) { @benchmarks.at(id).fast_run is none }

  claim if succeeds and known is some(owner) { moves_baseline(old self, self, owner, time, policy) }

  // It clears nothing, and moves nothing backward.
  claim only_moves_forward(old self, self) and leaves_final_alone(old self, self)
  claim every id: Id<Regression> {
    if @regressions.get(id)?.stage == :cleared { (old @regressions).get(id)?.stage == :cleared }
  }

  // The night of a confirmation or a recurrence isn't healthy.
  claim every id: Id<Regression> {
    if is_taken_as_real(old self, self, id) {
      known is some(owner)
        and @benchmarks.at(owner).health is some(health)
        and not policy.is_healthy(time, health.time)
    }
  }

  // Only a confirmation or a recurrence sets the healthy time. A credit leaves it, and the count.
  claim if succeeds and known is some(owner) { moves_healthy_time(old self, self, owner) }

  // Other benchmarks are left alone, and nothing is renamed.
  claim identical(@earlier_names, old @earlier_names)
  claim every name: Text {
    if name != benchmark { @benchmarks.find(name) == (old @benchmarks).find(name) }
  }

  claim if known is not none { @find(benchmark) == known }
  claim every id: Id<Benchmark> {
    if (old @benchmarks).has(id) and known != id {
      identical(@benchmarks.get(id), (old @benchmarks).get(id))
    }
  }

  // Whatever the rules are, a night that's no slower than the baseline never adds to a loss.
  claim if known is some(owner) and time <= (old @benchmarks).at(owner).baseline {
    every id: Id<Regression> {
      if @regressions.get(id) is some(now) {
        (old @regressions).get(id) is some(was) and now.remaining <= was.remaining
      }
    }
  }

  id = @find(benchmark) else {
    return @benchmarks.add(benchmark, Benchmark { baseline: time, last_night: night }) else never
  }

  last_night = @benchmarks.at(id).last_night
  if night <= last_night { fail OutOfOrder { benchmark, night, last_night } }
  @benchmarks.at(id).last_night = night

  if @find_detected(id) is some(detected) {
    prove has_fixed(self, id) == has_fixed(old self, id)
    prove every other: Id<Regression> {
      is_recurrence(self, other, time, policy) == is_recurrence(old self, other, time, policy)
    }

    @follow_up(id, detected, night, time, policy)
    prove every other: Id<Regression> {
      if other != detected and is_changed(old self, self, other) {
        is_recurrence(old self, detected, time, policy)
          and takes_over(old self, self, other, detected, night)
      }
    }

    prove every other: Id<Regression> {
      if other != detected and is_changed(old self, self, other) {
        is_noted((old @regressions).at(other), @regressions.at(other), night, none)
      }
    }

    if @find_detected(id) is not none { return id }
  }

  baseline = @benchmarks.at(id).baseline
  if policy.is_significant(time - baseline, baseline) {
    spec followed = self
    opened = @regressions.add(Regression.detect(night, baseline, time - baseline))
    @links.put(id, opened)
    @benchmarks.at(id).fast_run = none
    prove every other: Id<Regression> {
      if (old @regressions).has(other) {
        identical(@regressions.get(other), followed.regressions.get(other))
      }
    }
  } else if @find_recovered(id, time, policy) is some(recovered) {
    @credit(id, recovered, night, time, policy)
  } else {
    @benchmarks.at(id).track_uncredited(time, policy)
  }

  id
}

// Repeats, confirms or dismisses the benchmark's detected regression. If the benchmark also has a
// fixed one, that recurs in place of a confirmation.
fn Ledger.follow_up(
  edit self,
  benchmark: Id<Benchmark>,
  detected: Id<Regression>,
  night: Date,
  time: Time,
  policy: Policy,
) {
  proved require @benchmarks.has(benchmark) and is_in_stage(self, benchmark, detected, :detected)
  spec was = (old @regressions).at(detected)
  spec earlier = (old @benchmarks).at(benchmark)

  claim changes_within(old self, self, benchmark)
  claim is_follow_up(was, @regressions.at(detected), time, policy, has_fixed(old self, benchmark))
  claim if not is_recurrence(old self, detected, time, policy) {
    is_noted(was, @regressions.at(detected), night, none)
  }

  claim if is_last_slow_night(was, time, policy) {
    @benchmarks.at(benchmark).is_settled_at(was.before.units + @regressions.at(detected).loss.units)
      and @benchmarks.at(benchmark).health
        == Health { time: min(was.before, earlier.health?.time else was.before) }
  } else {
    @benchmarks.at(benchmark) == earlier
  }

  claim every id: Id<Regression> {
    if id != detected and is_changed(old self, self, id) {
      is_recurrence(old self, detected, time, policy)
        and takes_over(old self, self, id, detected, night)
        and is_noted((old @regressions).at(id), @regressions.at(id), night, none)
    }
  }

  claim if is_recurrence(old self, detected, time, policy) {
    any fixed: Id<Regression> { takes_over(old self, self, fixed, detected, night) }
  }

  claim if is_recurrence(old self, detected, time, policy) {
    total_loss(self)
      == total_loss(old self)
        - (old @regressions).at(detected).remaining.units
        + @regressions.at(detected).loss.units
  }

  before = @regressions.at(detected).before
  verdict = @regressions.at(detected).verdict(time, policy)
  if verdict is :lasted(loss) and @find_fixed(benchmark, loss) is some(fixed) {
    number = @number_of(fixed)
    @regressions.change(fixed, it => it.recur(night, before, loss))
    @regressions.change(detected, it => it.dismiss_as_recurrence(night, loss, number))
  } else {
    @regressions.change(detected, it => it.follow_up(night, verdict))
  }

  if verdict is :lasted(loss) {
    @benchmarks.at(benchmark).settle_at(before + loss)
    @benchmarks.at(benchmark).lower_healthy_time(before)
  }
}

// Credits the fall from the benchmark's baseline to `time` against one of its regressions.
fn Ledger.credit(
  edit self,
  benchmark: Id<Benchmark>,
  recovered: Id<Regression>,
  night: Date,
  time: Time,
  policy: Policy,
) {
  proved require may_be_credited(self, benchmark, recovered, time, policy)
  proved require every id: Id<Regression> { not is_in_stage(self, benchmark, id, :detected) }
  spec was = (old @regressions).at(recovered)
  spec earlier = (old @benchmarks).at(benchmark)

  claim changes_within(old self, self, benchmark)
  claim every id: Id<Regression> {
    if id != recovered { identical(@regressions.get(id), (old @regressions).get(id)) }
  }

  claim is_fair_credit(was, @regressions.at(recovered), earlier.baseline.units - time.units, policy)
  claim is_noted(was, @regressions.at(recovered), night, none)
  claim follows_credit(earlier, @benchmarks.at(benchmark), time, policy)
  claim if @benchmarks.at(benchmark).health is some(health) { earlier.health == health }

  baseline = @benchmarks.at(benchmark).baseline
  @regressions.change(recovered, it => it.credit(night, baseline, time, policy))
  if @regressions.standing_among(@links.members_of(benchmark)).is_empty() {
    @benchmarks.at(benchmark).settle_after_last_fix(time, policy)
  } else {
    @benchmarks.at(benchmark).settle_at(time)
  }
}

// Chooses the fixed regression whose loss was nearest to this one, and then the newest.
fn Ledger.find_fixed(self, benchmark: Id<Benchmark>, loss: Time) -> Id<Regression>? {
  claim if result is some(chosen) { is_nearest_fixed(self, benchmark, chosen, loss) }
  claim if result is none {
    every id: Id<Regression> { not is_in_stage(self, benchmark, id, :fixed) }
  }

  @links.members_of(benchmark)
    .filter(id => @regressions.at(id).stage == :fixed)
    .min_by(id => ((@regressions.at(id).loss - loss).abs(), -@number_of(id)))
}

// Chooses the one regression that `time` is credited against: one that it fixes if there is one,
// then the nearest in size, and then the newest.
fn Ledger.find_recovered(
  self,
  benchmark: Id<Benchmark>,
  time: Time,
  policy: Policy,
) -> Id<Regression>? {
  require @benchmarks.has(benchmark)
  claim if result is some(chosen) { is_best_credit(self, benchmark, chosen, time, policy) }
  claim if result is none {
    every id: Id<Regression> { not may_be_credited(self, benchmark, id, time, policy) }
  }

  baseline = @benchmarks.at(benchmark).baseline
  candidates = @links.members_of(benchmark)
    .filter(id => @regressions.at(id).recovery(baseline, time, policy) is not none)

  candidates.min_by(id => {
    regression = @regressions.at(id)
    is_partial = regression.recovery(baseline, time, policy) == :partial
    (is_partial, (baseline - time - regression.remaining).abs(), -@number_of(id))
  })
}

fn Ledger.find_detected(self, benchmark: Id<Benchmark>) -> Id<Regression>? {
  claim if result is some(found) { is_in_stage(self, benchmark, found, :detected) }
  claim if result is none {
    every id: Id<Regression> { not is_in_stage(self, benchmark, id, :detected) }
  }

  @links.members_of(benchmark).first_where(id => @regressions.at(id).stage == :detected)
}
