// Comparing one night's result with its baseline, which detects, confirms, dismisses, credits and
// reopens regressions.

part of ledger

// Compares a result with its benchmark's baseline, which is all of `record` but the clearing.
// rules/compare.stet spells out each of its claims.
fn Ledger.compare(
  edit self,
  night: Date,
  benchmark: Str,
  time: Time,
  policy: Policy,
) -> Id<Benchmark> fails OutOfOrder {
  spec known = (old self).find(benchmark)

  claim fails == (known is some(id) and night <= (old @benchmarks).at(id).last_night)
  claim if fails { identical(self, old self) }
  claim if succeeds {
    @find(benchmark) == result and @benchmarks.at(result).last_night == night
  }

  claim if known is none { starts_benchmark(old self, self, benchmark, time) }
  claim opens_only_slowdowns(old self, self, known, night, time, policy)
  claim if succeeds { confirms_what_lasts(old self, self, known, time, policy) }
  claim recurs_once(old self, self, known, night, time, policy)
  claim if succeeds { credits_fairly(old self, self, known, time, policy) }
  claim notes_each_change(old self, self, night, time, policy)
  claim if succeeds and known is some(owner) {
    hides_no_slowdown(old self, self, owner, time, policy)
  }

  claim if succeeds and known is some(owner) { moves_baseline(old self, self, owner, time, policy) }
  claim if succeeds and known is some(owner) { moves_healthy_time(old self, self, owner) }
  claim is_unhealthy_if_real(old self, self, known, time, policy)
  claim only_moves_forward(old self, self) and leaves_final_alone(old self, self)
  claim clears_nothing(old self, self)
  claim leaves_the_rest(old self, self, benchmark)

  id = @find(benchmark) else {
    return @benchmarks.add(benchmark, Benchmark { baseline: time, last_night: night }) else never
  }

  last_night = @benchmarks.at(id).last_night
  if night <= last_night { fail OutOfOrder { benchmark, night, last_night } }
  @benchmarks.at(id).last_night = night

  if @find_detected(id) is some(detected) {
    // `follow_up` makes its claims about the ledger with its new last night, and ours are about the
    // one before that. These two steps say that the date makes no difference to what recurs.
    prove has_fixed(self, id) == has_fixed(old self, id)
    prove every other: Id<Regression> {
      is_recurrence(self, other, time, policy) == is_recurrence(old self, other, time, policy)
    }

    @follow_up(id, detected, night, time, policy)

    // These two carry its claim on the one that recurs back to `old self`, for `recurs_once` and
    // `notes_each_change`.
    prove every other: Id<Regression> {
      if other != detected and is_changed(old self, self, other) {
        is_recurrence(old self, detected, time, policy)
          and takes_over(old self, self, other, detected, night)
      }
    }

    prove every other: Id<Regression> {
      if other != detected and is_changed(old self, self, other) {
        is_noted((old @regressions).at(other), @regressions.at(other), night, none)
      }
    }

    if @find_detected(id) is not none { return id }
  }

  baseline = @benchmarks.at(id).baseline
  if policy.is_significant(time - baseline, baseline) {
    spec followed = self
    opened = @regressions.add(Regression.detect(night, baseline, time - baseline))
    @links.put(id, opened)
    @benchmarks.at(id).fast_run = none

    // The new regression leaves the others alone, so what `follow_up` did to them still holds.
    prove every other: Id<Regression> {
      if (old @regressions).has(other) {
        identical(@regressions.get(other), followed.regressions.get(other))
      }
    }
  } else if @find_recovered(id, time, policy) is some(recovered) {
    @credit(id, recovered, night, time, policy)
  } else {
    @benchmarks.at(id).track_uncredited(time, policy)
  }

  id
}

// Repeats, confirms or dismisses the benchmark's detected regression. If the benchmark also has a
// fixed one, that recurs in place of a confirmation.
fn Ledger.follow_up(
  edit self,
  benchmark: Id<Benchmark>,
  detected: Id<Regression>,
  night: Date,
  time: Time,
  policy: Policy,
) {
  proved require @benchmarks.has(benchmark) and is_in_stage(self, benchmark, detected, :detected)
  spec was = (old @regressions).at(detected)
  spec earlier = (old @benchmarks).at(benchmark)

  claim changes_within(old self, self, benchmark)
  claim is_follow_up(was, @regressions.at(detected), time, policy, has_fixed(old self, benchmark))
  claim if not is_recurrence(old self, detected, time, policy) {
    is_noted(was, @regressions.at(detected), night, none)
  }

  claim if is_last_slow_night(was, time, policy) {
    @benchmarks.at(benchmark).is_settled_at(was.before.units + @regressions.at(detected).loss.units)
      and @benchmarks.at(benchmark).health
        == Health { time: min(was.before, earlier.health?.time else was.before) }
  } else {
    @benchmarks.at(benchmark) == earlier
  }

  claim every id: Id<Regression> {
    if id != detected and is_changed(old self, self, id) {
      is_recurrence(old self, detected, time, policy)
        and takes_over(old self, self, id, detected, night)
        and is_noted((old @regressions).at(id), @regressions.at(id), night, none)
    }
  }

  claim if is_recurrence(old self, detected, time, policy) {
    any fixed: Id<Regression> { takes_over(old self, self, fixed, detected, night) }
  }

  claim if is_recurrence(old self, detected, time, policy) {
    total_loss(self)
      == total_loss(old self)
        - (old @regressions).at(detected).remaining.units
        + @regressions.at(detected).loss.units
  }

  before = @regressions.at(detected).before
  verdict = @regressions.at(detected).verdict(time, policy)
  if verdict is :lasted(loss) and @find_fixed(benchmark, loss) is some(fixed) {
    number = @number_of(fixed)
    @regressions.change(fixed, it => it.recur(night, before, loss))
    @regressions.change(detected, it => it.dismiss_as_recurrence(night, loss, number))
  } else {
    @regressions.change(detected, it => it.follow_up(night, verdict))
  }

  if verdict is :lasted(loss) {
    @benchmarks.at(benchmark).settle_at(before + loss)
    @benchmarks.at(benchmark).lower_healthy_time(before)
  }
}

// Credits the fall from the benchmark's baseline to `time` against one of its regressions.
fn Ledger.credit(
  edit self,
  benchmark: Id<Benchmark>,
  recovered: Id<Regression>,
  night: Date,
  time: Time,
  policy: Policy,
) {
  proved require may_be_credited(self, benchmark, recovered, time, policy)
  proved require every id: Id<Regression> { not is_in_stage(self, benchmark, id, :detected) }
  spec was = (old @regressions).at(recovered)
  spec earlier = (old @benchmarks).at(benchmark)

  claim changes_within(old self, self, benchmark)
  claim every id: Id<Regression> {
    if id != recovered { identical(@regressions.get(id), (old @regressions).get(id)) }
  }

  claim is_fair_credit(was, @regressions.at(recovered), earlier.baseline.units - time.units, policy)
  claim is_noted(was, @regressions.at(recovered), night, none)
  claim follows_credit(earlier, @benchmarks.at(benchmark), time, policy)
  claim if @benchmarks.at(benchmark).health is some(health) { earlier.health == health }

  baseline = @benchmarks.at(benchmark).baseline
  @regressions.change(recovered, it => it.credit(night, baseline, time, policy))
  if @regressions.standing_among(@links.members_of(benchmark)).is_empty() {
    @benchmarks.at(benchmark).settle_after_last_fix(time, policy)
  } else {
    @benchmarks.at(benchmark).settle_at(time)
  }
}

// Chooses the fixed regression whose loss was nearest to this one, and then the newest.
fn Ledger.find_fixed(self, benchmark: Id<Benchmark>, loss: Time) -> Id<Regression>? {
  claim if result is some(chosen) { is_nearest_fixed(self, benchmark, chosen, loss) }
  claim if result is none {
    every id: Id<Regression> { not is_in_stage(self, benchmark, id, :fixed) }
  }

  @links.members_of(benchmark)
    .filter(id => @regressions.at(id).stage == :fixed)
    .min_by(id => ((@regressions.at(id).loss - loss).abs(), -@number_of(id)))
}

// Chooses the one regression that `time` is credited against: one that it fixes if there is one,
// then the nearest in size, and then the newest.
fn Ledger.find_recovered(
  self,
  benchmark: Id<Benchmark>,
  time: Time,
  policy: Policy,
) -> Id<Regression>? {
  require @benchmarks.has(benchmark)
  claim if result is some(chosen) { is_best_credit(self, benchmark, chosen, time, policy) }
  claim if result is none {
    every id: Id<Regression> { not may_be_credited(self, benchmark, id, time, policy) }
  }

  baseline = @benchmarks.at(benchmark).baseline
  candidates = @links.members_of(benchmark)
    .filter(id => @regressions.at(id).recovery(baseline, time, policy) is not none)

  candidates.min_by(id => {
    regression = @regressions.at(id)
    is_partial = regression.recovery(baseline, time, policy) is some(:partial(_))
    (is_partial, (baseline - time - regression.remaining).abs(), -@number_of(id))
  })
}

fn Ledger.find_detected(self, benchmark: Id<Benchmark>) -> Id<Regression>? {
  claim if result is some(found) { is_in_stage(self, benchmark, found, :detected) }
  claim if result is none {
    every id: Id<Regression> { not is_in_stage(self, benchmark, id, :detected) }
  }

  @links.members_of(benchmark).first_where(id => @regressions.at(id).stage == :detected)
}
