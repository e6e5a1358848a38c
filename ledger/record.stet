// Recording one night's result. It's compared with the baseline, as compare.stet says, and then
// judged healthy or not.

part of ledger

pub data OutOfOrder { benchmark: Text, night: Date, last_night: Date }

OutOfOrder is Shown {
  fn text(self) -> LogLine {
    "{@benchmark} can't take a result for {@night}, since it already has one for {@last_night}"
  }
}

// Records what a benchmark took on a night. Its first result becomes its baseline.
pub fn Ledger.record(edit self, night: Date, benchmark: Str, time: Time, policy: Policy = Policy {})
    fails OutOfOrder {
  spec known = (old self).find(benchmark)

  claim fails == (known is some(id) and night <= (old @benchmarks).at(id).last_night)
  claim if fails { identical(self, old self) }

  // The result is judged after the other rules, and that's all that happens.
  claim if succeeds {
    @find(benchmark) is some(owner)
      and is_judged(
        compared(old self, night, benchmark, time, policy),
        self,
        owner,
        night,
        time,
        policy,
      )
  }

  claim clears_only_when_healthy(old self, self, known, time, policy)
  claim if succeeds and known is some(owner) {
    counts_healthy_nights((old @benchmarks).at(owner), @benchmarks.at(owner), time, policy)
  }

  // These three are about harm, whatever the rules are.
  claim if succeeds {
    keeps_what_is_newly_real(old self, compared(old self, night, benchmark, time, policy), self)
  }

  claim if succeeds and known is some(owner) {
    is_open_if_slow(old self, self, owner, time, policy)
  }

  claim if known is some(owner) { last_fix_hides_nothing(old self, self, owner, policy) }

  id = @compare(night, benchmark, time, policy)
  spec halfway = self

  // This is the ledger that the claims call `compared`.
  prove identical(halfway, compared(old self, night, benchmark, time, policy))

  // A night that clears didn't confirm or reopen anything, so what it clears was standing already,
  // and its count is the one that it started with. The claims on clearing rest on these two steps.
  prove if is_last_healthy_night(@benchmarks.at(id), time, policy) {
    known == id
      and @benchmarks.at(id).health == (old @benchmarks).at(id).health
      and every other: Id<Regression> { not is_taken_as_real(old self, self, other) }
  }

  prove every other: Id<Regression> {
    if is_last_healthy_night(@benchmarks.at(id), time, policy) and is_standing(self, id, other) {
      is_standing(old self, id, other)
    }
  }

  @judge_health(id, night, time, policy)

  // What the comparison detected or took as real is still open, which `is_open_if_slow` needs.
  prove every other: Id<Regression> {
    if is_in_stage(halfway, id, other, :detected)
        or (is_standing(halfway, id, other) and is_taken_as_real(old self, halfway, other)) {
      @links.members_of(id).has(other) and @regressions.at(other).stage.is_open
    }
  }
}

// Counts a healthy result, and clears the benchmark's standing regressions once it's had enough.
fn Ledger.judge_health(
  edit self,
  benchmark: Id<Benchmark>,
  night: Date,
  time: Time,
  policy: Policy,
) {
  proved require @benchmarks.has(benchmark)
  claim is_judged(old self, self, benchmark, night, time, policy)
  claim if not is_last_healthy_night((old @benchmarks).at(benchmark), time, policy) {
    identical(@regressions, old @regressions)
  }

  health = @benchmarks.at(benchmark).health else return
  if not policy.is_healthy(time, health.time) {
    @benchmarks.at(benchmark).health = Health { ..health, nights: 0 }
  } else if health.nights < policy.nights_to_confirm - 1 {
    @benchmarks.at(benchmark).health = Health { ..health, nights: health.nights + 1 }
  } else {
    standing = @regressions.standing_among(@links.members_of(benchmark))
    for at, id in standing {
      invariant has_same_ids(old @regressions.by_id, @regressions.by_id)
      invariant every other: Id<Regression> {
        if standing[..at].has(other) {
          is_cleared((old @regressions).at(other), @regressions.at(other), night)
        } else {
          identical(@regressions.get(other), (old @regressions).get(other))
        }
      }

      @regressions.change(id, it => it.clear(night))
    }

    @benchmarks.at(benchmark).health = none
  }
}
