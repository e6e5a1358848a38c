// Accepting a regression that the team has chosen to live with.

part of ledger

pub data NotAccepted { number: Int, problem: AcceptProblem }

NotAccepted is Shown {
  fn text(self) -> LogLine { "regression {@number} {@problem.message}" }
}

pub table AcceptProblem | message: LogLine {
  unknown_number        | "isn't in the ledger"
  closed                | "is already closed"
  blank_reason          | "can't be accepted without a reason"
}

// Closes an open regression that no speedup is going to fix, and notes why in its history.
pub fn Ledger.accept(edit self, number: Int, reason: Str) fails NotAccepted {
  spec chosen = numbered(old self, number)

  // No ledger makes it crash, whatever file it was loaded from.
  claim never panics

  claim match refusal_of(old self, number, reason) {
    some(expected) => fails NotAccepted(e) and e.number == number and e.problem == expected
    none => succeeds
  }

  claim if fails { identical(self, old self) }

  // Exactly its remaining loss comes off the total, and no other regression changes.
  claim if succeeds {
    chosen is some(id)
      and total_loss(self) == total_loss(old self) - (old @regressions).at(id).remaining.units
  }

  claim every id: Id<Regression> {
    if chosen != id { identical(@regressions.get(id), (old @regressions).get(id)) }
  }

  claim if succeeds and chosen is some(id) and @links.owner_of(id) is some(owner) {
    night = (old @benchmarks).at(owner).last_night
    line = Event { night, change: :accepted, remaining: 0, reason }
    is_closed_with((old @regressions).at(id), @regressions.at(id), :accepted, line)
  }

  claim if succeeds and chosen is some(id) and @links.owner_of(id) is some(owner) {
    allows_for((old @regressions).at(id), old self, self, owner)
  }

  claim if chosen is some(id) and @links.owner_of(id) is some(owner) {
    leaves_other_benchmarks(old self, self, owner)
  }

  if not 1 <= number <= @regressions.by_id.size() {
    fail NotAccepted { number, problem: :unknown_number }
  }

  id = @regressions.by_id.id_at(number - 1)
  regression = @regressions.at(id)
  if not regression.stage.is_open { fail NotAccepted { number, problem: :closed } }
  if reason.is_blank() { fail NotAccepted { number, problem: :blank_reason } }

  owner = @links.owner_of(id) else never
  edit benchmark = @benchmarks.at(owner)
  if regression.stage == :detected { benchmark.settle_at(regression.before + regression.loss) }

  @regressions.change(id, it => it.accept(benchmark.last_night, reason))
  standing = @regressions.standing_among(@links.members_of(owner))

  // This is the list that `allows_for` adds up, in its words.
  prove standing == @links.members_of(owner)
    .filter(other => @regressions.at(other).stage is :confirmed | :recurred)

  if standing.is_empty() {
    benchmark.health = none
  } else {
    // So the sum can't panic, and isn't negative, as `raise_healthy_time` requires.
    prove every other in standing {
      @regressions.has(other) and @regressions.at(other).remaining.units >= 0
    }

    benchmark.raise_healthy_time(
      standing.sum(other => i128(@regressions.at(other).remaining.units))
    )
  }
}
