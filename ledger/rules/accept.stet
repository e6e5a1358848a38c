// The terms for the claims on an acceptance. None of this runs.

part of ledger

spec fn numbered(ledger: Ledger, number: Int) -> Id<Regression>? {
  if 1 <= number <= ledger.regressions.by_id.size() {
    ledger.regressions.by_id.id_at(number - 1)
  } else {
    none
  }
}

spec fn refusal_of(ledger: Ledger, number: Int, reason: Str) -> AcceptProblem? {
  id = numbered(ledger, number) else return :unknown_number
  if ledger.regressions.at(id).stage is not :detected | :confirmed | :recurred { return :closed }
  if reason.is_blank() { :blank_reason } else { none }
}

// The benchmark's baseline and healthy time allow for the regression that has been accepted.
spec fn allows_for(accepted: Regression, was: Ledger, now: Ledger, owner: Id<Benchmark>) -> Bool {
  earlier = was.benchmarks.at(owner)
  later = now.benchmarks.at(owner)
  standing_loss = now.links.members_of(owner)
    .filter(id => now.regressions.at(id).stage is :confirmed | :recurred)
    .sum(id => now.regressions.at(id).remaining.units)

  later.last_night == earlier.last_night
    and (if accepted.stage == :detected {
      later.is_settled_at(earlier.baseline.units + accepted.loss.units)
    } else {
      is_same_but_health(earlier, later)
    })
    and if later.health is some(health) {
      earlier.health is some(counted)
        and health.nights == counted.nights
        and health.time.units == max(counted.time.units, later.baseline.units - standing_loss)
    }
}
