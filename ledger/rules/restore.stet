// The terms for the claims on saving and rebuilding a ledger. None of this runs.

part of ledger

spec fn lists_benchmarks(benchmarks: Map<Text, Benchmark>, ledger: Ledger) -> Bool {
  every name: Text {
    match ledger.benchmarks.find(name) {
      some(id) => benchmarks.get(name) == ledger.benchmarks.at(id)
      none => not benchmarks.has(name)
    }
  }
}

spec fn lists_all_but_health(benchmarks: Map<Text, Benchmark>, ledger: Ledger) -> Bool {
  every name: Text {
    match ledger.benchmarks.find(name) {
      some(id) =>
        benchmarks.get(name) is some(saved) and is_same_but_health(saved, ledger.benchmarks.at(id))
      none => not benchmarks.has(name)
    }
  }
}

// It has exactly the earlier names, each with its benchmark's present name.
spec fn lists_earlier_names(earlier_names: Map<Text, Text>, ledger: Ledger) -> Bool {
  every name: Text {
    match ledger.earlier_names.get(name) {
      some(id) => earlier_names.get(name) is some(present) and ledger.benchmarks.find(present) == id
      none => not earlier_names.has(name)
    }
  }
}

// If the benchmark has a health, it's the one that was saved, or else an estimate with no count.
spec fn has_restored_health(ledger: Ledger, owner: Id<Benchmark>, saved: Health?) -> Bool {
  health = ledger.benchmarks.get(owner)?.health else return true
  if saved is not none { return saved == health }
  health.nights == 0 and is_lowest_before(ledger, owner, health.time)
}

// Of the benchmark's standing and fixed regressions, one has this time before it, and none a lower.
spec fn is_lowest_before(ledger: Ledger, owner: Id<Benchmark>, time: Time) -> Bool {
  (any id: Id<Regression> {
    was_real(ledger, owner, id) and ledger.regressions.at(id).before == time
  })
    and every id: Id<Regression> {
      if was_real(ledger, owner, id) { time <= ledger.regressions.at(id).before }
    }
}

spec fn was_real(ledger: Ledger, owner: Id<Benchmark>, id: Id<Regression>) -> Bool {
  is_standing(ledger, owner, id) or is_in_stage(ledger, owner, id, :fixed)
}
