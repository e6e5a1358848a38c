// The terms that several jobs' claims share. None of this runs.

part of ledger

spec fn is_in_stage(
  ledger: Ledger,
  benchmark: Id<Benchmark>?,
  id: Id<Regression>,
  stage: Stage,
) -> Bool {
  ledger.links.owner_of(id) is some(owner)
    and benchmark == owner
    and ledger.regressions.at(id).stage == stage
}

spec fn is_standing(ledger: Ledger, benchmark: Id<Benchmark>, id: Id<Regression>) -> Bool {
  ledger.links.owner_of(id) == benchmark
    and ledger.regressions.at(id).stage is :confirmed | :recurred
}

// Returns the picoseconds that remain in all the regressions.
spec fn total_loss(ledger: Ledger) -> Int {
  ledger.regressions.by_id.values.sum(regression => regression.remaining.units)
}

spec fn is_changed(was: Ledger, now: Ledger, id: Id<Regression>) -> Bool {
  was.regressions.has(id) and not identical(now.regressions.get(id), was.regressions.get(id))
}

// Nothing is added or removed, no night is recorded, and other benchmarks are left alone.
spec fn changes_within(was: Ledger, now: Ledger, owner: Id<Benchmark>) -> Bool {
  identical(now.links, was.links)
    and has_same_ids(was.regressions.by_id, now.regressions.by_id)
    and leaves_other_benchmarks(was, now, owner)
    and now.benchmarks.get(owner)?.last_night == was.benchmarks.get(owner)?.last_night
}

spec fn has_same_ids(was: IdMap<Regression>, now: IdMap<Regression>) -> Bool {
  now.size() == was.size() and every id: Id<Regression> {
    now.has(id) == was.has(id) and if was.has(id) { now.position_of(id) == was.position_of(id) }
  }
}

spec fn leaves_other_benchmarks(was: Ledger, now: Ledger, owner: Id<Benchmark>) -> Bool {
  (every name: Text { now.benchmarks.find(name) == was.benchmarks.find(name) })
    and identical(now.earlier_names, was.earlier_names)
    and every id: Id<Benchmark> {
      if id != owner { identical(now.benchmarks.get(id), was.benchmarks.get(id)) }
    }
}

spec fn is_same_but_health(a: Benchmark, b: Benchmark) -> Bool {
  a.baseline == b.baseline and a.last_night == b.last_night and a.fast_run == b.fast_run
}
