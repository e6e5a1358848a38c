// What's true of every ledger, and of every change to one. None of this runs.

part of ledger

// A detected regression is measured from its benchmark's baseline, and its slowdown is to a time
// that a result could have. That benchmark has no fast nights counted, and no other that's
// detected.
spec fn has_sound_detections(ledger: Ledger) -> Bool {
  every id: Id<Regression> {
    if ledger.links.owner_of(id) is some(owner) and ledger.regressions.at(id).stage == :detected {
      detected = ledger.regressions.at(id)

      detected.before == ledger.benchmarks.at(owner).baseline
        and detected.before.units + detected.loss.units <= Int.max_value()
        and ledger.benchmarks.at(owner).fast_run is none
        and every other: Id<Regression> {
          if other != id and ledger.links.owner_of(other) == owner {
            ledger.regressions.at(other).stage != :detected
          }
        }
    }
  }
}

// A benchmark has a healthy time and a count exactly while it has a standing regression.
spec fn has_health_while_standing(ledger: Ledger) -> Bool {
  every owner: Id<Benchmark> {
    if ledger.benchmarks.has(owner) {
      (ledger.benchmarks.at(owner).health is not none)
        == any id: Id<Regression> { is_standing(ledger, owner, id) }
    }
  }
}

// Every regression keeps its number and its benchmark, and has a stage that may follow its last.
spec fn only_moves_forward(was: Ledger, now: Ledger) -> Bool {
  every id: Id<Regression> {
    if was.regressions.has(id) {
      now.regressions.has(id)
        and now.regressions.by_id.position_of(id) == was.regressions.by_id.position_of(id)
        and now.links.owner_of(id) == was.links.owner_of(id)
        and may_become(was.regressions.at(id).stage, now.regressions.at(id).stage)
    }
  }
}

spec fn leaves_final_alone(was: Ledger, now: Ledger) -> Bool {
  every id: Id<Regression> {
    if was.regressions.get(id)?.stage is some(:cleared | :accepted) { not is_changed(was, now, id) }
  }
}
