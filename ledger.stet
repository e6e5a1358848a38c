// A ledger of benchmarks and their regressions. Each job has a part in ledger/, and the terms for
// its claims are under the same name in ledger/rules/. One night's rules start in record.stet.

part ledger/rules/always, ledger/rules/common
part ledger/record, ledger/rules/record
part ledger/compare, ledger/rules/compare
part ledger/accept, ledger/rules/accept
part ledger/rename, ledger/rules/rename
part ledger/queries, ledger/rules/queries
part ledger/restore, ledger/rules/restore

must only panic explicitly

import idmap { Groups, Id, IdMap, NamedIdMap }
import time { Date }
import ./benchmark { Benchmark, Health, counts_fast_nights, follows_credit }
import ./lifecycle {
  Event, Regression, Stage, deserves_credit, falls_short, is_closed_with, is_fair_credit,
  is_follow_up, is_last_slow_night, is_noted, may_become,
}
import ./policy { Nanoseconds, Policy, Time }
import ./regression_map { RegressionMap }

pub type Ledger {
  benchmarks: NamedIdMap<Text, Benchmark> = NamedIdMap.new(),
  // The names that benchmarks had before they were renamed, which still mean them.
  earlier_names: Map<Text, Id<Benchmark>> = Map(),
  regressions: RegressionMap = RegressionMap.new(),
  links: Groups<Benchmark, Regression> = Groups.new(),
}
  claim @links.joins(@benchmarks.by_id, @regressions.by_id)
  claim every id: Id<Regression> {
    if @regressions.has(id) { @links.owner_of(id) is not none }
  }
  claim every name, id in @earlier_names { @benchmarks.has(id) and @benchmarks.find(name) is none }
  claim has_sound_detections(self)
  claim has_health_while_standing(self)
  claim every pub method { only_moves_forward(old self, self) }
  claim every pub method { leaves_final_alone(old self, self) }
  // A name that means a benchmark goes on meaning that one.
  claim every pub method {
    every name: Text {
      if (old self).find(name) is some(id) { @find(name) == id }
    }
  }

pub fn Ledger.new() -> Ledger { Ledger {} }

// Returns the benchmark that has this name, or had it earlier.
fn Ledger.find(self, name: Str) -> Id<Benchmark>? {
  claim every id: Id<Benchmark> {
    (result == id) == (@benchmarks.find(name) == id or @earlier_names.get(name) == id)
  }

  @benchmarks.find(name) else @earlier_names.get(name)
}

fn Ledger.number_of(self, id: Id<Regression>) -> Int {
  require @regressions.has(id)

  @regressions.by_id.position_of(id) + 1
}
