// A ledger's regressions, and which of them are open. Only `add` and `change` can alter either.

must only panic explicitly

import idmap { Id, IdMap }
import ./lifecycle { Regression }

pub type RegressionMap {
  pub readonly by_id: IdMap<Regression> = IdMap.new(),
  // Most regressions are closed, so questions about the open ones start here.
  open: Set<Id<Regression>> = Set(),
}
  claim every id: Id<Regression> {
    @open.has(id) == (@by_id.has(id) and @by_id.at(id).stage.is_open)
  }

pub fn RegressionMap.new() -> RegressionMap { RegressionMap {} }

pub inline fn RegressionMap.has(self, id: Id<Regression>) -> Bool { @by_id.has(id) }

pub inline fn RegressionMap.get(self, id: Id<Regression>) -> read Regression? { @by_id.get(id) }

pub inline fn RegressionMap.at(self, id: Id<Regression>) -> read Regression {
  require @has(id)

  @by_id.at(id)
}

pub inline fn RegressionMap.add(edit self, take regression: Regression) -> Id<Regression> {
  is_open = regression.stage.is_open
  id = @by_id.add(regression)
  if is_open { @open.add(id) }
  id
}

// Calls `step` with the regression, which it may open or close.
pub inline fn RegressionMap.change(edit self, id: Id<Regression>, step: fn(edit Regression)) {
  require @has(id)

  edit regression = @by_id.at(id)
  was_open = regression.stage.is_open
  step(edit regression)
  if regression.stage.is_open == was_open { return }
  if was_open { @open.swap_remove(id) } else { @open.add(id) }
}

pub fn RegressionMap.standing_among(self, ids: [Id<Regression>]) -> List<Id<Regression>> {
  proved require every id in ids { @has(id) }

  ids.filter(id => @at(id).stage.is_standing)
}

// Returns the open ones in the order they were added.
pub fn RegressionMap.open_ids(self) -> List<Id<Regression>> {
  claim result == @by_id.ids().filter(id => @at(id).stage.is_open)

  ids = @open.keys().sorted_by(id => @by_id.position_of(id))
  proof open_ids_have_one_order(self, ids)
  ids
}

// The open regressions, each once and sorted by position, are what filtering all of them gives.
proof fn open_ids_have_one_order(map: RegressionMap, ids: [Id<Regression>]) {
  spec all = map.by_id.ids()
  spec expected = all.filter(id => map.at(id).stage.is_open)

  require is_permutation(ids, map.open.keys())
  require ids.sorted((a, b) => is_older(map, a, b))

  claim ids == expected

  prove every id in ids { map.has(id) }
  prove every at, id in all { map.by_id.position_of(id) == at }
  prove all.strictly_sorted((a, b) => is_older(map, a, b))
  prove expected.strictly_sorted((a, b) => is_older(map, a, b))
  prove ids.all_distinct(id => id)
  prove ids.strictly_sorted((a, b) => is_older(map, a, b))
  prove every id in ids { expected.has(id) }
  prove every id in expected { ids.has(id) }
  same_members_sorted(ids, expected, (a, b) => is_older(map, a, b))
}

spec fn is_older(map: RegressionMap, a: Id<Regression>, b: Id<Regression>) -> Bool {
  map.by_id.position_of(a) < map.by_id.position_of(b)
}
