// The terms for the claims on a ledger's answers, and the lemmas behind them. None of this runs.

part of ledger

// The entries are the ledger's regressions, all of them and in order, with every part as it is.
spec fn lists_regressions(entries: [Entry], ledger: Ledger) -> Bool {
  entries.size == ledger.regressions.size() and every at, entry in entries {
    id = ledger.regressions.id_at(at)
    regression = ledger.regressions.values[at]

    entry.number == at + 1
      and ledger.links.owner_of(id) == ledger.benchmarks.find(entry.benchmark)
      and entry.stage == regression.stage
      and entry.before == regression.before
      and entry.loss == regression.loss
      and entry.remaining == regression.remaining
      and entry.history == regression.history
  }
}

// The open regressions, each once and sorted by number, are what filtering all of them gives.
proof fn open_ids_have_one_order(ledger: Ledger, ids: [Id<Regression>]) {
  spec all = ledger.regressions.ids()
  spec expected = all.filter(id => ledger.regressions.at(id).stage.is_open)

  require is_permutation(ids, ledger.open.keys())
  require ids.sorted((a, b) => not is_no_older(ledger, a, b))

  claim ids == expected

  prove every id in ids { ledger.regressions.has(id) }
  prove every at, id in all { ledger.regressions.position_of(id) == at }
  prove all.strictly_sorted((a, b) => not is_no_older(ledger, a, b))
  prove expected.strictly_sorted((a, b) => not is_no_older(ledger, a, b))
  prove ids.all_distinct(id => id)
  prove ids.strictly_sorted((a, b) => not is_no_older(ledger, a, b))
  prove every id in ids { expected.has(id) }
  prove every id in expected { ids.has(id) }
  same_members_sorted(ids, expected, (a, b) => not is_no_older(ledger, a, b))
}

// It's the same whether the open ones are picked out before their entries are made, or after.
proof fn open_entries_agree(ledger: Ledger, ids: [Id<Regression>]) {
  require every id in ids { ledger.regressions.has(id) }
  claim ids.filter(id => ledger.regressions.at(id).stage.is_open).map(id => ledger.entry(id))
    == ids
      .map(id => ledger.entry(id))
      .filter(entry => entry.stage is :detected | :confirmed | :recurred)

  if ids.size > 0 { open_entries_agree(ledger, ids[..ids.size - 1]) }
}

proof fn open_ids_have_the_total(ledger: Ledger) {
  spec all = ledger.regressions.ids()

  claim total_loss(ledger) == all
    .filter(id => ledger.regressions.at(id).stage.is_open)
    .sum(id => ledger.regressions.at(id).remaining.units)

  closed_add_nothing(ledger, all)
  prove all.map(id => ledger.regressions.at(id).remaining.units)
    == ledger.regressions.values.map(regression => regression.remaining.units)
}

proof fn closed_add_nothing(ledger: Ledger, ids: [Id<Regression>]) {
  require every id in ids { ledger.regressions.has(id) }
  claim ids
      .filter(id => ledger.regressions.at(id).stage.is_open)
      .sum(id => ledger.regressions.at(id).remaining.units)
    == ids.sum(id => ledger.regressions.at(id).remaining.units)

  if ids.size > 0 { closed_add_nothing(ledger, ids[..ids.size - 1]) }
}
