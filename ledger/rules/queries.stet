// The terms for the claims on a ledger's answers, and the lemmas behind them. None of this runs.

part of ledger

// The entries are the ledger's regressions, all of them and in order, with every part as it is.
spec fn lists_regressions(entries: [Entry], ledger: Ledger) -> Bool {
  entries.size == ledger.regressions.by_id.size() and every at, entry in entries {
    id = ledger.regressions.by_id.id_at(at)
    regression = ledger.regressions.by_id.values[at]

    entry.number == at + 1
      and ledger.links.owner_of(id) == ledger.benchmarks.find(entry.benchmark)
      and entry.stage == regression.stage
      and entry.before == regression.before
      and entry.loss == regression.loss
      and entry.remaining == regression.remaining
      and entry.history == regression.history
  }
}

// It's the same whether the open ones are picked out before their entries are made, or after.
proof fn open_entries_agree(ledger: Ledger, ids: [Id<Regression>]) {
  require every id in ids { ledger.regressions.has(id) }
  claim ids.filter(id => ledger.regressions.at(id).stage.is_open).map(id => ledger.entry(id))
    == ids
      .map(id => ledger.entry(id))
      .filter(entry => entry.stage is :detected | :confirmed | :recurred)

  if ids.size > 0 { open_entries_agree(ledger, ids[..ids.size - 1]) }
}

proof fn open_ids_have_the_total(ledger: Ledger) {
  spec all = ledger.regressions.by_id.ids()

  claim total_loss(ledger) == all
    .filter(id => ledger.regressions.at(id).stage.is_open)
    .sum(id => ledger.regressions.at(id).remaining.units)

  closed_add_nothing(ledger, all)
  prove all.map(id => ledger.regressions.at(id).remaining.units)
    == ledger.regressions.by_id.values.map(regression => regression.remaining.units)
}

proof fn closed_add_nothing(ledger: Ledger, ids: [Id<Regression>]) {
  require every id in ids { ledger.regressions.has(id) }
  claim ids
      .filter(id => ledger.regressions.at(id).stage.is_open)
      .sum(id => ledger.regressions.at(id).remaining.units)
    == ids.sum(id => ledger.regressions.at(id).remaining.units)

  if ids.size > 0 { closed_add_nothing(ledger, ids[..ids.size - 1]) }
}
