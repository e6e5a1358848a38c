// Taking a ledger apart to save it, and rebuilding one that was saved.

part of ledger

pub data BadEntry { number: Int, reason: EntryProblem }

BadEntry is Shown {
  fn text(self) -> LogLine { "regression {@number} {@reason.message}" }
}

pub table EntryProblem | message: LogLine {
  misnumbered          | "is out of sequence"
  unknown_benchmark    | "names a benchmark that isn't in the ledger"
  wrong_remaining      | "has a remaining loss that doesn't fit its stage or its loss"
  off_baseline         | "is detected, but isn't measured from its benchmark's baseline"
  fast_nights_counted  | "is detected, but its benchmark has fast nights counted"
  second_detected      | "is detected, but so is another of its benchmark's"
  too_slow             | "is detected, but its loss and the time before it add up to too long a time"
}

pub data BadEarlierName { name: Text, reason: EarlierNameProblem }

BadEarlierName is Shown {
  fn text(self) -> LogLine { "the earlier name {@name} {@reason.message}" }
}

pub table EarlierNameProblem | message: LogLine {
  unknown_benchmark          | "is for a benchmark that isn't in the ledger"
  in_use                     | "is also a benchmark's present name"
}

internal fn Ledger.benchmarks_by_name(self) -> Map<Text, Benchmark> {
  claim lists_benchmarks(result, self)
  claim every name: Text {
    (result.get(name)?.health is not none)
      == @entries().any(entry => entry.benchmark == name and entry.stage.is_standing)
  }

  Map.of(@benchmarks.by_id.ids(), id => (copy @benchmarks.name_of(id), @benchmarks.at(id)))
}

// Returns the present name for each earlier one.
internal fn Ledger.earlier_names(self) -> Map<Text, Text> {
  claim lists_earlier_names(result, self)

  var earlier_names = Map<Text, Text>()
  for name, id in @earlier_names { earlier_names[name] = @benchmarks.name_of(id) }
  earlier_names
}

// Rebuilds a ledger from its `benchmarks_by_name`, its `entries` and its `earlier_names`.
internal fn Ledger.restore(
  benchmarks: Map<Text, Benchmark>,
  entries: [Entry],
  earlier_names: Map<Text, Text>,
) -> Ledger fails BadEntry | BadEarlierName {
  claim if succeeds { lists_regressions(entries, result) }
  claim if succeeds { lists_all_but_health(benchmarks, result) }
  claim if succeeds { lists_earlier_names(earlier_names, result) }
  claim if succeeds {
    every name: Text {
      if result.benchmarks.find(name) is some(id) {
        has_restored_health(result, id, benchmarks.get(name)?.health)
      }
    }
  }

  var ledger = Ledger.new()
  for name, benchmark in benchmarks {
    _ = ledger.benchmarks.add(name, Benchmark { ..benchmark, health: none })
  }

  for at, entry in entries {
    invariant lists_regressions(entries[..at], ledger) and lists_all_but_health(benchmarks, ledger)

    spec earlier = ledger
    ledger.restore_entry(entry)

    // An entry changes no name, so the benchmarks and the earlier entries are still listed rightly.
    prove every name: Text {
      ledger.benchmarks.find(name) == earlier.benchmarks.find(name)
    }

    // This is the first half of the invariant, for the next pass.
    prove lists_regressions(entries[..at + 1], ledger)
  }

  ids = ledger.benchmarks.by_id.ids()
  for at, id in ids {
    invariant every done in ids[..at] {
      ledger.benchmarks.has(done)
        and has_restored_health(
          ledger,
          done,
          benchmarks.get(ledger.benchmarks.name_of(done))?.health,
        )
    }

    ledger.restore_health(id, benchmarks.get(ledger.benchmarks.name_of(id))?.health)
  }

  ledger.restore_earlier_names(earlier_names)
  ledger
}

fn Ledger.restore_entry(edit self, entry: Entry) fails BadEntry {
  Entry { number, benchmark, stage, before, loss, remaining, history } = entry
  if number != @regressions.by_id.size() + 1 { fail BadEntry { number, reason: :misnumbered } }
  owner = @benchmarks.find(benchmark) else fail BadEntry { number, reason: :unknown_benchmark }
  regression = Regression.restore(stage, before, loss, remaining, history)
    else fail BadEntry { number, reason: :wrong_remaining }

  if stage == :detected {
    Benchmark { baseline, fast_run, .. } = @benchmarks.at(owner)
    if before != baseline { fail BadEntry { number, reason: :off_baseline } }
    if fast_run is not none { fail BadEntry { number, reason: :fast_nights_counted } }
    if @find_detected(owner) is not none { fail BadEntry { number, reason: :second_detected } }
    if before.checked_add(loss) is none { fail BadEntry { number, reason: :too_slow } }
  }

  id = @regressions.add(regression)
  @links.put(owner, id)
  if stage.is_standing { @benchmarks.at(owner).lower_healthy_time(before) }
}

// Gives a benchmark with standing regressions the health that was saved for it. An earlier version
// saved none, so then its healthy time is the lowest before any of its standing or fixed ones.
fn Ledger.restore_health(edit self, benchmark: Id<Benchmark>, saved: Health?) {
  require @benchmarks.has(benchmark)
  claim has_restored_health(self, benchmark, saved)
  claim identical(@regressions, old @regressions) and changes_within(old self, self, benchmark)
  claim is_same_but_health((old @benchmarks).at(benchmark), @benchmarks.at(benchmark))

  if @benchmarks.at(benchmark).health is none { return }
  @benchmarks.at(benchmark).health = saved else {
    lowest = @links.members_of(benchmark)
        .filter(id => @regressions.at(id).stage.is_standing or @regressions.at(id).stage == :fixed)
        .min_by(id => @regressions.at(id).before)
      else never
    Health { time: @regressions.at(lowest).before }
  }
}

fn Ledger.restore_earlier_names(edit self, earlier_names: Map<Text, Text>) fails BadEarlierName {
  claim if succeeds and (old @earlier_names).is_empty() { lists_earlier_names(earlier_names, self) }

  for name, present in earlier_names {
    if @benchmarks.find(name) is not none { fail BadEarlierName { name, reason: :in_use } }
    id = @benchmarks.find(present) else fail BadEarlierName { name, reason: :unknown_benchmark }
    @earlier_names[name] = id
  }
}
