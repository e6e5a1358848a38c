// The questions that a caller can ask of a ledger.

part of ledger

// A regression as callers see it. Its number counts from 1, and never changes.
pub data Entry {
  number: Int,
  benchmark: Text,
  stage: Stage,
  before: Time,
  loss: Time,
  remaining: Nanoseconds,
  history: List<Event>,
}

pub data TotalTooLarge {}

TotalTooLarge is Shown {
  fn text(self) -> LogLine {
    "the losses add up to more than Nanoseconds can hold, about 106 days"
  }
}

// Returns the time that the benchmark's next result will be compared with.
pub fn Ledger.baseline(self, benchmark: Str) -> Time? {
  claim match @find(benchmark) {
    some(id) => result == @benchmarks.at(id).baseline
    none => result is none
  }

  @benchmarks.at(try @find(benchmark)).baseline
}

// Returns the time that the benchmark has to get back to, or none if it has no regression that's
// confirmed or recurred.
pub fn Ledger.healthy_time(self, benchmark: Str) -> Time? {
  claim match @find(benchmark) {
    some(id) => result == @benchmarks.at(id).health?.time
    none => result is none
  }

  @benchmarks.at(try @find(benchmark)).health?.time
}

// Returns every regression, open or not, in the order they were detected.
pub fn Ledger.entries(self) -> List<Entry> {
  claim lists_regressions(result, self)

  @regressions.by_id.ids().map(id => @entry(id))
}

fn Ledger.entry(self, id: Id<Regression>) -> Entry {
  require @regressions.has(id)

  owner = @links.owner_of(id) else never
  Regression { stage, before, loss, remaining, history } = @regressions.at(id)
  number = @number_of(id)
  Entry { number, benchmark: @benchmarks.name_of(owner), stage, before, loss, remaining, history }
}

// Returns the regressions that are detected, confirmed or recurred, in the order they were
// detected.
pub fn Ledger.open_regressions(self) -> List<Entry> {
  claim result == @entries().filter(entry => entry.stage is :detected | :confirmed | :recurred)

  proof open_entries_agree(self, @regressions.by_id.ids())
  @regressions.open_ids().map(id => @entry(id))
}

// Returns the loss that remains in all the open regressions.
pub fn Ledger.unrecovered(self) -> Nanoseconds fails TotalTooLarge {
  spec total = total_loss(self)

  claim fails == (total > Int.max_value())
  claim if succeeds { result.units == total }

  proof open_ids_have_the_total(self)
  total_remaining(@regressions.open_ids().map(id => @regressions.at(id).remaining))
}

fn total_remaining(losses: [Nanoseconds]) -> Nanoseconds fails TotalTooLarge {
  proved require every loss in losses { loss >= 0 }
  claim fails == (losses.sum(loss => loss.units) > Int.max_value())
  claim if succeeds { result.units == losses.sum(loss => loss.units) }

  var total: Nanoseconds = 0
  for loss in losses { total = total.checked_add(loss) else fail TotalTooLarge {} }
  total
}
