// Compares the package with a plain model of the rules in README.md and NOTES.md. The model works
// in whole picoseconds, and calls none of the package's code.
import grants
import random
import regressions { Ledger, Nanoseconds, Policy }
import system { FakeDisk }
import time { Date }

with Fs, Disk, FileInfo, FileControl = FakeDisk.new()

data Slowdown { stage: Text, before: Int, loss: Int, remaining: Int, nights: Int = 1 }
data Model { baseline: Int, fast_times: List<Int> = [], slowdowns: List<Slowdown> = [] }

fn is_large(change: Int, baseline: Int) -> Bool { change * 100 > baseline * 5 }

fn Slowdown.is_near(self, a: Int, b: Int) -> Bool {
  (a - b).abs() * 100 <= @loss * 10 or (a - b).abs() * 100 <= @before * 2
}

fn Model.newest_first(self) -> List<Int> { List.filled_by(@slowdowns.size, at => at).reversed() }

fn Model.rebase(edit self, time: Int) {
  @baseline = time
  @fast_times = []
}

fn Model.record(edit self, time: Int) {
  if @slowdowns.find_where(slowdown => slowdown.stage == "detected") is some(at) {
    was = copy @slowdowns[at]
    loss = min(was.loss, time - @baseline)
    if not is_large(loss, @baseline) {
      @slowdowns[at] = Slowdown { ..was, stage: "dismissed", remaining: 0 }
    } else {
      @slowdowns[at] = Slowdown { ..was, loss, remaining: loss, nights: was.nights + 1 }
      if was.nights + 1 < 3 { return }
      @slowdowns[at].stage = "confirmed"
      @rebase(@baseline + loss)
    }
  }

  if is_large(time - @baseline, @baseline) { return @slow_down(time) }
  if @credit(time) { return @rebase(time) }
  if is_large(@baseline - time, @baseline) { @fast_times.push(time) } else { @fast_times = [] }
  if @fast_times.size == 3 { @rebase(@fast_times.sorted()[2]) }
}

fn Model.slow_down(edit self, time: Int) {
  loss = time - @baseline
  slowdown = Slowdown { stage: "detected", before: @baseline, loss, remaining: loss }
  fixed = @newest_first().filter(at => @slowdowns[at].stage == "fixed")
  if fixed.sorted_by(at => (@slowdowns[at].loss - loss).abs()).first() is some(at) {
    @slowdowns[at] = Slowdown { ..slowdown, stage: "recurred" }
    @rebase(time)
  } else {
    @slowdowns.push(slowdown)
    @fast_times = []
  }
}

fn Model.credit(edit self, time: Int) -> Bool {
  speedup = @baseline - time
  if speedup <= 0 { return false }

  nearest_first = @newest_first()
    .filter(at => @slowdowns[at].stage is "confirmed" | "recurred")
    .sorted_by(at => (@slowdowns[at].remaining - speedup).abs())

  for at in nearest_first {
    was = copy @slowdowns[at]
    is_real = is_large(speedup, @baseline) or was.is_near(time, was.before)
    if is_real and was.is_near(speedup, was.remaining) {
      @slowdowns[at] = Slowdown { ..was, stage: "fixed", remaining: 0 }
      return true
    }
  }

  for at in nearest_first {
    if is_large(speedup, @baseline) and speedup < @slowdowns[at].remaining {
      @slowdowns[at].remaining -= speedup
      return true
    }
  }

  false
}

// A benchmark stays at a level for a few nights. Few levels make losses and speedups meet, and the
// offsets fall on either side of the thresholds and tolerances.
type Name = parse | render
type Level = Int where 0 <= it <= 6
type Offset = Int where -6 <= it <= 6
type Nights = Int where 1 <= it <= 4
data Spell { name: Name, level: Level, offset: Offset, nights: Nights }

// Returns a result for each night, as a benchmark's name and its picoseconds.
fn results_of(spells: [Spell]) -> List<(Text, Int)> {
  spells.flat_map(spell => {
    time = [800, 1000, 1060, 1200, 1400, 1500, 2000][spell.level] + 10 * spell.offset
    List.filled(spell.nights, (copy spell.name.name, time))
  })
}

fn expect_same(ledger: Ledger, models: Map<Text, Model>) {
  for name, model in models {
    entries = ledger.entries().filter(entry => entry.benchmark == name)
    expect ledger.baseline(name)?.units == model.baseline
    expect entries.map(it => "{it.stage} {it.before.units} {it.loss.units} {it.remaining.units}")
      == model.slowdowns.map(it => "{it.stage} {it.before} {it.loss} {it.remaining}")
  }

  open = models.values()
    .flat_map(model => model.slowdowns.filter(it => it.stage is not "fixed" | "dismissed"))
  expect ledger.open_regressions().size == open.size
  expect ledger.unrecovered().units == open.sum(it => it.remaining)
}

fn record_in(edit models: Map<Text, Model>, name: Str, time: Int) {
  if edit models.get(name) is some(model) { return model.record(time) }
  models[name] = Model { baseline: time }
}

test "the ledger agrees with the model after every night" (spells: List<Spell>) {
  var ledger = Ledger.new(), models = Map<Text, Model>()
  for day, (name, time) in results_of(spells) {
    ledger.record(Date.from_day_number(day), name, Nanoseconds.units(time))
    record_in(edit models, name, time)
    expect_same(ledger, models)
  }
}

test "so does a ledger that's saved and read back between nights" (spells: [Spell; 6]) {
  folder = grants.fake_folder()
  var models = Map<Text, Model>()
  for day, (name, time) in results_of(spells) {
    folder.save("{Date.from_day_number(day)}.csv", "benchmark,nanoseconds\n{name},{time}e-3\n")
    record_in(edit models, name, time)
    expect_same(regressions.update(folder), models)
  }
}

test "a long history agrees too" (seed: u64) {
  var rng = random.new(seed), ledger = Ledger.new(), models = Map<Text, Model>()
  spells = List.filled_by(100, _ => {
    Spell { name: :parse, level: rng.below(7), offset: rng.below(13) - 6, nights: rng.below(4) + 1 }
  })

  for day, (name, time) in results_of(spells) {
    ledger.record(Date.from_day_number(day), name, Nanoseconds.units(time))
    record_in(edit models, name, time)
  }

  expect_same(ledger, models)
}

// This doesn't use the model. It's what the team would want, whatever the rules are.
type Noise = Int where -9 <= it <= 9
type Loss = Int where 70 <= it <= 5_000

test "a real slowdown and its fix are found through noise of under 1%" (
  loss: Loss,
  noise: [Noise; 15],
) {
  var ledger = Ledger.new()
  for day, offset in noise {
    time = if 5 <= day < 10 { 1000 + loss + offset } else { 1000 + offset }
    ledger.record(Date.from_day_number(day), "parse", Nanoseconds(time))
    if day == 9 {
      expect ledger.entries().map(entry => entry.stage) == [:confirmed]
    }
  }

  expect ledger.entries().map(entry => entry.stage) == [:fixed]
}
