// Compares the package with a plain model of the rules in README.md and NOTES.md. The model works
// in whole picoseconds, and calls none of the package's code.
import grants
import random { Rng }
import regressions {
  Entry, Ledger, Nanoseconds, NotAccepted, NotRenamed, Percent, Policy, RenameProblem,
}
import system { FakeDisk }
import time { Date }

with Fs, Disk, FileInfo, FileControl = FakeDisk.new()

data Slowdown {
  number: Int,
  stage: Text,
  before: Int,
  loss: Int,
  remaining: Int,
  nights: Int = 1,
  history: List<Text> = [],
}

data Model {
  baseline: Int,
  last_night: Date,
  fast_times: List<Int> = [],
  slowdowns: List<Slowdown> = [],
  healthy_time: Int? = none,
  healthy_nights: Int = 0,
  // Every name that it's been given, in order. The first is its key among the models.
  names: List<Text>,
}

// One benchmark's result on a night, and the policy that it's recorded under.
data Run { night: Date, name: Text, time: Int, policy: Policy }

// A percentage is in hundredths.
fn Run.is_large(self, change: Int, baseline: Int) -> Bool {
  change * 10_000 > baseline * @policy.threshold.units
}

fn Run.is_healthy(self, healthy_time: Int) -> Bool {
  (@time - healthy_time) * 10_000 <= healthy_time * @policy.noise.units
}

fn Slowdown.is_near(self, a: Int, b: Int, policy: Policy) -> Bool {
  miss = (a - b).abs() * 10_000
  miss <= @remaining * policy.tolerance.units or miss <= @before * policy.noise.units
}

fn Model.newest_first(self) -> List<Int> { List.filled_by(@slowdowns.size, at => at).reversed() }

fn Model.rebase(edit self, time: Int) {
  @baseline = time
  @fast_times = []
}

fn Model.note(edit self, at: Int, run: Run, change: Str) {
  @slowdowns[at].history.push("{run.night} {change} {@slowdowns[at].remaining}")
}

fn Model.standing(self) -> List<Int> {
  @newest_first().filter(at => @slowdowns[at].stage is "confirmed" | "recurred")
}

fn Model.record(edit self, run: Run, next_number: Int) {
  @last_night = run.night
  @apply_usual_rules(run, next_number)
  if @healthy_time is some(healthy) {
    @healthy_nights = if run.is_healthy(healthy) { @healthy_nights + 1 } else { 0 }
  }

  if @healthy_nights >= run.policy.nights_to_confirm {
    for at in @standing() {
      @slowdowns[at].stage = "cleared"
      @slowdowns[at].remaining = 0
      @note(at, run, "cleared")
    }
  }

  @forget_unless_standing()
}

fn Model.forget_unless_standing(edit self) {
  if @standing().is_empty() {
    @healthy_time = none
    @healthy_nights = 0
  }
}

fn Model.apply_usual_rules(edit self, run: Run, next_number: Int) {
  if @slowdowns.find_where(slowdown => slowdown.stage == "detected") is some(at) {
    was = copy @slowdowns[at]
    if not run.is_large(run.time - @baseline, @baseline) {
      @slowdowns[at] = Slowdown { ..was, stage: "dismissed", remaining: 0 }
      @note(at, run, "dismissed")
    } else {
      loss = min(was.loss, run.time - @baseline)
      @slowdowns[at] = Slowdown { ..was, loss, remaining: loss, nights: was.nights + 1 }
      if was.nights + 1 < run.policy.nights_to_confirm { return @note(at, run, "repeated") }
      @confirm_or_recur(at, run)
      @healthy_time = min(@baseline, @healthy_time else @baseline)
      @rebase(@baseline + loss)
    }
  }

  if run.is_large(run.time - @baseline, @baseline) { return @slow_down(run, next_number) }
  if @credit(run) {
    healthy = @healthy_time else panic("one was standing")
    is_short = @standing().is_empty() and not run.is_healthy(healthy)
    return @rebase(if is_short { healthy } else { run.time })
  }

  if not run.is_large(@baseline - run.time, @baseline) { return @rebase(@baseline) }
  @fast_times.push(run.time)
  if @fast_times.size >= run.policy.nights_to_confirm {
    @rebase(@fast_times.sorted().reversed()[0])
  }
}

fn Model.confirm_or_recur(edit self, detected: Int, run: Run) {
  loss = @slowdowns[detected].loss
  fixed = @newest_first().filter(at => @slowdowns[at].stage == "fixed")
  if fixed.sorted_by(at => (@slowdowns[at].loss - loss).abs()).first() is some(at) {
    was = copy @slowdowns[at]
    @slowdowns[at] = Slowdown { ..was, stage: "recurred", before: @baseline, loss, remaining: loss }
    @note(at, run, "recurred")
    @slowdowns[detected].stage = "dismissed"
    @slowdowns[detected].remaining = 0
    @note(detected, run, "dismissed as {was.number}")
  } else {
    @slowdowns[detected].stage = "confirmed"
    @note(detected, run, "confirmed")
  }
}

fn Model.slow_down(edit self, run: Run, number: Int) {
  loss = run.time - @baseline
  @slowdowns.push(Slowdown { number, stage: "detected", before: @baseline, loss, remaining: loss })
  @note(@slowdowns.size - 1, run, "detected")
  @fast_times = []
}

fn Model.credit(edit self, run: Run) -> Bool {
  speedup = @baseline - run.time
  if speedup <= 0 { return false }

  nearest_first = @standing().sorted_by(at => (@slowdowns[at].remaining - speedup).abs())

  for at in nearest_first {
    was = copy @slowdowns[at]
    is_real = run.is_large(speedup, @baseline) or was.is_near(run.time, was.before, run.policy)
    if is_real and was.is_near(speedup, was.remaining, run.policy) {
      @slowdowns[at] = Slowdown { ..was, stage: "fixed", remaining: 0 }
      @note(at, run, "fixed")
      return true
    }
  }

  for at in nearest_first {
    if run.is_large(speedup, @baseline) and speedup < @slowdowns[at].remaining {
      @slowdowns[at].remaining -= speedup
      @note(at, run, "partly_recovered")
      return true
    }
  }

  false
}

fn Model.accept(edit self, at: Int, reason: Str) {
  was = copy @slowdowns[at]
  if was.stage == "detected" { @rebase(@baseline + was.loss) }
  @slowdowns[at] = Slowdown { ..was, stage: "accepted", remaining: 0 }
  @slowdowns[at].history.push("{@last_night} accepted for {reason} 0")
  if @healthy_time is some(healthy) {
    @healthy_time = max(healthy, @baseline - @standing().sum(other => @slowdowns[other].remaining))
  }

  @forget_unless_standing()
}

// Returns whether there was an open regression with this number.
fn accept_in(edit models: Map<Text, Model>, number: Int, reason: Str) -> Bool {
  for _, edit model in models {
    at = model.slowdowns.find_where(slowdown => slowdown.number == number) else continue
    if model.slowdowns[at].stage is not "detected" | "confirmed" | "recurred" { return false }
    model.accept(at, reason)
    return true
  }

  false
}

fn record_in(edit models: Map<Text, Model>, run: Run) {
  next_number = models.values().sum(model => model.slowdowns.size) + 1
  if key_of(models, run.name) is some(key) { return models[key].record(run, next_number) }
  models[run.name] = Model { baseline: run.time, last_night: run.night, names: [run.name] }
}

fn key_of(models: Map<Text, Model>, name: Str) -> Text? {
  models.keys().first_where(key => models[key].names.has(name))
}

// Returns why the rename is refused, if it is. The tests put no white space but spaces in a name.
fn rename_in(edit models: Map<Text, Model>, benchmark: Str, new_name: Str) -> RenameProblem? {
  key = key_of(models, benchmark) else return :unknown_benchmark
  name = new_name.replace(" ", "")
  if name == "" { return :blank_name }
  if models.any((other, model) => other != key and model.names.has(name)) { return :name_taken }
  models[key].names.push(name)
  none
}

fn as_text(entry: Entry) -> Text {
  history = entry.history.map(event => {
    link = if event.recurrence_of is some(number) { " as {number}" } else { "" }
    why = if event.reason is some(reason) { " for {reason}" } else { "" }
    "{event.night} {event.change}{link}{why} {event.remaining.units}"
  })

  "{entry.number} {entry.benchmark} {entry.stage} {entry.before.units} {entry.loss.units} "
    + "{entry.remaining.units}: {history.join(", ")}"
}

fn Slowdown.as_text(self, name: Str) -> Text {
  "{@number} {name} {@stage} {@before} {@loss} {@remaining}: {@history.join(", ")}"
}

fn expect_same(ledger: Ledger, models: Map<Text, Model>) {
  var all = List<(Slowdown, Text)>()
  for _, model in models {
    for name in model.names {
      expect ledger.baseline(name)?.units == model.baseline
      expect ledger.healthy_time(name)?.units == model.healthy_time
    }

    latest = model.names.last() else panic("it has a name")
    for slowdown in model.slowdowns { all.push((slowdown, slowdown.as_text(latest))) }
  }

  all.sort_by(it => it.0.number)
  open = all.filter(it => it.0.stage is "detected" | "confirmed" | "recurred")
  expect ledger.entries().map(as_text) == all.map(it => copy it.1)
  expect ledger.open_regressions().map(as_text) == open.map(it => copy it.1)
  expect ledger.unrecovered().units == open.sum(it => it.0.remaining)
}

// A benchmark stays at a level for a few nights. Few levels make losses and speedups meet, and the
// offsets fall on either side of the thresholds and tolerances.
type Name = parse | render
type Level = Int where 0 <= it <= 6
type Offset = Int where -6 <= it <= 6
type Nights = Int where 1 <= it <= 7
data Spell { name: Name, level: Level, offset: Offset, nights: Nights, policy: PolicyChange }

// A spell keeps the policy of the one before it, or has another.
type Choice = Int where 0 <= it <= 4
data Settings { threshold: Choice, nights_to_confirm: Choice, tolerance: Choice, noise: Choice }
type PolicyChange = keep | reset | set(Settings)

// The defaults that README.md gives.
const default_policy = Policy { threshold: 5, nights_to_confirm: 3, tolerance: 10, noise: 2 }

fn Settings.policy(self) -> Policy {
  threshold = Percent.units([500, 0, 250, 1000, 3000][@threshold])
  Policy {
    threshold,
    nights_to_confirm: 2 + @nights_to_confirm,
    tolerance: Percent.units([1000, 0, 250, 2500, 9999][@tolerance]),
    noise: min(threshold, Percent.units([200, 0, 50, 500, 3000][@noise])),
  }
}

// Returns a run for each night.
fn runs_of(spells: [Spell]) -> List<Run> {
  var runs = List<Run>(), policy = default_policy
  for spell in spells {
    match spell.policy {
      :keep => {}
      :reset => policy = default_policy
      :set(settings) => policy = settings.policy()
    }

    time = [800, 1000, 1060, 1200, 1400, 1500, 2000][spell.level] + 10 * spell.offset
    for _ in 0..spell.nights {
      runs.push(Run { night: Date.from_day_number(runs.size), name: spell.name.name, time, policy })
    }
  }

  runs
}

fn random_spell(edit rng: Rng, name: Name, changes_policy: Bool) -> Spell {
  settings = Settings {
    threshold: rng.below(5),
    nights_to_confirm: rng.below(5),
    tolerance: rng.below(5),
    noise: rng.below(5),
  }

  Spell {
    name,
    level: rng.below(7),
    offset: rng.below(13) - 6,
    nights: rng.below(if changes_policy { 7 } else { 4 }) + 1,
    policy: if changes_policy and rng.below(8) == 0 { :set(settings) } else { :keep },
  }
}

expect Policy {} == default_policy

test "the ledger agrees with the model after every night" (spells: List<Spell>) {
  var ledger = Ledger.new(), models = Map<Text, Model>()
  for run in runs_of(spells) {
    ledger.record(run.night, run.name, Nanoseconds.units(run.time), run.policy)
    record_in(edit models, run)
    expect_same(ledger, models)
  }
}

test "so does a ledger that's saved and read back between nights" (spells: [Spell; 6]) {
  folder = grants.fake_folder()
  var models = Map<Text, Model>()
  for run in runs_of(spells) {
    folder.save("{run.night}.csv", "benchmark,nanoseconds\n{run.name},{run.time}e-3\n")
    record_in(edit models, run)
    expect_same(regressions.update(folder, run.policy), models)
  }
}

test "a long history agrees too" (seed: u64) {
  changes_policy = each(false, true)
  var rng = random.new(seed), ledger = Ledger.new(), models = Map<Text, Model>()
  for run in runs_of(List.filled_by(100, _ => random_spell(edit rng, :parse, changes_policy))) {
    ledger.record(run.night, run.name, Nanoseconds.units(run.time), run.policy)
    record_in(edit models, run)
  }

  expect_same(ledger, models)
}

// Returns one of the latest regressions' numbers, or one just outside them.
fn random_number(edit rng: Rng, ledger: Ledger) -> Int { ledger.entries().size + 1 - rng.below(6) }

test "a history with acceptances agrees too" (seed: u64) {
  var rng = random.new(seed), ledger = Ledger.new(), models = Map<Text, Model>()
  spells = List.filled_by(60, _ => random_spell(edit rng, Name.all[rng.below(2)], true))
  for run in runs_of(spells) {
    ledger.record(run.night, run.name, Nanoseconds.units(run.time), run.policy)
    record_in(edit models, run)
    if rng.below(5) > 0 { continue }

    number = random_number(edit rng, ledger)
    if accept_in(edit models, number, "{run.time}") {
      ledger.accept(number, "{run.time}")
    } else {
      expect ledger.accept(number, "{run.time}") fails NotAccepted { .. }
    }

    expect_same(ledger, models)
  }
}

test "so does one whose acceptances are made in a folder, between updates" (seed: u64) {
  folder = grants.fake_folder()
  var rng = random.new(seed), models = Map<Text, Model>()
  for run in runs_of(List.filled_by(6, _ => random_spell(edit rng, :parse, true))) {
    folder.save("{run.night}.csv", "benchmark,nanoseconds\n{run.name},{run.time}e-3\n")
    record_in(edit models, run)
    number = random_number(edit rng, regressions.update(folder, run.policy))
    if accept_in(edit models, number, "{run.time}") {
      expect_same(regressions.accept(folder, number, "{run.time}"), models)
    }

    expect_same(regressions.load(folder.readable), models)
  }
}

// There are few, so that renames meet names that are unknown, taken and the benchmark's own.
const some_names: List<Text> = ["parse", "render", "scan", "draw", "paint", "lex"]

fn random_rename(edit rng: Rng) -> (Text, Text) {
  new_name = if rng.below(8) == 0 { "" } else { some_names[rng.below(some_names.size)] }
  padding = " ".repeat(rng.below(2))
  (some_names[rng.below(some_names.size)], "{padding}{new_name}{padding}")
}

// Returns the run under any of the names that its benchmark has had.
fn under_any_name(edit rng: Rng, models: Map<Text, Model>, run: Run) -> Run {
  names = models[key_of(models, run.name) else return run].names
  Run { ..run, name: names[rng.below(names.size)] }
}

test "a history with renames agrees too" (seed: u64) {
  var rng = random.new(seed), ledger = Ledger.new(), models = Map<Text, Model>()
  spells = List.filled_by(30, _ => random_spell(edit rng, Name.all[rng.below(2)], true))
  for planned in runs_of(spells) {
    run = under_any_name(edit rng, models, planned)
    ledger.record(run.night, run.name, Nanoseconds.units(run.time), run.policy)
    record_in(edit models, run)
    if rng.below(4) > 0 { continue }

    (benchmark, new_name) = random_rename(edit rng)
    match rename_in(edit models, benchmark, new_name) {
      none => ledger.rename(benchmark, new_name)
      some(problem) => {
        expect ledger.rename(benchmark, new_name) fails NotRenamed(e) and e.problem == problem
      }
    }

    number = random_number(edit rng, ledger)
    if accept_in(edit models, number, "{run.time}") { ledger.accept(number, "{run.time}") }
    expect_same(ledger, models)
  }
}

test "so does one whose renames are made in a folder, between updates" (seed: u64) {
  folder = grants.fake_folder()
  var rng = random.new(seed), models = Map<Text, Model>()
  spells = List.filled_by(6, _ => random_spell(edit rng, Name.all[rng.below(2)], true))
  for planned in runs_of(spells) {
    run = under_any_name(edit rng, models, planned)
    folder.save("{run.night}.csv", "benchmark,nanoseconds\n{run.name},{run.time}e-3\n")
    record_in(edit models, run)
    expect_same(regressions.update(folder, run.policy), models)

    (benchmark, new_name) = random_rename(edit rng)
    if rename_in(edit models, benchmark, new_name) is none {
      expect_same(regressions.rename(folder, benchmark, new_name), models)
    }
  }

  expect_same(regressions.load(folder.readable), models)
}

test "a call that's given no policy has the default one" (seed: u64) {
  folder = grants.fake_folder()
  var rng = random.new(seed), ledger = Ledger.new(), models = Map<Text, Model>()
  for run in runs_of(List.filled_by(40, _ => random_spell(edit rng, :parse, false))) {
    ledger.record(run.night, run.name, Nanoseconds.units(run.time))
    folder.save("{run.night}.csv", "benchmark,nanoseconds\n{run.name},{run.time}e-3\n")
    record_in(edit models, run)
  }

  expect_same(ledger, models)
  expect_same(regressions.update(folder), models)
}

test "updates agree when each finds several files, with several rows" (seed: u64) {
  folder = grants.fake_folder()
  var rng = random.new(seed), models = Map<Text, Model>()
  parse = runs_of(List.filled_by(12, _ => random_spell(edit rng, :parse, true)))
  render = runs_of(List.filled_by(12, _ => random_spell(edit rng, :render, true)))

  // An update has one policy, so each batch of nights takes that of its first.
  for batch in parse.chunks(rng.below(8) + 5) {
    policy = batch[0].policy
    for run in batch {
      var text = "benchmark,nanoseconds\n"
      for row in [copy run] + render.filter(other => other.night == run.night) {
        text.add("{row.name},{row.time}e-3\n")
        record_in(edit models, Run { ..row, policy })
      }

      folder.save("{run.night}.csv", text)
    }

    expect_same(regressions.update(folder, policy), models)
  }

  expect_same(regressions.load(folder.readable), models)
}

// These don't use the model. They're what the team would want, whatever the rules are.
type Noise = Int where -9 <= it <= 9
type Loss = Int where 70 <= it <= 5_000

test "a real slowdown and its fix are found through noise of under 1%" (
  loss: Loss,
  noise: [Noise; 15],
) {
  var ledger = Ledger.new()
  for day, offset in noise {
    time = if 5 <= day < 10 { 1000 + loss + offset } else { 1000 + offset }
    ledger.record(Date.from_day_number(day), "parse", Nanoseconds(time))
    if day == 9 {
      expect ledger.entries().map(entry => entry.stage) == [:confirmed]
    }
  }

  expect ledger.entries().map(entry => entry.stage) == [:fixed]
}

type Overshoot = Int where 0 <= it <= 900

test "nothing stays open once a benchmark has settled at its first time, or a faster one" (
  losses: List<Loss>,
  overshoot: Overshoot,
) {
  var ledger = Ledger.new(), day = 0, time = 1000
  stay_at(edit ledger, edit day, [time])
  for loss in losses {
    time += loss
    stay_at(edit ledger, edit day, [time])
  }

  stay_at(edit ledger, edit day, [1000 - overshoot])
  expect ledger.open_regressions().is_empty() and ledger.healthy_time("parse") is none
}

type Percentage = Int where 0 <= it <= 100

test "something stays open while a recovering benchmark is over the threshold of its first time" (
  losses: List<Loss>,
  shares_left: List<Percentage>,
) {
  var ledger = Ledger.new(), day = 0, lost = 0
  stay_at(edit ledger, edit day, [1000])
  for loss in losses {
    lost += loss
    stay_at(edit ledger, edit day, [1000 + lost])
  }

  for share in shares_left {
    lost = lost * share / 100
    stay_at(edit ledger, edit day, [1000 + lost])
    if lost > 50 { expect ledger.unrecovered() > 0 }
  }
}

test "noise of under 1% leaves a regression standing, however much of it was recovered" (
  loss: Loss,
  shares_left: List<Percentage>,
  noise: [Noise; 3],
) {
  var ledger = Ledger.new(), day = 0, lost = 10 * loss
  stay_at(edit ledger, edit day, [1000, 1000 + lost])
  for share in shares_left {
    // Each step leaves a little more than the tolerance, or much more.
    lost = lost * (10 + share * 8 / 10) / 100 + 1
    if lost <= 50 { return }
    stay_at(edit ledger, edit day, [1000 + lost])
    for offset in noise {
      run_night(edit ledger, edit day, 1000 + lost + offset)
      expect ledger.open_regressions().any(entry => entry.stage.is_standing)
    }
  }
}

// Takes the benchmark to each of these times, for long enough that it becomes the baseline.
fn stay_at(edit ledger: Ledger, edit day: Int, times: [Int]) {
  for time in times {
    for _ in 0..6 { run_night(edit ledger, edit day, time) }
  }
}

fn run_night(edit ledger: Ledger, edit day: Int, time: Int) {
  ledger.record(Date.from_day_number(day), "parse", Nanoseconds(time))
  day += 1
}

// Each loss is fixed before the next, and the benchmark ends at 1000.
fn fix_each(edit ledger: Ledger, edit day: Int, losses: [Loss]) {
  stay_at(edit ledger, edit day, [1000])
  for loss in losses { stay_at(edit ledger, edit day, [1000 + loss, 1000]) }
}

test "spikes that don't last leave no trace on what's real" (
  fixed: List<Loss>,
  open: Loss?,
  spikes: [Loss; 2],
) {
  var ledger = Ledger.new(), day = 0
  fix_each(edit ledger, edit day, fixed)
  usual = 1000 + (open else 0)
  stay_at(edit ledger, edit day, [usual])
  was = copy ledger

  for spike in spikes[..each(1, 2)] { run_night(edit ledger, edit day, usual + spike) }
  stay_at(edit ledger, edit day, [usual])
  expect ledger.entries().first_items(was.entries().size) == was.entries()
  expect ledger.unrecovered() == was.unrecovered()
  expect ledger.baseline("parse") == was.baseline("parse")
}

test "a slowdown that lasts is counted once, even if it starts with a spike" (
  fixed: List<Loss>,
  loss: Loss,
  spike: Loss?,
) {
  var ledger = Ledger.new(), day = 0
  fix_each(edit ledger, edit day, fixed)
  run_night(edit ledger, edit day, 1000 + loss + (spike else 0))
  for _ in 0..6 {
    run_night(edit ledger, edit day, 1000 + loss)
    expect ledger.unrecovered() == Nanoseconds(loss)
  }

  expect ledger.open_regressions().map(entry => entry.stage)
    == [if fixed.is_empty() { :confirmed } else { :recurred }]
}
