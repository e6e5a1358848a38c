// Compares the package with a plain model of the rules in README.md and NOTES.md. The model works
// in whole picoseconds, and calls none of the package's code.
import grants { Writable }
import random { Rng }
import regressions {
  Entry, Ledger, Nanoseconds, NotAccepted, NotRenamed, Percent, Policy, RenameProblem,
}
import system { FakeDisk }
import time { Date }

with Fs, Disk, FileInfo, FileControl = FakeDisk.new()

data Slowdown {
  number: Int,
  stage: Text,
  before: Int,
  loss: Int,
  remaining: Int,
  nights: Int = 1,
  history: List<Text> = [],
}

data Model {
  baseline: Int,
  last_night: Date,
  fast_times: List<Int> = [],
  slowdowns: List<Slowdown> = [],
  healthy_time: Int? = none,
  healthy_nights: Int = 0,
  // Every name that it's been given, in order. The first is its key among the models.
  names: List<Text>,
}

// One benchmark's result on a night, and the policy that it's recorded under.
data Run { night: Date, name: Text, time: Int, policy: Policy }

// A percentage is in hundredths.
fn Run.is_large(self, change: Int, baseline: Int) -> Bool {
  change * 10_000 > baseline * @policy.threshold.units
}

fn Run.is_healthy(self, healthy_time: Int) -> Bool {
  (@time - healthy_time) * 10_000 <= healthy_time * @policy.noise.units
}

fn Slowdown.is_near(self, a: Int, b: Int, policy: Policy) -> Bool {
  miss = (a - b).abs() * 10_000
  miss <= @remaining * policy.tolerance.units or miss <= @before * policy.noise.units
}

fn Model.newest_first(self) -> List<Int> { List.filled_by(@slowdowns.size, at => at).reversed() }

fn Model.rebase(edit self, time: Int) {
  @baseline = time
  @fast_times = []
}

fn Model.note(edit self, at: Int, run: Run, change: Str) {
  @slowdowns[at].history.push("{run.night} {change} {@slowdowns[at].remaining}")
}

fn Model.standing(self) -> List<Int> {
  @newest_first().filter(at => @slowdowns[at].stage is "confirmed" | "recurred")
}

fn Model.record(edit self, run: Run, next_number: Int) {
  @last_night = run.night
  @apply_usual_rules(run, next_number)
  if @healthy_time is some(healthy) {
    @healthy_nights = if run.is_healthy(healthy) { @healthy_nights + 1 } else { 0 }
  }

  if @healthy_nights >= run.policy.nights_to_confirm {
    for at in @standing() {
      @slowdowns[at].stage = "cleared"
      @slowdowns[at].remaining = 0
      @note(at, run, "cleared")
    }
  }

  @forget_unless_standing()
}

fn Model.forget_unless_standing(edit self) {
  if @standing().is_empty() {
    @healthy_time = none
    @healthy_nights = 0
  }
}

fn Model.apply_usual_rules(edit self, run: Run, next_number: Int) {
  if @slowdowns.find_where(slowdown => slowdown.stage == "detected") is some(at) {
    was = copy @slowdowns[at]
    if not run.is_large(run.time - @baseline, @baseline) {
      @slowdowns[at] = Slowdown { ..was, stage: "dismissed", remaining: 0 }
      @note(at, run, "dismissed")
    } else {
      loss = min(was.loss, run.time - @baseline)
      @slowdowns[at] = Slowdown { ..was, loss, remaining: loss, nights: was.nights + 1 }
      if was.nights + 1 < run.policy.nights_to_confirm { return @note(at, run, "repeated") }
      @confirm_or_recur(at, run)
      @healthy_time = min(@baseline, @healthy_time else @baseline)
      @rebase(@baseline + loss)
    }
  }

  if run.is_large(run.time - @baseline, @baseline) { return @slow_down(run, next_number) }
  if @credit(run) {
    healthy = @healthy_time else panic("one was standing")
    is_short = @standing().is_empty() and not run.is_healthy(healthy)
    return @rebase(if is_short { healthy } else { run.time })
  }

  if not run.is_large(@baseline - run.time, @baseline) { return @rebase(@baseline) }
  @fast_times.push(run.time)
  if @fast_times.size >= run.policy.nights_to_confirm {
    @rebase(@fast_times.sorted().reversed()[0])
  }
}

fn Model.confirm_or_recur(edit self, detected: Int, run: Run) {
  loss = @slowdowns[detected].loss
  fixed = @newest_first().filter(at => @slowdowns[at].stage == "fixed")
  if fixed.sorted_by(at => (@slowdowns[at].loss - loss).abs()).first() is some(at) {
    was = copy @slowdowns[at]
    @slowdowns[at] = Slowdown { ..was, stage: "recurred", before: @baseline, loss, remaining: loss }
    @note(at, run, "recurred")
    @slowdowns[detected].stage = "dismissed"
    @slowdowns[detected].remaining = 0
    @note(detected, run, "dismissed as {was.number}")
  } else {
    @slowdowns[detected].stage = "confirmed"
    @note(detected, run, "confirmed")
  }
}

fn Model.slow_down(edit self, run: Run, number: Int) {
  loss = run.time - @baseline
  @slowdowns.push(Slowdown { number, stage: "detected", before: @baseline, loss, remaining: loss })
  @note(@slowdowns.size - 1, run, "detected")
  @fast_times = []
}

fn Model.credit(edit self, run: Run) -> Bool {
  speedup = @baseline - run.time
  if speedup <= 0 { return false }

  nearest_first = @standing().sorted_by(at => (@slowdowns[at].remaining - speedup).abs())

  for at in nearest_first {
    was = copy @slowdowns[at]
    is_real = run.is_large(speedup, @baseline) or was.is_near(run.time, was.before, run.policy)
    if is_real and was.is_near(speedup, was.remaining, run.policy) {
      @slowdowns[at] = Slowdown { ..was, stage: "fixed", remaining: 0 }
      @note(at, run, "fixed")
      return true
    }
  }

  for at in nearest_first {
    if run.is_large(speedup, @baseline) and speedup < @slowdowns[at].remaining {
      @slowdowns[at].remaining -= speedup
      @note(at, run, "partly_recovered")
      return true
    }
  }

  false
}

fn Model.accept(edit self, at: Int, reason: Str) {
  was = copy @slowdowns[at]
  if was.stage == "detected" { @rebase(@baseline + was.loss) }
  @slowdowns[at] = Slowdown { ..was, stage: "accepted", remaining: 0 }
  @slowdowns[at].history.push("{@last_night} accepted for {reason} 0")
  if @healthy_time is some(healthy) {
    @healthy_time = max(healthy, @baseline - @standing().sum(other => @slowdowns[other].remaining))
  }

  @forget_unless_standing()
}

// Returns whether there was an open regression with this number.
fn accept_in(edit models: Map<Text, Model>, number: Int, reason: Str) -> Bool {
  for _, edit model in models {
    at = model.slowdowns.find_where(slowdown => slowdown.number == number) else continue
    if model.slowdowns[at].stage is not "detected" | "confirmed" | "recurred" { return false }
    model.accept(at, reason)
    return true
  }

  false
}

fn record_in(edit models: Map<Text, Model>, run: Run) {
  next_number = models.values().sum(model => model.slowdowns.size) + 1
  if key_of(models, run.name) is some(key) { return models[key].record(run, next_number) }
  models[run.name] = Model { baseline: run.time, last_night: run.night, names: [run.name] }
}

fn key_of(models: Map<Text, Model>, name: Str) -> Text? {
  models.keys().first_where(key => models[key].names.has(name))
}

// Returns why the rename is refused, if it is. The tests put no white space but spaces in a name.
fn rename_in(edit models: Map<Text, Model>, benchmark: Str, new_name: Str) -> RenameProblem? {
  key = key_of(models, benchmark) else return :unknown_benchmark
  name = new_name.replace(" ", "")
  if name == "" { return :blank_name }
  if models.any((other, model) => other != key and model.names.has(name)) { return :name_taken }
  models[key].names.push(name)
  none
}

fn as_text(entry: Entry) -> Text {
  history = entry.history.map(event => {
    link = if event.recurrence_of is some(number) { " as {number}" } else { "" }
    why = if event.reason is some(reason) { " for {reason}" } else { "" }
    "{event.night} {event.change}{link}{why} {event.remaining.units}"
  })

  "{entry.number} {entry.benchmark} {entry.stage} {entry.before.units} {entry.loss.units} "
    + "{entry.remaining.units}: {history.join(", ")}"
}

fn Slowdown.as_text(self, name: Str) -> Text {
  "{@number} {name} {@stage} {@before} {@loss} {@remaining}: {@history.join(", ")}"
}

fn expect_same(ledger: Ledger, models: Map<Text, Model>) {
  var all = List<(Slowdown, Text)>()
  for _, model in models {
    for name in model.names {
      expect ledger.baseline(name)?.units == model.baseline
      expect ledger.healthy_time(name)?.units == model.healthy_time
    }

    latest = model.names.last() else panic("it has a name")
    for slowdown in model.slowdowns { all.push((slowdown, slowdown.as_text(latest))) }
  }

  all.sort_by(it => it.0.number)
  open = all.filter(it => it.0.stage is "detected" | "confirmed" | "recurred")
  expect ledger.entries().map(as_text) == all.map(it => copy it.1)
  expect ledger.open_regressions().map(as_text) == open.map(it => copy it.1)
  expect ledger.unrecovered().units == open.sum(it => it.0.remaining)
}

// A benchmark stays at a level for a few nights. Few levels make losses and speedups meet, and the
// offsets fall on either side of the thresholds and tolerances.
type Name = parse | render
type Level = Int where 0 <= it <= 6
type Offset = Int where -6 <= it <= 6
type Nights = Int where 1 <= it <= 7
data Spell { name: Name, level: Level, offset: Offset, nights: Nights, policy: PolicyChange }

// A spell keeps the policy of the one before it, or has another.
type Choice = Int where 0 <= it <= 4
data Settings { threshold: Choice, nights_to_confirm: Choice, tolerance: Choice, noise: Choice }
type PolicyChange = keep | reset | set(Settings)

// The defaults that README.md gives.
const default_policy = Policy { threshold: 5, nights_to_confirm: 3, tolerance: 10, noise: 2 }

fn Settings.policy(self) -> Policy {
  threshold = Percent.units([500, 0, 250, 1000, 3000][@threshold])
  Policy {
    threshold,
    nights_to_confirm: 2 + @nights_to_confirm,
    tolerance: Percent.units([1000, 0, 250, 2500, 9999][@tolerance]),
    noise: min(threshold, Percent.units([200, 0, 50, 500, 3000][@noise])),
  }
}

// Returns a run for each night.
fn runs_of(spells: [Spell]) -> List<Run> {
  var runs = List<Run>(), policy = default_policy
  for spell in spells {
    match spell.policy {
      :keep => {}
      :reset => policy = default_policy
      :set(settings) => policy = settings.policy()
    }

    time = [800, 1000, 1060, 1200, 1400, 1500, 2000][spell.level] + 10 * spell.offset
    for _ in 0..spell.nights {
      runs.push(Run { night: Date.from_day_number(runs.size), name: spell.name.name, time, policy })
    }
  }

  runs
}

fn random_spell(edit rng: Rng, name: Name, changes_policy: Bool) -> Spell {
  settings = Settings {
    threshold: rng.below(5),
    nights_to_confirm: rng.below(5),
    tolerance: rng.below(5),
    noise: rng.below(5),
  }

  Spell {
    name,
    level: rng.below(7),
    offset: rng.below(13) - 6,
    nights: rng.below(if changes_policy { 7 } else { 4 }) + 1,
    policy: if changes_policy and rng.below(8) == 0 { :set(settings) } else { :keep },
  }
}

// Returns the runs of this many random spells, each for one of the names.
fn random_runs(edit rng: Rng, count: Int, names: [Name], changes_policy: Bool = true) -> List<Run> {
  var spells = List<Spell>()
  for _ in 0..count {
    name = names[rng.below(names.size)]
    spells.push(random_spell(edit rng, name, changes_policy))
  }

  runs_of(spells)
}

// Returns one of the latest regressions' numbers, or one just outside them.
fn random_number(edit rng: Rng, ledger: Ledger) -> Int { ledger.entries().size + 1 - rng.below(6) }

// There are few, so that renames meet names that are unknown, taken and the benchmark's own.
const some_names: List<Text> = ["parse", "render", "scan", "draw", "paint", "lex"]

fn random_rename(edit rng: Rng) -> (Text, Text) {
  new_name = if rng.below(8) == 0 { "" } else { some_names[rng.below(some_names.size)] }
  padding = " ".repeat(rng.below(2))
  (some_names[rng.below(some_names.size)], "{padding}{new_name}{padding}")
}

// Returns the run under any of the names that its benchmark has had.
fn under_any_name(edit rng: Rng, models: Map<Text, Model>, run: Run) -> Run {
  names = models[key_of(models, run.name) else return run].names
  Run { ..run, name: names[rng.below(names.size)] }
}

fn record_in_both(edit ledger: Ledger, edit models: Map<Text, Model>, run: Run) {
  ledger.record(run.night, run.name, Nanoseconds.units(run.time), run.policy)
  record_in(edit models, run)
}

// Saves these runs of one night as its result file.
fn save_night(folder: Writable, runs: [Run]) {
  rows = runs.map(run => "{run.name},{run.time}e-3\n")
  folder.save("{runs[0].night}.csv", "benchmark,nanoseconds\n{rows.join("")}")
}

// Records the run in the models, and leaves it in the folder for the next update.
fn save_and_record(folder: Writable, edit models: Map<Text, Model>, run: Run) {
  save_night(folder, [run])
  record_in(edit models, run)
}

expect Policy {} == default_policy

test "the ledger agrees with the model after every night" (spells: List<Spell>) {
  var ledger = Ledger.new(), models = Map<Text, Model>()
  for run in runs_of(spells) {
    record_in_both(edit ledger, edit models, run)
    expect_same(ledger, models)
  }
}

test "a ledger that's saved and read back between nights agrees with the model" (
  spells: [Spell; 6],
) {
  folder = grants.fake_folder()
  var models = Map<Text, Model>()
  for run in runs_of(spells) {
    save_and_record(folder, edit models, run)
    expect_same(regressions.update(folder, run.policy), models)
  }
}

test "a long history agrees with the model" (seed: u64) {
  changes_policy = each(false, true)
  var rng = random.new(seed), ledger = Ledger.new(), models = Map<Text, Model>()
  for run in random_runs(edit rng, 100, [:parse], changes_policy: changes_policy) {
    record_in_both(edit ledger, edit models, run)
  }

  expect_same(ledger, models)
}

test "a history with acceptances agrees with the model" (seed: u64) {
  var rng = random.new(seed), ledger = Ledger.new(), models = Map<Text, Model>()
  for run in random_runs(edit rng, 60, Name.all) {
    record_in_both(edit ledger, edit models, run)
    if rng.below(5) > 0 { continue }

    number = random_number(edit rng, ledger)
    if accept_in(edit models, number, "{run.time}") {
      ledger.accept(number, "{run.time}")
    } else {
      expect ledger.accept(number, "{run.time}") fails NotAccepted { .. }
    }

    expect_same(ledger, models)
  }
}

test "acceptances that are made in a folder, between updates, agree with the model" (seed: u64) {
  folder = grants.fake_folder()
  var rng = random.new(seed), models = Map<Text, Model>()
  for run in random_runs(edit rng, 6, [:parse]) {
    save_and_record(folder, edit models, run)
    number = random_number(edit rng, regressions.update(folder, run.policy))
    if accept_in(edit models, number, "{run.time}") {
      expect_same(regressions.accept(folder, number, "{run.time}"), models)
    }

    expect_same(regressions.load(folder.readable), models)
  }
}

test "a history with renames agrees with the model" (seed: u64) {
  var rng = random.new(seed), ledger = Ledger.new(), models = Map<Text, Model>()
  for planned in random_runs(edit rng, 30, Name.all) {
    run = under_any_name(edit rng, models, planned)
    record_in_both(edit ledger, edit models, run)
    if rng.below(4) > 0 { continue }

    (benchmark, new_name) = random_rename(edit rng)
    match rename_in(edit models, benchmark, new_name) {
      none => ledger.rename(benchmark, new_name)
      some(problem) => {
        expect ledger.rename(benchmark, new_name) fails NotRenamed(e) and e.problem == problem
      }
    }

    number = random_number(edit rng, ledger)
    if accept_in(edit models, number, "{run.time}") { ledger.accept(number, "{run.time}") }
    expect_same(ledger, models)
  }
}

test "renames that are made in a folder, between updates, agree with the model" (seed: u64) {
  folder = grants.fake_folder()
  var rng = random.new(seed), models = Map<Text, Model>()
  for planned in random_runs(edit rng, 6, Name.all) {
    run = under_any_name(edit rng, models, planned)
    save_and_record(folder, edit models, run)
    expect_same(regressions.update(folder, run.policy), models)

    (benchmark, new_name) = random_rename(edit rng)
    if rename_in(edit models, benchmark, new_name) is none {
      expect_same(regressions.rename(folder, benchmark, new_name), models)
    }
  }

  expect_same(regressions.load(folder.readable), models)
}

test "a call that's given no policy has the default one" (seed: u64) {
  folder = grants.fake_folder()
  var rng = random.new(seed), ledger = Ledger.new(), models = Map<Text, Model>()
  for run in random_runs(edit rng, 40, [:parse], changes_policy: false) {
    ledger.record(run.night, run.name, Nanoseconds.units(run.time))
    save_and_record(folder, edit models, run)
  }

  expect_same(ledger, models)
  expect_same(regressions.update(folder), models)
}

test "updates that each find several files, with several rows, agree with the model" (seed: u64) {
  folder = grants.fake_folder()
  var rng = random.new(seed), models = Map<Text, Model>()
  parse = random_runs(edit rng, 12, [:parse])
  render = random_runs(edit rng, 12, [:render])

  // An update has one policy, so each batch of nights takes that of its first.
  for batch in parse.chunks(rng.below(8) + 5) {
    policy = batch[0].policy
    for run in batch {
      rows = [copy run] + render.filter(other => other.night == run.night)
      save_night(folder, rows)
      for row in rows { record_in(edit models, Run { ..row, policy }) }
    }

    expect_same(regressions.update(folder, policy), models)
  }

  expect_same(regressions.load(folder.readable), models)
}
