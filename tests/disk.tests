// What crashes, disk errors, the lock and other runs do to an update, an acceptance and a rename.
import grants { Writable }
import io
import regressions { DamagedLedger, NotAccepted, accept, load, rename, update }
import sim
import system { FakeDisk }
import tasks
import ./folders { add_results, ledger_name, recorded, refusal, saved_text, summary, three_nights }

with Fs, Disk, FileInfo, FileControl = FakeDisk.new()

const lock_name = ".ledger.lock"

// More than any job makes in these folders.
const max_calls = 60
const max_changes = 12

// Each job has what it saves in `about_to_confirm`, and what the next update makes of that.
table Job | saved: Str                   | caught_up: Str {
  update  | "parse confirmed 20.000"     | "parse confirmed 20.000"
  accept  | "parse accepted 0.000"       | "parse accepted 0.000"
  rename  | "parse_json detected 20.000" | "parse_json confirmed 20.000"
}

fn Job.run(self, folder: Writable) {
  _ = match self {
    :update => update(folder)
    :accept => accept(folder, 1, "worth it")
    :rename => rename(folder, "parse", "parse_json")
  }
}

// Returns whether it succeeded. An acceptance that's tried again may find that it was saved.
fn Job.attempt(self, folder: Writable) -> Bool {
  {
    @run(folder) catch NotAccepted { problem: :closed, .. } { return false }
    true
  } catch io.Error(_) {
    false
  }
}

// Returns a folder whose ledger has three nights, with a fourth that would confirm the regression.
// The first night's file is gone, so a ledger that's lost can't be rebuilt unnoticed.
fn about_to_confirm() -> Writable {
  folder = three_nights()
  _ = update(folder)
  folder.remove("2027-01-01.csv")
  add_results(folder, "2027-01-04.csv", "parse,120")
  folder
}

fn expect_to_catch_up(folder: Writable) {
  [entry] = update(folder).entries() else panic("there's one regression")
  expect entry.history.map(event => event.change) == [:detected, :repeated, :confirmed]
}

// The ledger has the job's change if that succeeded. Otherwise it may, or it's as it was.
fn expect_not_lost(folder: Writable, job: Job, is_done: Bool) {
  saved = summary(load(folder.readable))
  if not is_done and saved == "parse detected 20.000" { return expect_to_catch_up(folder) }
  expect saved == job.saved and summary(update(folder)) == job.caught_up
  if job != :accept { expect_to_catch_up(folder) }
}

test "only an update starts a ledger that's missing" {
  folder = three_nights()
  expect each(Job.accept, Job.rename).run(folder) fails io.Error { reason: :missing, .. }
  expect not folder.readable.exists(ledger_name)
}

test "no job replaces a damaged ledger" {
  folder = three_nights()
  folder.save(ledger_name, "")
  expect each(Job.all).run(folder) fails DamagedLedger.bad_json(_)
  expect saved_text(folder).is_empty()
}

test "no job starts while another run holds the lock" {
  has_ledger = each(true, false)
  folder = if has_ledger { about_to_confirm() } else { three_nights() }
  job = each(Job.all)
  folder.with_open(lock_name, f: lock => {
    lock.lock(:exclusive)
    expect job.run(folder) fails io.Error { reason: :busy, .. }
  })

  stage = if has_ledger { "confirmed" } else { "detected" }
  expect summary(update(folder)) == "parse {stage} 20.000"
  if has_ledger { expect_to_catch_up(folder) }
}

test "a ledger can be loaded while another run holds the lock" {
  folder = recorded([1000, 1500])
  folder.with_open(lock_name, f: lock => {
    lock.lock(:exclusive)
    expect update(folder) fails io.Error { reason: :busy, .. }
    expect summary(load(folder.readable)) == "parse detected 500.000"
  })
}

test "crashes and disk errors don't damage the ledger, or lose a job that succeeded" {
  job = each(Job.all)
  folder = about_to_confirm()
  is_done = simulate(() => sim.with_crashes(() => job.attempt(folder)))
  Disk.restart(Sim.below(9))
  expect_not_lost(folder, job, is_done)
}

test "a power cut during a job or after it loses nothing" {
  job = each(Job.all)
  folder = about_to_confirm()
  changes = each(0..=max_changes)
  Disk.power_loss_after = changes
  is_done = job.attempt(folder)
  if changes == max_changes { expect is_done }  // So the cuts reach the end of the job.

  Disk.restart(each(0..9))
  expect_not_lost(folder, job, is_done)
}

// Runs the job with an error in each of its calls in turn, and returns whether it succeeded.
fn attempt_with_an_error(folder: Writable, job: Job) -> Bool {
  calls = each(0..=max_calls)
  Disk.failing_calls = [calls]
  is_done = job.attempt(folder)
  if calls == max_calls { expect is_done and not Disk.failing_calls.is_empty() }

  Disk.failing_calls = []
  is_done
}

test "an error in any call of a job, even a read, loses nothing" {
  job = each(Job.all)
  folder = about_to_confirm()
  is_done = attempt_with_an_error(folder, job)
  if each(false, true) { Disk.restart(each(0..9)) }
  expect_not_lost(folder, job, is_done)
}

test "a rename that's tried again after an error lasts, even if it finds the name there" {
  folder = about_to_confirm()
  if not attempt_with_an_error(folder, :rename) { Job.rename.run(folder) }
  Disk.restart(each(0..9))
  expect_not_lost(folder, :rename, true)
}

test "no error hides that a recorded file has changed" {
  folder = about_to_confirm()
  add_results(folder, "2027-01-02.csv", "parse,120\nsort,7")
  Disk.failing_calls = [each(0..=max_calls)]
  expect refusal(folder) != ""
}

// Adds a night for a benchmark of its own, and returns whether its update succeeded.
fn add_and_update(folder: Writable, benchmark: Str) -> Bool {
  {
    add_results(folder, "2027-01-04-{benchmark}.csv", "{benchmark},10")
    _ = update(folder)
    true
  } catch io.Error(_) {
    false
  }
}

// Returns whether the regression was accepted.
fn try_to_accept(folder: Writable, number: Int) -> Bool {
  _ = accept(folder, number, "worth it") catch _ { return false }
  true
}

// Returns whether the benchmark was renamed.
fn try_to_rename(folder: Writable, benchmark: Str, new_name: Str) -> Bool {
  _ = rename(folder, benchmark, new_name) catch _ { return false }
  true
}

test "updates at the same time don't undo each other" {
  folder = about_to_confirm()
  (has_sort, has_draw) = simulate(() => {
    tasks.all(() => add_and_update(folder, "sort"), () => add_and_update(folder, "draw"))
  })

  saved = load(folder.readable)
  if has_sort { expect saved.baseline("sort") == 10 }
  if has_draw { expect saved.baseline("draw") == 10 }
  expect_to_catch_up(folder)
}

test "three nightly jobs that wait their turn all get their results in" {
  folder = about_to_confirm()
  benchmarks = ["sort", "draw", "hash"]
  simulate(only: [], () => {
    _ = tasks.map(benchmarks, benchmark => {
      add_results(folder, "2027-01-04-{benchmark}.csv", "{benchmark},10")
      loop {
        _ = update(folder) catch io.Error { reason: :busy, .. } {
          _ = Timer.sleep(1s)
          continue
        }

        // Only the ledger has this result now.
        return folder.remove("2027-01-04-{benchmark}.csv")
      }
    })
  })

  saved = load(folder.readable)
  expect benchmarks.all(benchmark => saved.baseline(benchmark) == 10)
  expect_to_catch_up(folder)
}

test "two acceptances and an update at the same time don't undo each other" {
  folder = three_nights()
  add_results(folder, "2027-01-04.csv", "render,80")
  _ = update(folder)
  (has_first, has_second, has_sort) = simulate(() => {
    tasks.all(
      () => try_to_accept(folder, 1),
      () => try_to_accept(folder, 2),
      () => add_and_update(folder, "sort"),
    )
  })

  Disk.restart(Sim.below(9))
  saved = load(folder.readable)
  if has_first { expect saved.entries()[0].stage == :accepted }
  if has_second { expect saved.entries()[1].stage == :accepted }
  if has_sort { expect saved.baseline("sort") == 10 }
}

test "a rename, an acceptance and an update at the same time don't undo each other" {
  folder = about_to_confirm()
  (is_renamed, is_accepted, has_sort) = simulate(() => {
    tasks.all(
      () => try_to_rename(folder, "parse", "parse_json"),
      () => try_to_accept(folder, 1),
      () => add_and_update(folder, "sort"),
    )
  })

  Disk.restart(Sim.below(9))
  saved = load(folder.readable)
  [entry] = saved.entries() else panic("there's one regression")
  if is_renamed {
    expect entry.benchmark == "parse_json" and saved.baseline("parse") is not none
  }

  if is_accepted { expect entry.stage == :accepted }
  if has_sort { expect saved.baseline("sort") == 10 }
}

test "two renames at the same time can't both take one name" {
  folder = about_to_confirm()
  (is_parse, is_render) = simulate(() => {
    tasks.all(
      () => try_to_rename(folder, "parse", "both"),
      () => try_to_rename(folder, "render", "both"),
    )
  })

  Disk.restart(Sim.below(9))
  saved = load(folder.readable)
  expect saved.baseline("parse") == 100 and saved.baseline("render") == 50
  if is_parse { expect saved.baseline("both") == 100 }
  if is_render { expect saved.baseline("both") == 50 }
}
