// Tracks each regression in nightly benchmarks, from detected through confirmed, fixed and
// recurred.
//
//     ledger = regressions.update(grants.writable("results"), today: time.date(Clock.now()))
//     for entry in ledger.open_regressions() { Console.print("{entry.benchmark}: {entry.stage}") }

pub module

import csv
import grants { Readable, Writable }
import io
import json
import time { Date, days_between }
import ./ledger
import ./ledger_file { LedgerFile }
import ./lifecycle
import ./policy
import ./recorded_files { RecordedFiles, gains_checksum, keeps_other_files }
import ./results { Measurement }

pub type Ledger = ledger.Ledger
pub type Entry = ledger.Entry
pub type Stage = lifecycle.Stage
pub type Event = lifecycle.Event
pub type Change = lifecycle.Change

pub type Policy = policy.Policy
pub type NightCount = policy.NightCount
pub type Percent = policy.Percent
pub type Hundredths = policy.Hundredths
pub type Nanoseconds = policy.Nanoseconds
pub type Time = policy.Time

pub type OutOfOrder = ledger.OutOfOrder
pub type TotalTooLarge = ledger.TotalTooLarge
pub type NotAccepted = ledger.NotAccepted
pub type AcceptProblem = ledger.AcceptProblem
pub type NotRenamed = ledger.NotRenamed
pub type RenameProblem = ledger.RenameProblem
pub type BadEntry = ledger.BadEntry
pub type EntryProblem = ledger.EntryProblem
pub type BadEarlierName = ledger.BadEarlierName
pub type EarlierNameProblem = ledger.EarlierNameProblem
pub type MissingColumn = results.MissingColumn
pub type BadRow = results.BadRow
pub type RowProblem = results.RowProblem

const ledger_name = "ledger.json"
const lock_name = ".ledger.lock"

pub data BadResults { file: Text, problem: ResultsProblem }

pub type ResultsProblem =
  | undated
  | in_future
  | changed
  | not_csv(csv.ParseError)
  | missing_column(MissingColumn)
  | bad_row(BadRow)
  | out_of_order(OutOfOrder)

BadResults is Shown {
  fn text(self) -> LogLine {
    match @problem {
      :undated => "{@file}: the name has to start with a date, as 2027-01-07.csv does"
      :in_future => "{@file}: its date is in the future, more than a day after today"
      :changed => "{@file}: it has changed since it was recorded in the ledger"
      :not_csv(e) => "{@file}: {e}"
      :missing_column(e) => "{@file}: {e}"
      :bad_row(e) => "{@file}: {e}"
      :out_of_order(e) => "{@file}: {e}"
    }
  }
}

pub type DamagedLedger =
  | bad_json(json.Error)
  | bad_entry(BadEntry)
  | bad_earlier_name(BadEarlierName)

DamagedLedger is Shown {
  fn text(self) -> LogLine {
    match self {
      :bad_json(e) => "{ledger_name} is damaged: {e}"
      :bad_entry(e) => "{ledger_name} is damaged: {e}"
      :bad_earlier_name(e) => "{ledger_name} is damaged: {e}"
    }
  }
}

// Records the folder's new result files in its ledger, saves that, and returns it. If any file is
// refused, nothing is saved. Fails with `:busy` while another run is changing the ledger.
// If you give today's date, a new file that's dated more than a day after it is refused.
//
// It takes a handle, and not a Path for ports that say `reads` and `writes`, since a package can
// only call those if its user trusts it with everything that the program can reach.
pub fn update(folder: Writable, policy: Policy = Policy {}, today: Date? = none) -> Ledger
    fails io.Error | BadResults | DamagedLedger uses files {
  // Every result is recorded under the caller's policy.
  claim before ledger.Ledger.record(_, _, _, _, used) { used == policy }

  // Nothing is saved until it has gone through all the result files, and refused none.
  claim if succeeds { record_folder never failed }
  claim before grants.Writable.save(_, _, _) {
    record_folder returned _ and record_folder never failed
  }

  // No night gets in that's more than a day after today.
  claim before ledger.Ledger.record(_, night, _, _, _) {
    if today is some(date) { night.day_number() <= date.day_number() + 1 }
  }

  // No benchmark is started under a name that has something invisible at either end.
  claim before ledger.Ledger.record(known, _, name, _, _) {
    if results.is_padded(name) { known.baseline(name) is not none }
  }

  claim never uses files except [files.read, change_ledger]
  claim never uses read_ledger except [change_ledger]
  claim change_ledger.calls.size == 1 and if succeeds { change_ledger returned _ }

  change_ledger(folder, :start, file => record_folder(edit file, folder.readable, policy, today))
}

// Accepts an open regression in the folder's ledger, saves that, and returns it. It records no
// result files. Fails with `:missing` if there's no ledger yet, and with `:busy` while another run
// is changing it.
pub fn accept(folder: Writable, number: Int, reason: Str) -> Ledger
    fails io.Error | NotAccepted | DamagedLedger uses files {
  // Whatever is in the ledger's file, it doesn't crash the caller.
  claim never panics

  // It's the saved ledger that the caller's regression is accepted in, before it's saved again.
  claim before ledger.Ledger.accept(changed, chosen, given) {
    is_as_read(changed) and chosen == number and given == reason
  }

  claim before LedgerFile.encode(file) {
    ledger.Ledger.accept returned _
      and file.ledger.entries().get(number - 1)?.stage == :accepted
      and has_files_as_read(file)
  }

  claim ledger.Ledger.record never called
  claim never uses files except [files.read, change_ledger]
  claim never uses read_ledger except [change_ledger]
  claim change_ledger.calls.size == 1 and if succeeds { change_ledger returned _ }

  change_ledger(folder, :refuse, file => file.ledger.accept(number, reason))
}

// Renames a benchmark in the folder's ledger, saves that, and returns it. It records no result
// files. Fails with `:missing` if there's no ledger yet, and with `:busy` while another run is
// changing it.
pub fn rename(folder: Writable, benchmark: Str, new_name: Str) -> Ledger
    fails io.Error | NotRenamed | DamagedLedger uses files {
  // It's the saved ledger that the caller's benchmark is renamed in, before it's saved again.
  claim before ledger.Ledger.rename(changed, chosen, given) {
    is_as_read(changed) and chosen == benchmark and given == new_name
  }

  claim before LedgerFile.encode(file) {
    ledger.Ledger.rename returned _ and has_files_as_read(file)
  }

  claim before LedgerFile.encode(file) {
    if file.ledger.benchmarks_by_name() returns benchmarks { benchmarks.has(new_name.trim()) }
  }

  claim ledger.Ledger.record never called
  claim never uses files except [files.read, change_ledger]
  claim never uses read_ledger except [change_ledger]
  claim change_ledger.calls.size == 1 and if succeeds { change_ledger returned _ }

  change_ledger(folder, :refuse, file => file.ledger.rename(benchmark, new_name))
}

// Returns the ledger that was last saved. Fails with `:missing` if there hasn't been an update.
pub fn load(folder: Readable) -> Ledger fails io.Error | DamagedLedger uses files.read {
  read_ledger(folder).ledger
}

// What to do if the folder has no ledger yet.
type IfMissing = start | refuse

// Locks the folder's ledger, reads it, lets `change` edit it, and saves it unless that fails.
fn change_ledger<E>(
  folder: Writable,
  if_missing: IfMissing,
  change: fn(edit LedgerFile) fails E | io.Error,
) -> Ledger fails E | io.Error | DamagedLedger {
  // The ledger is locked from before it's read until it's saved.
  claim before read_ledger(_) { grants.File.lock(_, :exclusive) returned _ }
  claim before grants.File.lock(_, mode) { mode == :exclusive }
  claim before grants.Writable.with_open(_, name, _, _) { name == lock_name }
  claim before grants.Writable.save(_, _, _) { not grants.Writable.with_open returned _ }

  // Nothing but the ledger is written, and never over one that couldn't be read.
  claim never uses files except [
    files.read,
    grants.Writable.with_open,
    grants.File.lock,
    grants.Writable.save,
  ]
  claim before grants.Writable.save(_, name, contents) {
    name == ledger_name
      and (read_ledger returned _
        or (if_missing == :start and read_ledger failed io.Error { reason: :missing, .. }))
      and last LedgerFile.encode returned text
      and contents == text.bytes
  }

  claim if succeeds { grants.Writable.save returned _ }

  folder.with_open(lock_name, f: lock => {
    lock.lock(:exclusive)
    var file = read_ledger(folder.readable) catch io.Error(e) {
      if e.reason != :missing or if_missing == :refuse { fail e }
      LedgerFile {}
    }

    change(edit file)

    // It's saved even if nothing changed, since an earlier try may not have synced that change.
    folder.save(ledger_name, file.encode())
    file.ledger
  })
}

// True if this is the ledger that was last read from the folder.
spec fn is_as_read(changed: Ledger) -> Bool {
  last read_ledger returned was and identical(changed, was.ledger)
}

// True if it has the recorded files that were last read from the folder.
spec fn has_files_as_read(file: LedgerFile) -> Bool {
  last read_ledger returned was and identical(file.recorded, was.recorded)
}

fn read_ledger(folder: Readable) -> LedgerFile {
  // A ledger that's damaged or can't be read is never taken for an empty one, or a missing one.
  claim if succeeds {
    last grants.Readable.read(_, ledger_name) returned bytes
      and last ledger_file.decode(bytes) returned decoded
      and identical(result, decoded)
  }

  claim if fails io.Error { reason: :missing, .. } {
    grants.Readable.read(_, ledger_name) failed io.Error { reason: :missing, .. }
  }

  contents = folder.read(ledger_name)
  ledger_file.decode(contents) catch e {
    fail match e {
      json.Error(cause) => DamagedLedger.bad_json(cause)
      BadEntry(cause) => DamagedLedger.bad_entry(cause)
      BadEarlierName(cause) => DamagedLedger.bad_earlier_name(cause)
    }
  }
}

// Records the folder's new result files, and checks the others.
fn record_folder(edit file: LedgerFile, folder: Readable, policy: Policy, today: Date?) {
  claim if succeeds {
    check_recorded_file never failed and record_new_file never failed
  }

  claim if succeeds {
    last grants.Readable.list_names returned listed and has_gone_through(listed)
  }

  // The names are sorted and start with their dates, so the nights come in order.
  names = folder.list_names(".")
  for at, name in names {
    invariant has_gone_through(names[..at])

    if not results.is_result_file(name) { continue }
    if file.recorded.has(name) {
      check_recorded_file(edit file.recorded, folder, name)
    } else {
      record_new_file(edit file, folder, name, policy, today)
    }
  }
}

// True if each result file among these has been checked or recorded.
spec fn has_gone_through(names: [Text]) -> Bool {
  every listed in names {
    if results.is_result_file(listed) {
      check_recorded_file(name: listed) returned _ or record_new_file(name: listed) returned _
    }
  }
}

// Refuses a recorded file that has changed. Results that were added to it, or replaced, would
// otherwise be lost without a word.
fn check_recorded_file(edit recorded: RecordedFiles, folder: Readable, name: Str) {
  proved require recorded.has(name)

  // It only passes if it's gone, or it's been read again and is as it was.
  claim if succeeds {
    grants.Readable.read(_, name) failed io.Error { reason: :missing, .. }
      or (last grants.Readable.read(_, name) returned contents
        and (old recorded).get(name)?.matches(contents) == true)
  }

  // Nothing changes, but it may gain a checksum that it lacked.
  claim keeps_other_files(old recorded, recorded, name)
  claim identical(recorded, old recorded)
    or (gains_checksum(old recorded, recorded, name)
      and last grants.Readable.read(_, name) returned contents
      and recorded.get(name)?.matches(contents) == true)

  // An entry that's set to the value it had leaves its Map as it was.
  proof maps_go_by_entries()

  // The file may have been deleted since it was listed, or be a link to one that was.
  contents = folder.read(name) catch io.Error { reason: :missing, .. } { return }
  was = recorded.get(name) else never
  if not was.matches(contents) { fail BadResults { file: name, problem: :changed } }
  recorded.put(name, contents)  // It may not have had a checksum.
}

fn record_new_file(
  edit file: LedgerFile,
  folder: Readable,
  name: Str,
  policy: Policy,
  today: Date?,
) {
  proved require not file.recorded.has(name)
  claim keeps_other_files(old file.recorded, file.recorded, name)

  // The whole file is read, and each of its rows is recorded, in order and under its date.
  claim if succeeds {
    file.recorded.has(name) and ledger.Ledger.record never failed
  }

  claim if succeeds {
    last results.parse returned rows and ledger.Ledger.record.calls.size == rows.size
  }

  claim before results.parse(parsed) {
    last grants.Readable.read_text(_, name) returned whole and parsed == whole
  }

  claim before ledger.Ledger.record(_, recorded_night, benchmark, time, _) {
    recorded_night == results.night_of(name)
      and last results.parse returned rows
      and rows.get(ledger.Ledger.record.calls.size) is some(row)
      and row.benchmark == benchmark
      and row.time == time
  }

  night = results.night_of(name) else fail BadResults { file: name, problem: :undated }

  // A mistyped date would make its benchmarks refuse every real night. A day allows for time zones.
  if today is some(date) and days_between(date, night) > 1 {
    fail BadResults { file: name, problem: :in_future }
  }

  text = folder.read_text(name)
  {
    for row in results.parse(text) { record_row(edit file.ledger, night, row, policy) }
  } catch e {
    problem: ResultsProblem = match e {
      csv.ParseError(cause) => :not_csv(cause)
      MissingColumn(cause) => :missing_column(cause)
      BadRow(cause) => :bad_row(cause)
      OutOfOrder(cause) => :out_of_order(cause)
    }

    fail BadResults { file: name, problem }
  }

  file.recorded.put(name, text)
}

// Records a row, unless its name is new and padded. That would start a benchmark that looks like
// another, and the two could never be joined.
fn record_row(edit into: Ledger, night: Date, row: Measurement, policy: Policy) {
  if results.has_blank_end(row.benchmark) and into.baseline(row.benchmark) is none {
    fail BadRow { line: row.line, reason: :padded_name }
  }

  into.record(night, row.benchmark, row.time, policy)
}
