// Tracks each regression in nightly benchmarks, from detected through confirmed, fixed and
// recurred.
//
//     ledger = regressions.update(grants.writable("results"), today: time.date(Clock.now()))
//     for entry in ledger.open_regressions() { Console.print("{entry.benchmark}: {entry.stage}") }

pub module

part folder/ledger, folder/results

import csv
import grants { Readable, Writable }
import io
import json
import time { Date, days_between }
import ./ledger
import ./ledger_file { LedgerFile }
import ./lifecycle
import ./policy
import ./recorded_files { RecordedFile, RecordedFiles, gains_checksum, keeps_other_files }
import ./results { Measurement }

pub type Ledger = ledger.Ledger
pub type Entry = ledger.Entry
pub type Stage = lifecycle.Stage
pub type Event = lifecycle.Event
pub type Change = lifecycle.Change

pub type Policy = policy.Policy
pub type NightCount = policy.NightCount
pub type Percent = policy.Percent
pub type Hundredths = policy.Hundredths
pub type Nanoseconds = policy.Nanoseconds
pub type Time = policy.Time

pub type OutOfOrder = ledger.OutOfOrder
pub type TotalTooLarge = ledger.TotalTooLarge
pub type NotAccepted = ledger.NotAccepted
pub type AcceptProblem = ledger.AcceptProblem
pub type NotRenamed = ledger.NotRenamed
pub type RenameProblem = ledger.RenameProblem
pub type BadEntry = ledger.BadEntry
pub type EntryProblem = ledger.EntryProblem
pub type BadEarlierName = ledger.BadEarlierName
pub type EarlierNameProblem = ledger.EarlierNameProblem
pub type MissingColumn = results.MissingColumn
pub type BadRow = results.BadRow
pub type RowProblem = results.RowProblem

// Records the folder's new result files in its ledger, saves that, and returns it. If any file is
// refused, nothing is saved. Fails with `:busy` while another run is changing the ledger.
// If you give today's date, a new file that's dated more than a day after it is refused.
//
// It takes a handle, and not a Path for ports that say `reads` and `writes`, since a package can
// only call those if its user trusts it with everything that the program can reach.
pub fn update(folder: Writable, policy: Policy = Policy {}, today: Date? = none) -> Ledger
    fails io.Error | BadResults | DamagedLedger uses files {
  // Every result is recorded under the caller's policy.
  claim before ledger.Ledger.record(_, _, _, _, used) { used == policy }

  // Nothing is saved until it has gone through all the result files, and refused none.
  claim if succeeds { record_folder never failed }
  claim before grants.Writable.save(_, _, _) {
    record_folder returned _ and record_folder never failed
  }

  // No night gets in that's more than a day after today.
  claim before ledger.Ledger.record(_, night, _, _, _) {
    if today is some(date) { night.day_number() <= date.day_number() + 1 }
  }

  // No benchmark is started under a name that has something invisible at either end.
  claim before ledger.Ledger.record(known, _, name, _, _) {
    if results.is_padded(name) { known.baseline(name) is not none }
  }

  claim never uses files except [files.read, change_ledger]
  claim never uses read_ledger except [change_ledger]
  claim change_ledger.calls.size == 1 and if succeeds { change_ledger returned _ }

  change_ledger(folder, :start, file => record_folder(edit file, folder.readable, policy, today))
}

// Accepts an open regression in the folder's ledger, saves that, and returns it. It records no
// result files. Fails with `:missing` if there's no ledger yet, and with `:busy` while another run
// is changing it.
pub fn accept(folder: Writable, number: Int, reason: Str) -> Ledger
    fails io.Error | NotAccepted | DamagedLedger uses files {
  // Whatever is in the ledger's file, it doesn't crash the caller.
  claim never panics

  // It's the saved ledger that the caller's regression is accepted in, before it's saved again.
  claim before ledger.Ledger.accept(changed, chosen, given) {
    is_as_read(changed) and chosen == number and given == reason
  }

  claim before LedgerFile.encode(file) {
    ledger.Ledger.accept returned _
      and file.ledger.entries().get(number - 1)?.stage == :accepted
      and has_files_as_read(file)
  }

  claim ledger.Ledger.record never called
  claim never uses files except [files.read, change_ledger]
  claim never uses read_ledger except [change_ledger]
  claim change_ledger.calls.size == 1 and if succeeds { change_ledger returned _ }

  change_ledger(folder, :refuse, file => file.ledger.accept(number, reason))
}

// Renames a benchmark in the folder's ledger, saves that, and returns it. It records no result
// files. Fails with `:missing` if there's no ledger yet, and with `:busy` while another run is
// changing it.
pub fn rename(folder: Writable, benchmark: Str, new_name: Str) -> Ledger
    fails io.Error | NotRenamed | DamagedLedger uses files {
  // It's the saved ledger that the caller's benchmark is renamed in, before it's saved again.
  claim before ledger.Ledger.rename(changed, chosen, given) {
    is_as_read(changed) and chosen == benchmark and given == new_name
  }

  claim before LedgerFile.encode(file) {
    ledger.Ledger.rename returned _ and has_files_as_read(file)
  }

  claim before LedgerFile.encode(file) {
    if file.ledger.benchmarks_by_name() returns benchmarks { benchmarks.has(new_name.trim()) }
  }

  claim ledger.Ledger.record never called
  claim never uses files except [files.read, change_ledger]
  claim never uses read_ledger except [change_ledger]
  claim change_ledger.calls.size == 1 and if succeeds { change_ledger returned _ }

  change_ledger(folder, :refuse, file => file.ledger.rename(benchmark, new_name))
}

// Returns the ledger that was last saved. Fails with `:missing` if there hasn't been an update.
pub fn load(folder: Readable) -> Ledger fails io.Error | DamagedLedger uses files.read {
  read_ledger(folder).ledger
}
