// Tracks each regression in nightly benchmarks, from detected through confirmed, fixed and
// recurred.
//
//     ledger = regressions.update(grants.writable("results"))
//     for entry in ledger.open_regressions() { Console.print("{entry.benchmark}: {entry.stage}") }

pub module

import csv
import grants { Readable, Writable }
import io
import json
import ./ledger
import ./ledger_file { LedgerFile }
import ./lifecycle
import ./policy
import ./results

pub type Ledger = ledger.Ledger
pub type Entry = ledger.Entry
pub type Stage = lifecycle.Stage
pub type Event = lifecycle.Event
pub type Change = lifecycle.Change

pub type Policy = policy.Policy
pub type NightCount = policy.NightCount
pub type Percent = policy.Percent
pub type Hundredths = policy.Hundredths
pub type Nanoseconds = policy.Nanoseconds
pub type Time = policy.Time

pub type OutOfOrder = ledger.OutOfOrder
pub type TotalTooLarge = ledger.TotalTooLarge
pub type BadEntry = ledger.BadEntry
pub type EntryProblem = ledger.EntryProblem
pub type MissingColumn = results.MissingColumn
pub type BadRow = results.BadRow
pub type RowProblem = results.RowProblem

const ledger_name = "ledger.json"
const lock_name = ".ledger.lock"

pub data BadResults { file: Text, problem: ResultsProblem }

pub type ResultsProblem =
  | undated
  | changed
  | not_csv(csv.ParseError)
  | missing_column(MissingColumn)
  | bad_row(BadRow)
  | out_of_order(OutOfOrder)

BadResults is Shown {
  fn text(self) -> LogLine {
    match @problem {
      :undated => "{@file}: the name has to start with a date, as 2027-01-07.csv does"
      :changed => "{@file}: it has changed since it was recorded in the ledger"
      :not_csv(e) => "{@file}: {e}"
      :missing_column(e) => "{@file}: {e}"
      :bad_row(e) => "{@file}: {e}"
      :out_of_order(e) => "{@file}: {e}"
    }
  }
}

pub type DamagedLedger = bad_json(json.Error) | bad_entry(BadEntry)

DamagedLedger is Shown {
  fn text(self) -> LogLine {
    match self {
      :bad_json(e) => "{ledger_name} is damaged: {e}"
      :bad_entry(e) => "{ledger_name} is damaged: {e}"
    }
  }
}

// Records the folder's new result files in its ledger, saves that, and returns it. If any file is
// refused, nothing is saved. Fails with `:busy` while another update of the folder is running.
//
// It takes a handle, and not a Path for ports that say `reads` and `writes`, since a package can
// only call those if its user trusts it with everything that the program can reach.
pub fn update(folder: Writable, policy: Policy = Policy {}) -> Ledger
    fails io.Error | BadResults | DamagedLedger uses files {
  folder.with_open(lock_name, f: lock => {
    lock.lock(:exclusive)
    var file = read_ledger(folder.readable) catch io.Error { reason: :missing, .. } {
      LedgerFile {}
    }

    // The names are sorted and start with their dates, so the nights come in order.
    for name in folder.readable.list_names(".") {
      if results.is_result_file(name) { record_if_new(edit file, folder.readable, name, policy) }
    }

    folder.save(ledger_name, file.encode())
    file.ledger
  })
}

// Returns the ledger that the last update saved. Fails with `:missing` if there hasn't been one.
pub fn load(folder: Readable) -> Ledger fails io.Error | DamagedLedger uses files.read {
  read_ledger(folder).ledger
}

fn read_ledger(folder: Readable) -> LedgerFile {
  contents = folder.read(ledger_name)
  ledger_file.decode(contents) catch e {
    fail match e {
      json.Error(cause) => DamagedLedger.bad_json(cause)
      BadEntry(cause) => DamagedLedger.bad_entry(cause)
    }
  }
}

fn record_if_new(edit file: LedgerFile, folder: Readable, name: Str, policy: Policy) {
  if file.files_read.get(name) is some(size) {
    // Rows that were added to a recorded file would otherwise be lost without a word.
    if size_of(folder, name) is some(size_now) and size_now != size {
      fail BadResults { file: name, problem: :changed }
    }

    return
  }

  night = results.night_of(name) else fail BadResults { file: name, problem: :undated }
  text = folder.read_text(name)
  {
    for row in results.parse(text) { file.ledger.record(night, row.benchmark, row.time, policy) }
  } catch e {
    problem: ResultsProblem = match e {
      csv.ParseError(cause) => :not_csv(cause)
      MissingColumn(cause) => :missing_column(cause)
      BadRow(cause) => :bad_row(cause)
      OutOfOrder(cause) => :out_of_order(cause)
    }

    fail BadResults { file: name, problem }
  }

  file.files_read[name] = text.size
}

// Returns how many bytes reading the file would give, or none if it has been deleted.
fn size_of(folder: Readable, name: Str) -> Int? {
  stat = try folder.stat(name)
  if stat.kind != :link { return stat.size }

  // A link's own size is that of the path in it, and a handle can only follow one by reading.
  contents = folder.read(name) catch io.Error { reason: :missing, .. } { return none }
  contents.size
}
