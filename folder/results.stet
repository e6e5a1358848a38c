// Recording a folder's result files in its ledger.

part of regressions

pub data BadResults { file: Text, problem: ResultsProblem }

BadResults is Shown {
  fn text(self) -> LogLine {
    match @problem {
      :undated => "{@file}: the name has to start with a date, as 2027-01-07.csv does"
      :in_future => "{@file}: its date is in the future, more than a day after today"
      :changed => "{@file}: it has changed since it was recorded in the ledger"
      :not_csv(e) => "{@file}: {e}"
      :missing_column(e) => "{@file}: {e}"
      :bad_row(e) => "{@file}: {e}"
      :out_of_order(e) => "{@file}: {e}"
    }
  }
}

pub type ResultsProblem =
  | undated
  | in_future
  | changed
  | not_csv(csv.ParseError)
  | missing_column(MissingColumn)
  | bad_row(BadRow)
  | out_of_order(OutOfOrder)

// Records the folder's new result files, and checks the others.
fn record_folder(edit file: LedgerFile, folder: Readable, policy: Policy, today: Date?) {
  claim if succeeds {
    check_recorded_file never failed and record_new_file never failed
  }

  claim if succeeds {
    last grants.Readable.list_names returned listed and has_gone_through(listed)
  }

  // The names are sorted and start with their dates, so the nights come in order.
  names = folder.list_names(".")
  for at, name in names {
    invariant has_gone_through(names[..at])

    if not results.is_result_file(name) { continue }
    match file.recorded.get(name) {
      some(was) => check_recorded_file(edit file.recorded, folder, name, was)
      none => record_new_file(edit file, folder, name, policy, today)
    }
  }
}

// Refuses a recorded file that has changed. Results that were added to it, or replaced, would
// otherwise be lost without a word.
fn check_recorded_file(
  edit recorded: RecordedFiles,
  folder: Readable,
  name: Str,
  was: RecordedFile,
) {
  proved require recorded.get(name) == was

  // It only passes if it's gone, or it's been read again and is as it was.
  claim if succeeds {
    grants.Readable.read(_, name) failed io.Error { reason: :missing, .. }
      or (last grants.Readable.read(_, name) returned contents and was.matches(contents))
  }

  // Nothing changes, but it may gain a checksum that it lacked.
  claim keeps_other_files(old recorded, recorded, name)
  claim identical(recorded, old recorded)
    or (gains_checksum(old recorded, recorded, name)
      and last grants.Readable.read(_, name) returned contents
      and recorded.get(name)?.matches(contents) == true)

  // An entry that's set to the value it had leaves its Map as it was.
  proof maps_go_by_entries()

  // The file may have been deleted since it was listed, or be a link to one that was.
  contents = folder.read(name) catch io.Error { reason: :missing, .. } { return }
  if not was.matches(contents) { fail BadResults { file: name, problem: :changed } }
  recorded.put(name, contents)  // It may not have had a checksum.
}

fn record_new_file(
  edit file: LedgerFile,
  folder: Readable,
  name: Str,
  policy: Policy,
  today: Date?,
) {
  proved require not file.recorded.has(name)
  claim keeps_other_files(old file.recorded, file.recorded, name)

  // The whole file is read, and each of its rows is recorded, in order and under its date.
  claim if succeeds {
    file.recorded.has(name) and ledger.Ledger.record never failed
  }

  claim if succeeds {
    last results.parse returned rows and ledger.Ledger.record.calls.size == rows.size
  }

  claim before results.parse(parsed) {
    last grants.Readable.read_text(_, name) returned whole and parsed == whole
  }

  claim before ledger.Ledger.record(_, recorded_night, benchmark, time, _) {
    recorded_night == results.night_of(name)
      and last results.parse returned rows
      and rows.get(ledger.Ledger.record.calls.size) is some(row)
      and row.benchmark == benchmark
      and row.time == time
  }

  night = results.night_of(name) else fail BadResults { file: name, problem: :undated }

  // A mistyped date would make its benchmarks refuse every real night. A day allows for time zones.
  if today is some(date) and days_between(date, night) > 1 {
    fail BadResults { file: name, problem: :in_future }
  }

  text = folder.read_text(name)
  {
    for row in results.parse(text) { record_row(edit file.ledger, night, row, policy) }
  } catch e {
    problem: ResultsProblem = match e {
      csv.ParseError(cause) => :not_csv(cause)
      MissingColumn(cause) => :missing_column(cause)
      BadRow(cause) => :bad_row(cause)
      OutOfOrder(cause) => :out_of_order(cause)
    }

    fail BadResults { file: name, problem }
  }

  file.recorded.put(name, text)
}

// Records a row, unless its name is new and padded. That would start a benchmark that looks like
// another, and the two could never be joined.
fn record_row(edit into: Ledger, night: Date, row: Measurement, policy: Policy) {
  if results.has_blank_end(row.benchmark) and into.baseline(row.benchmark) is none {
    fail BadRow { line: row.line, reason: :padded_name }
  }

  into.record(night, row.benchmark, row.time, policy)
}

// True if each result file among these has been checked or recorded.
spec fn has_gone_through(names: [Text]) -> Bool {
  every listed in names {
    if results.is_result_file(listed) {
      check_recorded_file(name: listed) returned _ or record_new_file(name: listed) returned _
    }
  }
}
