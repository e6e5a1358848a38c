// Locking, reading and saving the ledger in a folder.

part of regressions

const ledger_name = "ledger.json"
const lock_name = ".ledger.lock"

pub type DamagedLedger =
  | bad_json(json.Error)
  | bad_entry(BadEntry)
  | bad_earlier_name(BadEarlierName)

DamagedLedger is Shown {
  fn text(self) -> LogLine {
    match self {
      :bad_json(e) => "{ledger_name} is damaged: {e}"
      :bad_entry(e) => "{ledger_name} is damaged: {e}"
      :bad_earlier_name(e) => "{ledger_name} is damaged: {e}"
    }
  }
}

// What to do if the folder has no ledger yet.
type IfMissing = start | refuse

// Locks the folder's ledger, reads it, lets `change` edit it, and saves it unless that fails.
fn change_ledger<E>(
  folder: Writable,
  if_missing: IfMissing,
  change: fn(edit LedgerFile) fails E | io.Error,
) -> Ledger fails E | io.Error | DamagedLedger {
  // The ledger is locked from before it's read until it's saved.
  claim before read_ledger(_) { grants.File.lock(_, :exclusive) returned _ }
  claim before grants.File.lock(_, mode) { mode == :exclusive }
  claim before grants.Writable.with_open(_, name, _, _) { name == lock_name }
  claim before grants.Writable.save(_, _, _) { not grants.Writable.with_open returned _ }

  // Nothing but the ledger is written, and never over one that couldn't be read.
  claim never uses files except [
    files.read,
    grants.Writable.with_open,
    grants.File.lock,
    grants.Writable.save,
  ]
  claim before grants.Writable.save(_, name, contents) {
    name == ledger_name
      and (read_ledger returned _
        or (if_missing == :start and read_ledger failed io.Error { reason: :missing, .. }))
      and last LedgerFile.encode returned text
      and contents == text.bytes
  }

  claim if succeeds { grants.Writable.save returned _ }

  folder.with_open(lock_name, f: lock => {
    lock.lock(:exclusive)
    var file = read_ledger(folder.readable) catch io.Error(e) {
      if e.reason != :missing or if_missing == :refuse { fail e }
      LedgerFile {}
    }

    change(edit file)

    // It's saved even if nothing changed, since an earlier try may not have synced that change.
    folder.save(ledger_name, file.encode())
    file.ledger
  })
}

fn read_ledger(folder: Readable) -> LedgerFile {
  // A ledger that's damaged or can't be read is never taken for an empty one, or a missing one.
  claim if succeeds {
    last grants.Readable.read(_, ledger_name) returned bytes
      and last ledger_file.decode(bytes) returned decoded
      and identical(result, decoded)
  }

  claim if fails io.Error { reason: :missing, .. } {
    grants.Readable.read(_, ledger_name) failed io.Error { reason: :missing, .. }
  }

  contents = folder.read(ledger_name)
  ledger_file.decode(contents) catch e {
    fail match e {
      json.Error(cause) => DamagedLedger.bad_json(cause)
      BadEntry(cause) => DamagedLedger.bad_entry(cause)
      BadEarlierName(cause) => DamagedLedger.bad_earlier_name(cause)
    }
  }
}

// True if this is the ledger that was last read from the folder.
spec fn is_as_read(changed: Ledger) -> Bool {
  last read_ledger returned was and identical(changed, was.ledger)
}

// True if it has the recorded files that were last read from the folder.
spec fn has_files_as_read(file: LedgerFile) -> Bool {
  last read_ledger returned was and identical(file.recorded, was.recorded)
}
