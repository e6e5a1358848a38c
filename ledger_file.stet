// The ledger as it's written to its file.
import crc
import json { Json }
import ./benchmark { Benchmark }
import ./ledger { BadEarlierName, BadEntry, Entry, Ledger }

pub data LedgerFile {
  ledger: Ledger = Ledger.new(),
  // The result files that are in the ledger, each with its size in bytes when it was read.
  files_read: Map<Text, Size> = Map(),
  // Their checksums. An earlier version of this package saved none, so a file may have only a size.
  checksums: Map<Text, Text> = Map(),
}

data Saved {
  regressions: List<Entry>,
  benchmarks: Map<Text, Benchmark>,
  // The file's name for the ledger's `earlier_names`. It's left out if there are none, so that an
  // earlier version can still read the ledger.
  renames: Map<Text, Text>? = none,
  files_read: Map<Text, Size>,
  checksums: Map<Text, Text> = Map(),
}

Saved is Json { is_saved = true }

// It's text, since tools that edit JSON round a number of 64 bits.
fn checksum(contents: [u8]) -> Text { crc.crc64(0, contents).hex(16) }

pub fn LedgerFile.note_read(edit self, name: Str, contents: [u8]) {
  claim @files_read.has(name) and @checksums.has(name) and @matches(name, contents)

  @files_read[name] = contents.size
  @checksums[name] = checksum(contents)
}

// True if the result file had no checksum and now has one, and that's the only difference.
pub spec fn gains_checksum(was: LedgerFile, now: LedgerFile, name: Str) -> Bool {
  not was.checksums.has(name)
    and now.checksums.has(name)
    and now.checksums.size == was.checksums.size + 1
    and now.checksums.entry_list()[..was.checksums.size] == was.checksums.entry_list()
    and identical(now, LedgerFile { ..was, checksums: now.checksums })
}

// Returns true if the result file was recorded, and these are the contents that it had.
pub fn LedgerFile.matches(self, name: Str, contents: [u8]) -> Bool {
  if @checksums.get(name) is some(recorded) and recorded != checksum(contents) { return false }
  @files_read.get(name) == contents.size
}

pub fn LedgerFile.encode(self) -> Text {
  earlier_names = @ledger.earlier_names()
  saved = Saved {
    regressions: @ledger.entries(),
    benchmarks: @ledger.benchmarks_by_name(),
    renames: if earlier_names.is_empty() { none } else { earlier_names },
    files_read: @files_read,
    checksums: @checksums,
  }

  json.pretty(json.encode(saved)) + "\n"
}

// Unknown fields are refused, since the next save would drop them.
pub fn decode(contents: [u8]) -> LedgerFile fails json.Error | BadEntry | BadEarlierName {
  saved = json.decode_strict<Saved>(contents)
  ledger = Ledger.restore(saved.benchmarks, saved.regressions, saved.renames else Map())
  LedgerFile { ledger, files_read: saved.files_read, checksums: saved.checksums }
}

// Whatever is read back from a saved ledger has its regressions, benchmarks, names and files.
pub proof fn reads_back(file: LedgerFile) {
  claim if decode(file.encode()) returns loaded { loaded.files_read == file.files_read }
  claim if decode(file.encode()) returns loaded { loaded.checksums == file.checksums }
  claim if decode(file.encode()) returns loaded { loaded.ledger.entries() == file.ledger.entries() }
  claim if decode(file.encode()) returns loaded {
    every name: Text {
      loaded.ledger.benchmarks_by_name().get(name) == file.ledger.benchmarks_by_name().get(name)
    }
  }

  claim if decode(file.encode()) returns loaded {
    every name: Text {
      loaded.ledger.earlier_names().get(name) == file.ledger.earlier_names().get(name)
    }
  }
}
