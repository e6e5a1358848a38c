// The ledger as it's written to its file.
import json { Json }
import ./benchmark { Benchmark }
import ./ledger { BadEarlierName, BadEntry, Entry, Ledger }
import ./recorded_files { RecordedFiles }

pub data LedgerFile { ledger: Ledger = Ledger.new(), recorded: RecordedFiles = RecordedFiles.new() }

data Saved {
  regressions: List<Entry>,
  benchmarks: Map<Text, Benchmark>,
  // The file's name for the ledger's `earlier_names`. It's left out if there are none, so that an
  // earlier version can still read the ledger.
  renames: Map<Text, Text>? = none,
  files_read: Map<Text, Size>,
  checksums: Map<Text, Text> = Map(),
}

Saved is Json { is_saved = true }

pub fn LedgerFile.encode(self) -> Text {
  earlier_names = @ledger.earlier_names()
  saved = Saved {
    regressions: @ledger.entries(),
    benchmarks: @ledger.benchmarks_by_name(),
    renames: if earlier_names.is_empty() { none } else { earlier_names },
    files_read: @recorded.sizes,
    checksums: @recorded.checksums,
  }

  json.pretty(json.encode(saved)) + "\n"
}

// Unknown fields are refused, since the next save would drop them.
pub fn decode(contents: [u8]) -> LedgerFile fails json.Error | BadEntry | BadEarlierName {
  saved = json.decode_strict<Saved>(contents)
  ledger = Ledger.restore(saved.benchmarks, saved.regressions, saved.renames else Map())
  LedgerFile { ledger, recorded: RecordedFiles.new(saved.files_read, saved.checksums) }
}

// Whatever is read back from a saved ledger has its regressions, benchmarks, names and files.
pub proof fn reads_back(file: LedgerFile) {
  claim if decode(file.encode()) returns loaded { loaded.recorded == file.recorded }
  claim if decode(file.encode()) returns loaded { loaded.ledger.entries() == file.ledger.entries() }
  claim if decode(file.encode()) returns loaded {
    every name: Text {
      loaded.ledger.benchmarks_by_name().get(name) == file.ledger.benchmarks_by_name().get(name)
    }
  }

  claim if decode(file.encode()) returns loaded {
    every name: Text {
      loaded.ledger.earlier_names().get(name) == file.ledger.earlier_names().get(name)
    }
  }
}
