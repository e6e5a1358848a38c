// The ledger as it's written to its file.
import json { Json }
import ./benchmark { Benchmark }
import ./ledger { BadEntry, Entry, Ledger }

pub data LedgerFile {
  ledger: Ledger = Ledger.new(),
  // The result files that are in the ledger, each with its size in bytes when it was read.
  files_read: Map<Text, Size> = Map(),
}

data Saved {
  regressions: List<Entry>,
  benchmarks: Map<Text, Benchmark>,
  files_read: Map<Text, Size>,
}

Saved is Json { is_saved = true }

pub fn LedgerFile.encode(self) -> Text {
  saved = Saved {
    regressions: @ledger.entries(),
    benchmarks: @ledger.benchmarks_by_name(),
    files_read: @files_read,
  }

  json.pretty(json.encode(saved)) + "\n"
}

// Unknown fields are refused, since the next save would drop them.
pub fn decode(contents: [u8]) -> LedgerFile fails json.Error | BadEntry {
  Saved { regressions, benchmarks, files_read } = json.decode_strict<Saved>(contents)
  LedgerFile { ledger: Ledger.restore(benchmarks, regressions), files_read }
}

// Whatever is read back from a saved ledger has its regressions, its benchmarks and its files.
pub proof fn reads_back(file: LedgerFile) {
  claim if decode(file.encode()) returns loaded { loaded.files_read == file.files_read }
  claim if decode(file.encode()) returns loaded { loaded.ledger.entries() == file.ledger.entries() }
  claim if decode(file.encode()) returns loaded {
    every name: Text {
      loaded.ledger.benchmarks_by_name().get(name) == file.ledger.benchmarks_by_name().get(name)
    }
  }
}
