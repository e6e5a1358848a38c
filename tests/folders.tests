// Helpers for the tests that use a folder of results.
import grants { Writable }
import regressions { Ledger, update }
import time { Date }

pub const ledger_name = "ledger.json"

pub fn january(day: Int) -> Date { Date.of(2027, 1, day) else panic("January has that day") }

pub fn add_results(folder: Writable, name: Str, rows: Str) {
  folder.save(name, "benchmark,nanoseconds\n{rows}\n")
}

// Adds a result of the benchmark for each night from this day of January.
pub fn add_nights(folder: Writable, first_day: Int, times: [Int], benchmark: Str = "parse") {
  for at, time in times {
    add_results(folder, "{january(first_day + at)}.csv", "{benchmark},{time}")
  }
}

// Returns a folder whose ledger has these nights of `parse`.
pub fn recorded(times: [Int]) -> Writable {
  folder = grants.fake_folder()
  add_nights(folder, 1, times)
  _ = update(folder)
  folder
}

// Returns a folder with no ledger yet, in which `parse` has been slow on the last two of three
// nights.
pub fn three_nights() -> Writable {
  folder = grants.fake_folder()
  add_results(folder, "2027-01-03.csv", "parse,120\nrender,50")
  add_results(folder, "2027-01-01.csv", "parse,100\nrender,50")
  add_results(folder, "2027-01-02.csv", "parse,120")
  folder
}

// Returns a folder that has just this ledger.
pub fn with_ledger(text: Str) -> Writable {
  folder = grants.fake_folder()
  folder.save(ledger_name, text)
  folder
}

pub fn saved_text(folder: Writable) -> Text { folder.readable.read_text(ledger_name) }

pub fn summary(ledger: Ledger) -> Text {
  ledger.entries().map(entry => "{entry.benchmark} {entry.stage} {entry.remaining}").join(", ")
}

// Returns the message that an update fails with, or "" if it succeeds.
pub fn refusal(folder: Writable, today: Date? = none) -> Text {
  _ = update(folder, today: today) catch e { return "{e}" }
  ""
}
