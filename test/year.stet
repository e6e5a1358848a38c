// Runs a year of nights with 2,000 benchmarks through a real folder.
import grants
import io
import regressions
import time { Date }

const benchmark_count = 2_000

// Every benchmark slows on night 10. It's fixed on night 20, slows again on night 30, and so on.
fn save_night(folder: Path, night: Int) {
  save_time(folder, night, if night / 10 % 2 == 1 { 1500 } else { 1000 })
}

fn save_time(folder: Path, night: Int, time: Int) {
  var text = "benchmark,nanoseconds\n"
  for number in 0..benchmark_count { text.add("suite/case_{number},{time}\n") }
  io.save("{folder}/{Date.from_day_number(20_000 + night)}.csv", text, durable: false)
}

fn main() -> u8 {
  io.with_temp_folder(folder => {
    for night in 0..370 { save_night(folder, night) }
    if regressions.update(grants.writable(folder)).unrecovered() != 0 {
      return io.report(1, "every regression should be fixed")
    }

    for night in 370..373 { save_night(folder, night) }
    _ = regressions.update(grants.writable(folder))
    ledger = regressions.load(grants.readable(folder))
    recurred = ledger.open_regressions().count(entry => entry.stage == :recurred)
    if recurred != benchmark_count
        or ledger.unrecovered() != regressions.Nanoseconds(500 * recurred) {
      return io.report(1, "every regression should have recurred, with a loss of 500")
    }

    _ = regressions.accept(grants.writable(folder), benchmark_count, "worth it")

    // The next nights still come under the old name.
    _ = regressions.rename(grants.writable(folder), "suite/case_0", "suite/first")
    for night in 373..376 { save_time(folder, night, 700) }
    entries = regressions.update(grants.writable(folder)).entries()
    if entries.count(entry => entry.stage == :accepted) != 1
        or entries.count(entry => entry.stage == :cleared) != benchmark_count - 1 {
      return io.report(1, "one regression should be accepted, and the others cleared")
    }

    if entries[0].benchmark != "suite/first" or entries[0].stage != :cleared {
      return io.report(1, "the first regression should be cleared under its benchmark's new name")
    }

    0
  })
}
