// Times the questions that a chart asks during a replay in memory.
import io
import random
import regressions { Ledger, Nanoseconds }
import time { Date }

// Two noisy years of 2,000 benchmarks close about 300,000 regressions.
fn check_replay() -> u8 {
  names = List.filled_by(2_000, number => "suite/case_{number}")
  var rng = random.new(1), ledger = Ledger.new(), recording = 0s, asking = 0s
  for night in 0..730 {
    // The two take turns, so a busy machine slows both.
    start = Clock.monotonic()
    for name in names {
      time = 826 + rng.below(88) + rng.below(88) + rng.below(88) + rng.below(88)
      ledger.record(Date.from_day_number(night), name, Nanoseconds(time))
    }

    recorded = Clock.monotonic()
    total = ledger.unrecovered()
    open = ledger.open_regressions()
    recording += recorded - start
    asking += Clock.monotonic() - recorded

    // The full list is too slow to make on every night.
    if night % 73 == 72 {
      entries = ledger.entries()
      if open != entries.filter(entry => entry.stage.is_open)
          or total.units != entries.sum(entry => entry.remaining.units) {
        return io.report(1, "the answers on night {night} should agree with the full list")
      }
    }
  }

  if asking > recording {
    return io.report(1, "asking took {asking}, and recording {recording}")
  }

  0
}

fn main() -> u8 { check_replay() }
