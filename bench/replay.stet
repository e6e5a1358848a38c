// Times the questions that a chart asks during a replay in memory.
import io
import random
import regressions { Ledger, Nanoseconds }
import time { Date }

// Two noisy years of 2,000 benchmarks close about 300,000 regressions.
fn check_replay() -> u8 {
  names = List.filled_by(2_000, number => "suite/case_{number}")
  var rng = random.new(1), ledger = Ledger.new(), recording = 0s, asking = 0s
  for night in 0..730 {
    // The two take turns, so a busy machine slows both.
    start = Clock.monotonic()
    for name in names {
      time = 826 + rng.below(88) + rng.below(88) + rng.below(88) + rng.below(88)
      ledger.record(Date.from_day_number(night), name, Nanoseconds(time))
    }

    recorded = Clock.monotonic()
    total = ledger.unrecovered()
    open = ledger.open_regressions()
    recording += recorded - start
    asking += Clock.monotonic() - recorded

    // The full list is too slow to make on every night.
    if night % 73 == 72 {
      entries = ledger.entries()
      if open != entries.filter(entry => entry.stage.is_open)
          or total.units != entries.sum(entry => entry.remaining.units) {
        return io.report(1, "the answers on night {night} should agree with the full list")
      }
    }
  }

  if asking > recording {
    return io.report(1, "asking took {asking}, and recording {recording}")
  }

  0
}

fn record_nights(edit ledger: Ledger, name: Str, times: [Int]) {
  for night, time in times {
    ledger.record(Date.from_day_number(night), name, Nanoseconds(time))
  }
}

// Returns the best of several tries, since a busy machine only ever adds to one.
fn time_to_ask(ledger: Ledger) -> Duration {
  tries = List.filled_by(20, _ => {
    start = Clock.monotonic()
    for _ in 0..20 {
      if ledger.unrecovered() != 50_000 or ledger.open_regressions().size != 100 {
        panic("100 regressions are open, with 500 each")
      }
    }

    Clock.monotonic() - start
  })

  tries.min() else never
}

// Each of these leaves a benchmark's regressions closed, once an open one has been accepted.
const pasts: List<List<Int>> = [
  [1000, 1500, 1000],
  [1000, 1500, 1500, 1500, 1000],
  [1000, 1500, 1500, 1500, 1000, 1500, 1500, 1500, 1000],
  [1000, 1500, 1500, 1500, 700, 700, 700],
  [1000, 1500],
  [1000, 1500, 1500, 1500],
]

// However regressions were closed, 200 of them for each open one add little to an answer's cost.
fn check_closed_cost_nothing() -> u8 {
  for past in pasts {
    var ledger = Ledger.new()
    for number in 0..100 { record_nights(edit ledger, "open_{number}", [1000, 1500]) }
    alone = time_to_ask(ledger)

    for number in 0..20_000 { record_nights(edit ledger, "closed_{number}", past) }
    for entry in ledger.open_regressions()[100..] { ledger.accept(entry.number, "worth it") }
    among_closed = time_to_ask(ledger)
    if among_closed > alone * 5 {
      return io.report(1, "asking took {among_closed} after {past}, and {alone} before")
    }
  }

  0
}

fn main() -> u8 { max(check_closed_cost_nothing(), check_replay()) }
