// What the team would want from generated histories, whatever the rules are. These use no model.
import regressions { Ledger, Nanoseconds }
import time { Date }

type Noise = Int where -9 <= it <= 9
type Loss = Int where 70 <= it <= 5_000
type Overshoot = Int where 0 <= it <= 900
type Percentage = Int where 0 <= it <= 100

fn run_night(edit ledger: Ledger, edit day: Int, time: Int) {
  ledger.record(Date.from_day_number(day), "parse", Nanoseconds(time))
  day += 1
}

// Takes the benchmark to each of these times, for long enough that it becomes the baseline.
fn stay_at(edit ledger: Ledger, edit day: Int, times: [Int]) {
  for time in times {
    for _ in 0..6 { run_night(edit ledger, edit day, time) }
  }
}

// Each loss is fixed before the next, and the benchmark ends at 1000.
fn fix_each(edit ledger: Ledger, edit day: Int, losses: [Loss]) {
  stay_at(edit ledger, edit day, [1000])
  for loss in losses { stay_at(edit ledger, edit day, [1000 + loss, 1000]) }
}

test "a real slowdown and its fix are found through noise of under 1%" (
  loss: Loss,
  noise: [Noise; 15],
) {
  var ledger = Ledger.new()
  for day, offset in noise {
    time = if 5 <= day < 10 { 1000 + loss + offset } else { 1000 + offset }
    ledger.record(Date.from_day_number(day), "parse", Nanoseconds(time))
    if day == 9 {
      expect ledger.entries().map(entry => entry.stage) == [:confirmed]
    }
  }

  expect ledger.entries().map(entry => entry.stage) == [:fixed]
}

test "nothing stays open once a benchmark has settled at its first time, or a faster one" (
  losses: List<Loss>,
  overshoot: Overshoot,
) {
  var ledger = Ledger.new(), day = 0, time = 1000
  stay_at(edit ledger, edit day, [time])
  for loss in losses {
    time += loss
    stay_at(edit ledger, edit day, [time])
  }

  stay_at(edit ledger, edit day, [1000 - overshoot])
  expect ledger.open_regressions().is_empty() and ledger.healthy_time("parse") is none
}

test "something stays open while a recovering benchmark is over the threshold of its first time" (
  losses: List<Loss>,
  shares_left: List<Percentage>,
) {
  var ledger = Ledger.new(), day = 0, lost = 0
  stay_at(edit ledger, edit day, [1000])
  for loss in losses {
    lost += loss
    stay_at(edit ledger, edit day, [1000 + lost])
  }

  for share in shares_left {
    lost = lost * share / 100
    stay_at(edit ledger, edit day, [1000 + lost])
    if lost > 50 { expect ledger.unrecovered() > 0 }
  }
}

test "noise of under 1% leaves a regression standing, however much of it was recovered" (
  loss: Loss,
  shares_left: List<Percentage>,
  noise: [Noise; 3],
) {
  var ledger = Ledger.new(), day = 0, lost = 10 * loss
  stay_at(edit ledger, edit day, [1000, 1000 + lost])
  for share in shares_left {
    // Each step leaves a little more than the tolerance, or much more.
    lost = lost * (10 + share * 8 / 10) / 100 + 1
    if lost <= 50 { return }
    stay_at(edit ledger, edit day, [1000 + lost])
    for offset in noise {
      run_night(edit ledger, edit day, 1000 + lost + offset)
      expect ledger.open_regressions().any(entry => entry.stage.is_standing)
    }
  }
}

test "spikes that don't last leave no trace on what's real" (
  fixed: List<Loss>,
  open: Loss?,
  spikes: [Loss; 2],
) {
  var ledger = Ledger.new(), day = 0
  fix_each(edit ledger, edit day, fixed)
  usual = 1000 + (open else 0)
  stay_at(edit ledger, edit day, [usual])
  was = copy ledger

  for spike in spikes[..each(1, 2)] { run_night(edit ledger, edit day, usual + spike) }
  stay_at(edit ledger, edit day, [usual])
  expect ledger.entries().first_items(was.entries().size) == was.entries()
  expect ledger.unrecovered() == was.unrecovered()
  expect ledger.baseline("parse") == was.baseline("parse")
}

test "a slowdown that lasts is counted once, even if it starts with a spike" (
  fixed: List<Loss>,
  loss: Loss,
  spike: Loss?,
) {
  var ledger = Ledger.new(), day = 0
  fix_each(edit ledger, edit day, fixed)
  run_night(edit ledger, edit day, 1000 + loss + (spike else 0))
  for _ in 0..6 {
    run_night(edit ledger, edit day, 1000 + loss)
    expect ledger.unrecovered() == Nanoseconds(loss)
  }

  expect ledger.open_regressions().map(entry => entry.stage)
    == [if fixed.is_empty() { :confirmed } else { :recurred }]
}
