fn night(number: Int) -> Date { Date.from_day_number(20_000 + number) }

// Returns a ledger in which one benchmark took these times, on nights in a row.
fn after(times: [Time], policy: Policy = Policy {}) -> Ledger {
  var ledger = Ledger.new()
  for number, time in times { ledger.record(night(number), "parse", time, policy) }
  ledger
}

fn Ledger.summary(self) -> Text {
  @entries().map(entry => "{entry.stage} {entry.remaining.to_int(:up)}").join(", ")
}

test "noise isn't a regression, and doesn't move the baseline" {
  ledger = after([1000, 1050, 950, 1030])
  expect ledger.entries().is_empty()
  expect ledger.baseline("parse") == 1000 and ledger.baseline("render") is none
}

test "a slowdown is detected, and confirmed when it repeats" {
  expect after([1000, 1200]).summary() == "detected 200"
  expect after([1000, 1200, 1200]).summary() == "detected 200"
  expect after([1000, 1200, 1200], Policy { nights_to_confirm: 2 }).summary() == "confirmed 200"

  ledger = after([1000, 1200, 1200, 1200, 1200])
  expect ledger.summary() == "confirmed 200" and ledger.baseline("parse") == 1200
}

test "slow nights that aren't in a row confirm nothing" {
  expect after([1000, 1200, 1200, 1000, 1200]).summary() == "dismissed 0, detected 200"
}

test "a slow creep adds up to a regression" {
  expect after([1000, 1020, 1040, 1060, 1080, 1100]).summary() == "confirmed 60"
}

test "a further slowdown is another regression" {
  expect after([1000, 1200, 1500, 1500]).summary() == "confirmed 200, detected 300"
}

test "each benchmark has its own nights and regressions" {
  var ledger = after([1000, 1200])
  ledger.record(night(0), "render", 50)
  ledger.record(night(9), "render", 80)
  expect ledger.entries().map(entry => "{entry.number} {entry.benchmark}")
    == ["1 parse", "2 render"]
}

test "a night can't be recorded twice, or after a later one" {
  var ledger = after([1000, 1200, 1200])
  expect ledger.record(night(each(0, 2)), "parse", 1200) fails OutOfOrder { .. }
  expect ledger.summary() == "detected 200"
}
