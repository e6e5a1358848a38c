import time { Date }
import ./ledger { EarlierNameProblem, EntryProblem }
import ./policy { Policy, Time }

const sample =
  `{"regressions":[{"number":1,"benchmark":"parse","stage":"detected","before":100.000,`
    + `"loss":20.500,"remaining":20.500,`
    + `"history":[{"night":"2027-01-02","change":"detected","remaining":20.500}]}],`
    + `"benchmarks":{"parse":{"baseline":100.000,"last_night":"2027-01-02"},`
    + `"render":{"baseline":9.000,"last_night":"2027-01-02","fast_run":{"nights":1,"slowest":7.000}}},`
    + `"files_read":{"2027-01-01.csv":41,"2027-01-02.csv":43},`
    + `"checksums":{"2027-01-02.csv":"995dc9bbdf1939fa"}}`

test "a saved ledger is read, and written again as it was" {
  file = decode(sample)
  expect file.ledger.unrecovered() == 20.5 and file.ledger.baseline("render") == 9
  expect file.encode() == json.pretty(sample) + "\n"
}

test "any names, times, reason and policy read back as they were saved" (
  names: [Text; 2],
  nights: List<(Bool, Time)>,
  policy: Policy,
  reason: Text,
  new_names: List<(Bool, Text)>,
) {
  var file = LedgerFile {}
  for day, (is_first, time) in nights {
    name = names[Int(is_first)]
    file.ledger.record(Date.from_day_number(day), name, time, policy)
    file.recorded.put("{day}{name}", "{time}")
  }

  if file.ledger.open_regressions().first() is some(entry) and not reason.is_blank() {
    file.ledger.accept(entry.number, reason)
  }

  for (is_first, new_name) in new_names {
    file.ledger.rename(names[Int(is_first)], new_name) catch _ {}  // A refusal changes nothing.
  }

  read_back = decode(file.encode())
  expect read_back.ledger.earlier_names() == file.ledger.earlier_names()
  expect read_back.ledger.entries() == file.ledger.entries()
  expect read_back.ledger.benchmarks_by_name() == file.ledger.benchmarks_by_name()
  expect read_back.recorded == file.recorded
}

test "sizes and checksums are each saved in their own order, even a checksum that has no size" {
  lists = `"files_read":{"b":9,"a":9},"checksums":{"c":"0","a":"995dc9bbdf1939fa","z":"0"}}`
  var file = decode(`{"regressions":[],"benchmarks":{},` + lists)
  for name in ["d", "b", "c"] { file.recorded.put(name, "123456789") }

  sum = `"995dc9bbdf1939fa"`
  expected = `{"regressions":[],"benchmarks":{},"files_read":{"b":9,"a":9,"d":9,"c":9},`
    + `"checksums":{"c":SUM,"a":SUM,"z":"0","d":SUM,"b":SUM}}`.replace("SUM", sum)
  expect file.encode() == json.pretty(expected) + "\n"
}

fn with_earlier_names(earlier_names: Str) -> Text {
  sample.replace(`"files_read"`, `"renames":{` + earlier_names + `},"files_read"`)
}

test "earlier names are read, and written again as they were" {
  saved = with_earlier_names(`"draw":"render","scan":"parse","paint":"render"`)
  file = decode(saved)
  expect file.ledger.baseline("scan") == 100 and file.ledger.baseline("paint") == 9
  expect file.encode() == json.pretty(saved) + "\n"
}

test "an earlier name has to mean exactly one benchmark" {
  (earlier_names, name, reason) = each(
    (`"scan":"sort"`, "scan", EarlierNameProblem.unknown_benchmark),
    (`"draw":"render","paint":"draw"`, "paint", EarlierNameProblem.unknown_benchmark),
    (`"parse":"render"`, "parse", EarlierNameProblem.in_use),
    (`"parse":"parse"`, "parse", EarlierNameProblem.in_use),
  )
  expect decode(with_earlier_names(earlier_names)) fails BadEarlierName(e)
    and e == BadEarlierName { name, reason }
}

expect decode(with_earlier_names(`"scan":"parse","scan":"render"`)) fails json.Error { .. }

// Returns what an earlier version would have saved after these times, which has no healthy time.
fn saved_without_health(times: [Time]) -> Text {
  var ledger = Ledger.new()
  for day, time in times { ledger.record(Date.from_day_number(day), "parse", time) }
  var benchmarks = ledger.benchmarks_by_name()
  if edit benchmarks.get("parse") is some(benchmark) { benchmark.health = none }
  json.encode(Saved { regressions: ledger.entries(), benchmarks, files_read: Map() })
}

fn estimate_after(times: [Time]) -> Time? {
  decode(saved_without_health(times)).ledger.healthy_time("parse")
}

test "an older ledger's healthy time is the lowest before a standing or fixed regression" {
  expect estimate_after([1000, 1500, 1500, 1500, 1800, 1800, 1800]) == 1000
  expect estimate_after([1000, 1500, 1500, 1500, 1800, 1800, 1800, 1300]) == 1000
  expect estimate_after([1000, 1500, 1500, 1500, 1020, 1300, 1300, 1300]) == 1020

  expect estimate_after([1000, 1500, 1000]) is none
  expect estimate_after([1000, 1500, 1500, 1500, 1000, 1500]) is none

  // The first is dismissed, so its 1000 doesn't count.
  expect estimate_after([1000, 1500, 1000, 1500, 1500, 1500, 1020, 1300, 1300, 1300]) == 1020
}

test "a healthy time is dropped if nothing is standing" {
  edited = sample.replace(`"baseline":100.000`, `"baseline":100.000,"health":{"time":50}`)
  expect decode(edited).encode() == json.pretty(sample) + "\n"
}

test "a regression has to name a benchmark in the ledger" {
  expect decode(sample.replace(`"benchmark":"parse"`, `"benchmark":"sort"`)) fails BadEntry {
    number: 1,
    reason: :unknown_benchmark,
  }
}

test "a regression that contradicts itself is refused" {
  (was, now) = each(
    (`"stage":"detected"`, `"stage":"fixed"`),
    (`"loss":20.500`, `"loss":20`),
    (`"remaining":20.500`, `"remaining":0`),
  )
  expect decode(sample.replace(was, now)) fails BadEntry { number: 1, reason: :wrong_remaining }
}

test "a detected regression that contradicts its benchmark is refused" {
  second = `{"number":2,"benchmark":"parse","stage":"detected","before":100,"loss":9,`
    + `"remaining":9,"history":[]}`
  (was, now, number, reason) = each(
    (`"baseline":100.000`, `"baseline":100.001`, 1, EntryProblem.off_baseline),
    (`"before":100.000`, `"before":100.001`, 1, EntryProblem.off_baseline),
    (
      `"baseline":100.000`,
      `"baseline":100,"fast_run":{"nights":1,"slowest":7}`,
      1,
      EntryProblem.fast_nights_counted,
    ),
    (`],"benchmarks"`, ",{second}],\"benchmarks\"", 2, EntryProblem.second_detected),
  )
  expect decode(sample.replace(was, now)) fails BadEntry(e) and e == BadEntry { number, reason }
}

type Field = before | loss | remaining | baseline | healthy_time | healthy_nights
type Extreme = Int where 0 <= it <= 4

test "a ledger with extreme numbers is refused, or can be accepted in, added to and saved" (
  edits: List<(Field, u8, Extreme)>,
) {
  var ledger = Ledger.new()
  for day, time in [1000, 1500, 1500, 1500, 2000, 2000, 2000, 3000] {
    ledger.record(Date.from_day_number(day), "parse", Time(time))
  }

  var entries = ledger.entries(), benchmarks = ledger.benchmarks_by_name()
  for (field, which, extreme) in edits {
    most = Int.max_value()
    units = [1, most / 2 + 1, most - 2_000_000, most - 1_999_999, most][extreme]
    edit entry = entries[Int(which) % entries.size]
    edit health = benchmarks["parse"].health else never
    match field {
      :before => entry.before = Time.units(units)
      :loss => entry.loss = Time.units(units)
      :remaining => entry = Entry { ..entry, loss: Time.units(units), remaining: Time.units(units) }
      :healthy_time => health.time = Time.units(units)
      :healthy_nights => health.nights = units
      :baseline => {
        benchmarks["parse"].baseline = Time.units(units)
        entries[2].before = Time.units(units)
      }
    }
  }

  detected = entries[2]
  saved = json.encode(Saved { regressions: entries, benchmarks, files_read: Map() })
  if detected.before != benchmarks["parse"].baseline
      or entries.any(entry => entry.remaining > entry.loss) {
    expect decode(saved) fails BadEntry { .. }
  } else if detected.before.checked_add(detected.loss) is none {
    expect decode(saved) fails BadEntry { number: 3, .. }
  } else {
    var file = decode(saved)
    file.ledger.accept(each(1..=3), "worth it")
    file.ledger.record(Date.from_day_number(9), "parse", Time.units(each(1, Int.max_value())))
    expect decode(file.encode()).ledger.entries() == file.ledger.entries()
  }
}

expect decode(sample.replace(`"number":1`, `"number":2`)) fails BadEntry {
  reason: :misnumbered,
  ..,
}

expect decode(sample.replace(`"number":1`, `"owner":"Ann","number":1`)) fails json.Error { .. }
expect decode(each("", `{}`, sample[..200])) fails json.Error { .. }
