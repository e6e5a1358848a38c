// Ledgers that an earlier version saved, and ones that are missing or damaged.
import io
import json
import regressions { BadEntry, BadResults, DamagedLedger, accept, load, rename, update }
import system { FakeDisk }
import ./folders {
  add_nights, add_results, ledger_name, recorded, refusal, saved_text, summary, three_nights,
  with_ledger,
}

with Fs, Disk, FileInfo, FileControl = FakeDisk.new()

test "a ledger without checksums goes by sizes, and gains checksums at its next update" {
  folder = with_ledger(
    `{"regressions":[],"files_read":{"2027-01-01.csv":32},`
      + `"benchmarks":{"parse":{"baseline":100.000,"last_night":"2027-01-01"}}}`
  )

  add_results(folder, "2027-01-01.csv", "parse,1000")
  expect update(folder) fails BadResults { problem: :changed, .. }

  add_results(folder, "2027-01-01.csv", "parse,100")
  expect update(folder).baseline("parse") == 100

  add_results(folder, "2027-01-01.csv", "parse,900")
  expect update(folder) fails BadResults { problem: :changed, .. }
}

// What an earlier version saved after 1000, 1500, 1500, 1500, 1000 and 1060, less its files.
const recurred_after_one_night =
  `{"regressions":[{"number":1,"benchmark":"parse","stage":"recurred","before":1000.000,`
    + `"loss":60.000,"remaining":60.000,"history":[`
    + `{"night":"2027-01-02","change":"detected","remaining":500.000},`
    + `{"night":"2027-01-03","change":"repeated","remaining":500.000},`
    + `{"night":"2027-01-04","change":"confirmed","remaining":500.000},`
    + `{"night":"2027-01-05","change":"fixed","remaining":0.000},`
    + `{"night":"2027-01-06","change":"recurred","remaining":60.000}]}],`
    + `"benchmarks":{"parse":{"baseline":1060.000,"last_night":"2027-01-06"}},`
    + `"files_read":{},"checksums":{}}`

test "what recurred after one night in an older ledger stays recurred, and can be fixed" {
  folder = with_ledger(recurred_after_one_night)
  expect summary(load(folder.readable)) == "parse recurred 60.000"
  expect update(folder).unrecovered() == 60
  with_health = recurred_after_one_night.replace(
    `"last_night":"2027-01-06"`,
    `"last_night":"2027-01-06","health":{"time":1000.000,"nights":0}`,
  )
  expect saved_text(folder) == json.pretty(with_health) + "\n"

  add_nights(folder, 7, [1000])
  expect summary(update(folder)) == "parse fixed 0.000"
}

// What an earlier version saved after 1000, three nights of 1500 and five of 900, less its files.
const stuck_open =
  `{"regressions":[{"number":1,"benchmark":"parse","stage":"confirmed","before":1000.000,`
    + `"loss":500.000,"remaining":500.000,"history":[`
    + `{"night":"2027-01-02","change":"detected","remaining":500.000},`
    + `{"night":"2027-01-03","change":"repeated","remaining":500.000},`
    + `{"night":"2027-01-04","change":"confirmed","remaining":500.000}]}],`
    + `"benchmarks":{"parse":{"baseline":900.000,"last_night":"2027-01-09"}},`
    + `"files_read":{},"checksums":{}}`

test "an older ledger starts with no healthy results counted" {
  folder = with_ledger(stuck_open)
  loaded = load(folder.readable)
  expect summary(loaded) == "parse confirmed 500.000" and loaded.healthy_time("parse") == 1000

  add_nights(folder, 10, [900, 900])
  expect summary(update(folder)) == "parse confirmed 500.000"
  add_nights(folder, 12, [900])
  expect summary(update(folder)) == "parse cleared 0.000"
}

test "a benchmark in an older ledger can be renamed" {
  folder = with_ledger(stuck_open)
  _ = rename(folder, "parse", "parse_json")
  loaded = load(folder.readable)
  expect summary(loaded) == "parse_json confirmed 500.000" and loaded.healthy_time("parse") == 1000
}

test "a name that an older ledger has goes on working, even once it's an earlier one" {
  name = each("parse\u{a0}", "\u{a0}")
  folder = with_ledger(stuck_open.replace("parse", name))
  add_nights(folder, 10, [900, 900], name)
  expect summary(update(folder)) == "{name} confirmed 500.000"

  _ = rename(folder, name, "parse")
  add_nights(folder, 12, [900], name)
  expect summary(update(folder)) == "parse cleared 0.000"
}

test "a ledger that goes missing is started again from the files that are left" {
  folder = recorded([1000, 1500, 1500, 1500, 1500, 1500])
  for day in 1..=3 { folder.remove("2027-01-0{day}.csv") }
  folder.remove(ledger_name)
  expect load(folder.readable) fails io.Error { reason: :missing, .. }

  ledger = update(folder)
  expect ledger.entries().is_empty() and ledger.baseline("parse") == 1500
}

test "a ledger that contradicts itself isn't replaced" {
  folder = three_nights()
  _ = update(folder)
  damaged = saved_text(folder).replace(`"number": 1`, `"number": 0`)
  folder.save(ledger_name, damaged)
  expect refusal(folder) == `"ledger.json" is damaged: regression 0 is out of sequence`
  expect load(folder.readable) fails DamagedLedger.bad_entry(_)
  expect saved_text(folder) == damaged
}

test "a baseline that's edited while a regression is detected is refused as damage" {
  folder = recorded([1000, 1500])
  edited = saved_text(folder).replace(`"baseline": 1000`, `"baseline": 1200`)
  folder.save(ledger_name, edited)
  expect load(folder.readable) fails DamagedLedger.bad_entry(BadEntry { number: 1, .. })
  expect accept(folder, 1, "worth it") fails DamagedLedger.bad_entry(BadEntry { number: 1, .. })
  expect refusal(folder).contains("is damaged: regression 1 is detected, but isn't measured from")
  expect saved_text(folder) == edited
}

test "a detected regression that's slower than any result could be is refused as damage" {
  folder = recorded([1000, 1500])
  var edited = saved_text(folder)
  for field in ["loss", "remaining"][..each(1, 2)] {
    edited = edited.replace_first("\"{field}\": 500.000", "\"{field}\": 9223372036854775.807")
  }

  folder.save(ledger_name, edited)
  expect accept(folder, 1, "worth it") fails DamagedLedger.bad_entry(BadEntry { number: 1, .. })
  expect load(folder.readable) fails DamagedLedger.bad_entry(BadEntry { number: 1, .. })
  expect update(folder) fails DamagedLedger.bad_entry(BadEntry { number: 1, .. })
  expect refusal(folder).contains("is damaged: regression 1 ")
  expect saved_text(folder) == edited
}

test "an earlier name that's for no benchmark is refused as damage" {
  folder = three_nights()
  damaged = `{"regressions":[],"benchmarks":{},"renames":{"scan":"parse"},"files_read":{}}`
  folder.save(ledger_name, damaged)
  expect refusal(folder).contains("is damaged: the earlier name scan is for a benchmark that")
  expect load(folder.readable) fails DamagedLedger.bad_earlier_name(_)
  expect saved_text(folder) == damaged
}
