// Renaming a benchmark in a folder.
import regressions { BadResults, Event, NotRenamed, accept, load, rename, update }
import system { FakeDisk }
import ./folders { add_nights, add_results, january, recorded, saved_text, summary }

with Fs, Disk, FileInfo, FileControl = FakeDisk.new()

test "a rename is saved, and a fix under the new name is credited" {
  folder = recorded([1000, 1500, 1500, 1500])
  history = load(folder.readable).entries()[0].history
  returned = rename(folder, "parse", "parse_json")

  loaded = load(folder.readable)
  expect loaded.entries() == returned.entries() and loaded.entries()[0].number == 1
  expect summary(loaded) == "parse_json confirmed 500.000"
  expect loaded.entries()[0].history == history and history.size == 3
  expect loaded.baseline("parse_json") == 1500 and loaded.healthy_time("parse_json") == 1000

  add_nights(folder, 5, [1000], "parse_json")
  expect update(folder).entries()[0].history.last()
    == Event { night: january(5), change: :fixed, remaining: 0 }
}

test "nights under either name count toward one regression, between updates" {
  folder = recorded([1000, 1500])
  _ = rename(folder, "parse", "parse_json")
  add_nights(folder, 3, [1500])
  _ = update(folder)
  add_nights(folder, 4, [1500], "parse_json")

  ledger = update(folder)
  expect summary(ledger) == "parse_json confirmed 500.000" and ledger.unrecovered() == 500
  expect ledger.entries()[0].history.last()
    == Event { night: january(4), change: :confirmed, remaining: 500 }
  expect ledger.baseline("parse") == 1500 and ledger.baseline("parse_json") == 1500
}

test "a night that comes under both names is refused, and not counted twice" {
  folder = recorded([1000])
  _ = rename(folder, "parse", "parse_json")
  saved = saved_text(folder)
  add_results(folder, "2027-01-02-new.csv", "parse_json,1500")
  add_results(folder, "2027-01-02-old.csv", "parse,1500")
  expect update(folder) fails BadResults { file: "2027-01-02-old.csv", problem: :out_of_order(_) }
  expect saved_text(folder) == saved
}

test "every earlier name lasts, and a benchmark can go back to one" {
  folder = recorded([1000, 1300])
  _ = accept(folder, 1, "worth it")
  _ = rename(folder, "parse", "decode")
  _ = rename(folder, "parse", " decode_json ")
  names = ["parse", "decode", "decode_json"]

  renamed = load(folder.readable)
  expect summary(renamed) == "decode_json accepted 0.000"
  expect renamed.entries()[0].history.last()?.reason == "worth it"
  expect names.all(name => renamed.baseline(name) == 1300)

  _ = rename(folder, "decode", "parse")
  back = load(folder.readable)
  expect summary(back) == "parse accepted 0.000"
  expect names.all(name => back.baseline(name) == 1300)

  saved = saved_text(folder)
  expect rename(folder, "decode", "parse").entries() == back.entries()
  expect saved_text(folder) == saved
}

test "renaming records no waiting file, and a refusal leaves the saved ledger as it was" {
  folder = recorded([1000])
  add_nights(folder, 2, [1500], "parse_json")
  saved = saved_text(folder)
  expect rename(folder, "nothing", "something") fails NotRenamed { problem: :unknown_benchmark, .. }
  expect saved_text(folder) == saved
  expect rename(folder, "parse", "  ") fails NotRenamed(e)
    and e.problem == :blank_name
    and "{e}" == `can't rename parse to "  ", since that's blank`
  expect saved_text(folder) == saved

  expect rename(folder, "parse", "parse_json").entries().is_empty()
  [entry] = update(folder).entries() else panic("there's one regression")
  expect entry.number == 1 and entry.benchmark == "parse_json"
  expect entry.stage == :detected and entry.loss == 500
}

// This is a known limit.
test "a new name that an update has already recorded is taken" {
  folder = recorded([1000])
  add_nights(folder, 2, [1500], "parse_json")
  _ = update(folder)
  saved = saved_text(folder)
  expect rename(folder, "parse", "parse_json") fails NotRenamed(e)
    and "{e}" == "can't rename parse to parse_json, since that name means another benchmark"
  expect saved_text(folder) == saved
}
