import file_details
import system { FakeDisk }
import ./tests/folders {
  add_nights, add_results, january, recorded, refusal, saved_text, summary, three_nights,
  with_ledger,
}

with Fs, Disk, FileInfo, FileControl = FakeDisk.new()

test "an update records the nights in order, and saves the ledger beside them" {
  folder = three_nights()
  folder.save("notes.txt", "not results")
  folder.save(".2027-01-04.csv", "half written")
  expect load(folder.readable) fails io.Error { reason: :missing, .. }
  expect summary(update(folder)) == "parse detected 20.000"
  expect summary(load(folder.readable)) == "parse detected 20.000"
}

test "updating again counts no night twice" {
  folder = three_nights()
  _ = update(folder)
  saved = saved_text(folder)
  _ = update(folder)
  expect saved_text(folder) == saved
}

test "a file from a spreadsheet isn't taken to have changed" {
  folder = grants.fake_folder()
  folder.save("2027-01-01.csv", "\u{feff}benchmark,nanoseconds\r\n\"café, \"\"large\"\"\",5\r\n")
  _ = update(folder)
  expect update(folder).baseline(`café, "large"`) == 5
}

test "a rerun whose times are as wide as before isn't skipped without a word" {
  folder = three_nights()
  _ = update(folder)
  add_results(folder, "2027-01-03.csv", "parse,120\nrender,90")
  expect update(folder) fails BadResults { file: "2027-01-03.csv", problem: :changed }
}

test "passing over one recorded file doesn't hide an edit of the next" {
  folder = recorded([1000, 1000])
  add_nights(folder, 2, [1900])
  expect update(folder) fails BadResults { file: "2027-01-02.csv", problem: :changed }
}

// What may become of a file after it's been recorded. Some of these leave its bytes as they were.
type Edit = rewrite | set(u8, u8) | swap(u8, u8) | insert(u8, u8) | cut(u8)

fn Edit.apply(self, edit contents: List<u8>) {
  size = contents.size
  match self {
    :rewrite => {}
    :set(at, byte) => contents[Int(at) % size] = byte
    :swap(a, b) => contents.swap(Int(a) % size, Int(b) % size)
    :insert(at, byte) => contents.insert(Int(at) % (size + 1), byte)
    :cut(at) => contents.truncate(Int(at) % size)
  }
}

test "a recorded file is passed over exactly when its bytes are the same" (
  change: Edit,
  is_linked: Bool,
  was_deleted: Bool,
) {
  folder = three_nights()
  name = "2027-01-04.csv"
  target = if is_linked { "run-17.out" } else { name }
  add_results(folder, target, "parse,120\nrender,50")
  if is_linked { file_details.make_symlink("run-17.out", "2027-01-04.csv") }
  _ = update(folder)
  saved = saved_text(folder)

  original = folder.readable.read(target)
  if was_deleted {
    folder.remove(target)
    _ = update(folder)
  }

  var contents = copy original
  change.apply(edit contents)
  folder.save(target, contents)
  if contents == original {
    _ = update(folder)
  } else {
    expect update(folder) fails BadResults { file: "2027-01-04.csv", problem: :changed }
  }

  expect saved_text(folder) == saved
}

test "a ledger without checksums goes by sizes, and gains checksums at its next update" {
  folder = with_ledger(
    `{"regressions":[],"files_read":{"2027-01-01.csv":32},`
      + `"benchmarks":{"parse":{"baseline":100.000,"last_night":"2027-01-01"}}}`
  )

  add_results(folder, "2027-01-01.csv", "parse,1000")
  expect update(folder) fails BadResults { problem: :changed, .. }

  add_results(folder, "2027-01-01.csv", "parse,100")
  expect update(folder).baseline("parse") == 100

  add_results(folder, "2027-01-01.csv", "parse,900")
  expect update(folder) fails BadResults { problem: :changed, .. }
}

test "a later update finishes a recurrence, and detects the rest of a much slower night" {
  folder = grants.fake_folder()
  add_nights(folder, 1, [1000, 1500, 1500, 1500, 1000, 1200, 1200])
  waiting = update(folder)
  expect summary(waiting) == "parse fixed 0.000, parse detected 200.000"
  expect waiting.unrecovered() == 200 and waiting.baseline("parse") == 1000

  add_nights(folder, 8, [1500])
  updated = update(folder)
  expect summary(updated) == "parse recurred 200.000, parse dismissed 0.000, parse detected 300.000"
  expect updated.entries()[2].before == 1200 and updated.unrecovered() == 500

  loaded = load(folder.readable)
  expect loaded.entries() == updated.entries() and loaded.unrecovered() == 500
  expect loaded.entries()[1].history.map(event => event.recurrence_of) == [none, none, 1]
}

// What an earlier version saved after 1000, 1500, 1500, 1500, 1000 and 1060, less its files.
const recurred_after_one_night =
  `{"regressions":[{"number":1,"benchmark":"parse","stage":"recurred","before":1000.000,`
    + `"loss":60.000,"remaining":60.000,"history":[`
    + `{"night":"2027-01-02","change":"detected","remaining":500.000},`
    + `{"night":"2027-01-03","change":"repeated","remaining":500.000},`
    + `{"night":"2027-01-04","change":"confirmed","remaining":500.000},`
    + `{"night":"2027-01-05","change":"fixed","remaining":0.000},`
    + `{"night":"2027-01-06","change":"recurred","remaining":60.000}]}],`
    + `"benchmarks":{"parse":{"baseline":1060.000,"last_night":"2027-01-06"}},`
    + `"files_read":{},"checksums":{}}`

test "what recurred after one night in an older ledger stays recurred, and can be fixed" {
  folder = with_ledger(recurred_after_one_night)
  expect summary(load(folder.readable)) == "parse recurred 60.000"
  expect update(folder).unrecovered() == 60
  with_health = recurred_after_one_night.replace(
    `"last_night":"2027-01-06"`,
    `"last_night":"2027-01-06","health":{"time":1000.000,"nights":0}`,
  )
  expect saved_text(folder) == json.pretty(with_health) + "\n"

  add_nights(folder, 7, [1000])
  expect summary(update(folder)) == "parse fixed 0.000"
}

test "a fix that overshoots clears its regression, with a count that lasts between updates" {
  folder = grants.fake_folder()
  add_nights(folder, 1, [1000, 1500, 1500, 1500, 900, 900])
  waiting = update(folder)
  expect summary(waiting) == "parse confirmed 500.000" and waiting.healthy_time("parse") == 1000

  add_nights(folder, 7, [900])
  healthy = update(folder)
  [cleared] = healthy.entries() else panic("there's one regression")
  expect cleared.stage == :cleared and cleared.loss == 500
  expect cleared.history.last() == Event { night: january(7), change: :cleared, remaining: 0 }
  expect healthy.unrecovered() == 0 and healthy.baseline("parse") == 900
  expect healthy.healthy_time("parse") is none

  add_nights(folder, 8, [1400, 1400, 1400])
  slow = update(folder)
  expect slow.entries()[0] == cleared and slow.healthy_time("parse") == 900
  expect summary(slow) == "parse cleared 0.000, parse confirmed 500.000"
}

// What an earlier version saved after 1000, three nights of 1500 and five of 900, less its files.
const stuck_open =
  `{"regressions":[{"number":1,"benchmark":"parse","stage":"confirmed","before":1000.000,`
    + `"loss":500.000,"remaining":500.000,"history":[`
    + `{"night":"2027-01-02","change":"detected","remaining":500.000},`
    + `{"night":"2027-01-03","change":"repeated","remaining":500.000},`
    + `{"night":"2027-01-04","change":"confirmed","remaining":500.000}]}],`
    + `"benchmarks":{"parse":{"baseline":900.000,"last_night":"2027-01-09"}},`
    + `"files_read":{},"checksums":{}}`

test "an older ledger starts with no healthy results counted" {
  folder = with_ledger(stuck_open)
  loaded = load(folder.readable)
  expect summary(loaded) == "parse confirmed 500.000" and loaded.healthy_time("parse") == 1000

  add_nights(folder, 10, [900, 900])
  expect summary(update(folder)) == "parse confirmed 500.000"
  add_nights(folder, 12, [900])
  expect summary(update(folder)) == "parse cleared 0.000"
}

test "recorded files can be deleted" {
  folder = three_nights()
  _ = update(folder)
  for day in 1..=3 { folder.remove("2027-01-0{day}.csv") }
  add_results(folder, "2027-01-04.csv", "parse,120")
  expect summary(update(folder)) == "parse confirmed 20.000"
}

test "a subfolder or a compressed file isn't results, but a last row with no line ending is" {
  folder = grants.fake_folder()
  folder.make_folders("2027-01-01")
  add_results(folder, "2027-01-01/r.csv", "parse,100")
  add_results(folder, "2027-01-02.csv.gz", "parse,100")
  expect update(folder).baseline("parse") is none
  expect saved_text(folder)
    == json.pretty(`{"regressions":[],"benchmarks":{},"files_read":{},"checksums":{}}`) + "\n"
  expect accept(folder, 1, "worth it") fails NotAccepted { number: 1, problem: :unknown_number }

  folder.save("2027-01-03.csv", "benchmark,nanoseconds\nparse,150")
  expect update(folder).baseline("parse") == 150
}

test "a ledger that goes missing is started again from the files that are left" {
  folder = recorded([1000, 1500, 1500, 1500, 1500, 1500])
  for day in 1..=3 { folder.remove("2027-01-0{day}.csv") }
  folder.remove(ledger_name)
  expect load(folder.readable) fails io.Error { reason: :missing, .. }

  ledger = update(folder)
  expect ledger.entries().is_empty() and ledger.baseline("parse") == 1500
}

test "a link to a result file is judged by the file that it points to" {
  folder = grants.fake_folder()
  add_results(folder, "run-17.out", "parse,100")
  file_details.make_symlink("run-17.out", "2027-01-01.csv")
  _ = update(folder)
  expect update(folder).baseline("parse") == 100

  add_results(folder, "run-17.out", "parse,100\nrender,50")
  expect update(folder) fails BadResults { problem: :changed, .. }

  folder.remove("run-17.out")
  expect update(folder).baseline("parse") == 100
}

test "a file for other benchmarks can come late" {
  folder = three_nights()
  _ = update(folder)
  add_results(folder, "2027-01-01-gpu.csv", "draw,10")
  add_results(folder, "2027-01-03-gpu.csv", "draw,15")
  expect summary(update(folder)) == "parse detected 20.000, draw detected 5.000"
}

test "a bad file is named, and nothing is saved" {
  (name, rows, reason) = each(
    ("latest.csv", "parse,120", "the name has to start with a date"),
    ("2027-01-03.csv", "parse,120\nrender,50\nsort,7", "it has changed"),
    ("2027-01-03.csv", "parse,120", "it has changed"),
    ("2027-01-05.csv", "parse,120\nrender,fast", "line 3: nanoseconds has to be a number"),
    ("2027-01-05.csv", "parse,120,7", "line 2"),
    ("2027-01-05.csv", "parse,120\nparse,121", "already has one for 2027-01-05"),
    ("2027-01-05.csv", "parse,120\nparse,120", "already has one for 2027-01-05"),
    ("2027-01-02-late.csv", "render,50", "for 2027-01-02, since it already has one for 2027-01-03"),
  )
  folder = three_nights()
  _ = update(folder)
  saved = saved_text(folder)

  add_results(folder, "2027-01-04.csv", "parse,120")
  add_results(folder, name, rows)
  expect update(folder) fails BadResults { .. }
  message = refusal(folder)
  expect message.starts_with("\"{name}\": ") and message.contains(reason)
  expect saved_text(folder) == saved
}

test "a mistyped year is refused, and blocks nothing once it's gone" {
  folder = grants.fake_folder()
  add_results(folder, "2072-01-03.csv", "parse,100")
  expect update(folder, today: january(3)) fails BadResults { file: "2072-01-03.csv", .. }

  folder.remove("2072-01-03.csv")
  add_nights(folder, 3, [100])
  expect update(folder, today: january(3)).baseline("parse") == 100
}

test "a new file may be dated tomorrow and no later, and a recorded one isn't judged" {
  folder = recorded([100])
  saved = saved_text(folder)

  add_nights(folder, 2, [120])
  add_nights(folder, 4, [120])
  message = refusal(folder, january(2))
  expect message.starts_with(`"2027-01-04.csv": `) and message.contains("in the future")
  expect saved_text(folder) == saved

  folder.remove("2027-01-04.csv")
  add_nights(folder, 3, [120])
  [entry] = update(folder, today: january(2)).entries() else panic("there's one regression")
  expect entry.history.map(event => event.night) == [january(2), january(3)]

  with_both = saved_text(folder)
  expect update(folder, today: january(1)).entries() == [entry]
  expect saved_text(folder) == with_both
}

type DaysAhead = Int where -3 <= it <= 3

test "a file is refused exactly when it's new and more than a day after the date that's given" (
  any_day: Date,
  near: DaysAhead,
  far: Date?,
  is_recorded: Bool,
  has_rows: Bool,
) {
  // The ends of a year, of February and of the calendar, and any other day.
  today = Date.parse(each("2027-12-31", "2028-02-28", "9999-12-31", "{any_day}")) else never
  night = far else today.plus_days(near) else today
  name = "{night}-gpu.csv"
  folder = recorded([])
  folder.save(name, "benchmark,nanoseconds\n" + if has_rows { "draw,10\n" } else { "" })
  if is_recorded { _ = update(folder) }
  saved = saved_text(folder)

  if not is_recorded and night.day_number() - today.day_number() > 1 {
    message = refusal(folder, today)
    expect message.starts_with("\"{name}\": ") and message.contains("in the future")
    expect saved_text(folder) == saved
  } else {
    expect (update(folder, today: today).baseline("draw") == 10) == has_rows
  }
}

test "a file that can't be read as results isn't passed over" {
  folder = three_nights()
  folder.save("2027-01-04.CSV", "benchmark,seconds\nparse,1\n")
  expect refusal(folder) == `"2027-01-04.CSV": there's no column named nanoseconds`

  folder.save("2027-01-04.CSV", concat(["benchmark,nanoseconds\ncaf", [0xe9], ",1\n"]))
  expect refusal(folder) == `"2027-01-04.CSV": it isn't UTF-8 text`
  expect not folder.readable.exists(ledger_name)
}

test "a ledger that contradicts itself isn't replaced" {
  folder = three_nights()
  _ = update(folder)
  damaged = saved_text(folder).replace(`"number": 1`, `"number": 0`)
  folder.save(ledger_name, damaged)
  expect refusal(folder) == `"ledger.json" is damaged: regression 0 is out of sequence`
  expect load(folder.readable) fails DamagedLedger.bad_entry(_)
  expect saved_text(folder) == damaged
}

test "a baseline that's edited while a regression is detected is refused as damage" {
  folder = recorded([1000, 1500])
  edited = saved_text(folder).replace(`"baseline": 1000`, `"baseline": 1200`)
  folder.save(ledger_name, edited)
  expect load(folder.readable) fails DamagedLedger.bad_entry(BadEntry { number: 1, .. })
  expect accept(folder, 1, "worth it") fails DamagedLedger.bad_entry(BadEntry { number: 1, .. })
  expect refusal(folder).contains("is damaged: regression 1 is detected, but isn't measured from")
  expect saved_text(folder) == edited
}

test "a detected regression that's slower than any result could be is refused as damage" {
  folder = recorded([1000, 1500])
  var edited = saved_text(folder)
  for field in ["loss", "remaining"][..each(1, 2)] {
    edited = edited.replace_first("\"{field}\": 500.000", "\"{field}\": 9223372036854775.807")
  }

  folder.save(ledger_name, edited)
  expect accept(folder, 1, "worth it") fails DamagedLedger.bad_entry(BadEntry { number: 1, .. })
  expect load(folder.readable) fails DamagedLedger.bad_entry(BadEntry { number: 1, .. })
  expect update(folder) fails DamagedLedger.bad_entry(BadEntry { number: 1, .. })
  expect refusal(folder).contains("is damaged: regression 1 ")
  expect saved_text(folder) == edited
}

test "an earlier name that's for no benchmark is refused as damage" {
  folder = three_nights()
  damaged = `{"regressions":[],"benchmarks":{},"renames":{"scan":"parse"},"files_read":{}}`
  folder.save(ledger_name, damaged)
  expect refusal(folder).contains("is damaged: the earlier name scan is for a benchmark that")
  expect load(folder.readable) fails DamagedLedger.bad_earlier_name(_)
  expect saved_text(folder) == damaged
}

test "an acceptance is saved with its reason, and what's still standing can then be cleared" {
  folder = recorded([1000, 1500, 1500, 1500, 1800, 1800, 1800])
  reason = `new "safe" parser, café build`
  returned = accept(folder, 1, reason)

  loaded = load(folder.readable)
  expect loaded.entries() == returned.entries()
  expect summary(loaded) == "parse accepted 0.000, parse confirmed 300.000"
  expect loaded.entries()[0].history.last()
    == Event { night: january(7), change: :accepted, remaining: 0, reason }
  expect loaded.unrecovered() == 300 and loaded.baseline("parse") == 1800
  expect loaded.healthy_time("parse") == 1500

  add_nights(folder, 8, [1800, 1800, 1800])
  expect summary(update(folder)) == "parse accepted 0.000, parse confirmed 300.000"
  add_nights(folder, 11, [1400, 1400, 1400])
  expect update(folder).entries()[1].history.last()
    == Event { night: january(13), change: :cleared, remaining: 0 }
}

test "accepting records no waiting file, and a refusal leaves the saved ledger as it was" {
  folder = recorded([1000, 1500])
  add_nights(folder, 3, [1500])
  saved = saved_text(folder)
  expect accept(folder, 1, "  ") fails NotAccepted { number: 1, problem: :blank_reason }
  expect saved_text(folder) == saved
  expect accept(folder, 2, "worth it") fails NotAccepted { number: 2, problem: :unknown_number }
  expect saved_text(folder) == saved

  accepted = accept(folder, 1, "worth it")
  expect accepted.entries()[0].history.last()?.night == january(2)
  expect accepted.baseline("parse") == 1500
  with_acceptance = saved_text(folder)
  expect accept(folder, 1, "again") fails NotAccepted { number: 1, problem: :closed }
  expect saved_text(folder) == with_acceptance

  expect update(folder).entries() == accepted.entries()
  expect read_ledger(folder.readable).recorded.has("2027-01-03.csv")
}

test "a new name with an invisible character at either end is refused, with its file and line" {
  name = each("parse\u{a0}", "\u{feff}parse", "\u{a0}")
  folder = recorded([1000])
  saved = saved_text(folder)
  add_nights(folder, 2, [1500], name)
  expect refusal(folder).starts_with(`"2027-01-02.csv": line 2: `)
  expect saved_text(folder) == saved
}

// Every kind of white space that isn't ASCII, and some visible characters of each size in bytes.
const invisible = "\u{85}\u{a0}\u{1680}\u{2000}\u{2007}\u{200a}\u{200b}\u{200c}\u{200d}\u{2028}"
  + "\u{2029}\u{202f}\u{205f}\u{2060}\u{3000}\u{feff}"

const visible = "pàÿ‐、😀"

test "a new name is refused exactly when it starts or ends with an invisible character" (
  drawn: [(Bool, u8); 3],
  rows_before: u8,
) {
  chars = drawn[..each(1..=3)].map(((is_visible, at)) => {
    choices = (if is_visible { visible } else { invisible }).char_list()
    choices[Int(at) % choices.size]
  })

  name = chars.map(char => "{char}").join("")
  others = List.filled_by(Int(rows_before) % 4, at => "other_{at},5\n")
  folder = grants.fake_folder()
  add_results(folder, "2027-01-01.csv", "{others.join("")}{each("{name}", "\" {name}\t\"")},7")

  if [chars[0], chars[chars.size - 1]].any(char => invisible.char_list().has(char)) {
    expect refusal(folder).starts_with("\"2027-01-01.csv\": line {others.size + 2}: ")
    expect not folder.readable.exists(ledger_name)
  } else {
    expect update(folder).baseline(name) == 7
  }
}

test "a file may start with a byte-order mark, and a name may have a no-break space inside" {
  folder = recorded([1000])
  folder.save("2027-01-02.csv", "\u{feff}benchmark,nanoseconds\nparse,1500\nparse\u{a0}json,7\n")
  ledger = update(folder)
  expect summary(ledger) == "parse detected 500.000" and ledger.baseline("parse\u{a0}json") == 7
}

test "a name that an older ledger has goes on working, even once it's an earlier one" {
  name = each("parse\u{a0}", "\u{a0}")
  folder = with_ledger(stuck_open.replace("parse", name))
  add_nights(folder, 10, [900, 900], name)
  expect summary(update(folder)) == "{name} confirmed 500.000"

  _ = rename(folder, name, "parse")
  add_nights(folder, 12, [900], name)
  expect summary(update(folder)) == "parse cleared 0.000"
}

test "a rename is saved, and a fix under the new name is credited" {
  folder = recorded([1000, 1500, 1500, 1500])
  history = load(folder.readable).entries()[0].history
  returned = rename(folder, "parse", "parse_json")

  loaded = load(folder.readable)
  expect loaded.entries() == returned.entries() and loaded.entries()[0].number == 1
  expect summary(loaded) == "parse_json confirmed 500.000"
  expect loaded.entries()[0].history == history and history.size == 3
  expect loaded.baseline("parse_json") == 1500 and loaded.healthy_time("parse_json") == 1000

  add_nights(folder, 5, [1000], "parse_json")
  expect update(folder).entries()[0].history.last()
    == Event { night: january(5), change: :fixed, remaining: 0 }
}

test "nights under either name count toward one regression, between updates" {
  folder = recorded([1000, 1500])
  _ = rename(folder, "parse", "parse_json")
  add_nights(folder, 3, [1500])
  _ = update(folder)
  add_nights(folder, 4, [1500], "parse_json")

  ledger = update(folder)
  expect summary(ledger) == "parse_json confirmed 500.000" and ledger.unrecovered() == 500
  expect ledger.entries()[0].history.last()
    == Event { night: january(4), change: :confirmed, remaining: 500 }
  expect ledger.baseline("parse") == 1500 and ledger.baseline("parse_json") == 1500
}

test "a night that comes under both names is refused, and not counted twice" {
  folder = recorded([1000])
  _ = rename(folder, "parse", "parse_json")
  saved = saved_text(folder)
  add_results(folder, "2027-01-02-new.csv", "parse_json,1500")
  add_results(folder, "2027-01-02-old.csv", "parse,1500")
  expect update(folder) fails BadResults { file: "2027-01-02-old.csv", problem: :out_of_order(_) }
  expect saved_text(folder) == saved
}

test "every earlier name lasts, and a benchmark can go back to one" {
  folder = recorded([1000, 1300])
  _ = accept(folder, 1, "worth it")
  _ = rename(folder, "parse", "decode")
  _ = rename(folder, "parse", " decode_json ")
  names = ["parse", "decode", "decode_json"]

  renamed = load(folder.readable)
  expect summary(renamed) == "decode_json accepted 0.000"
  expect renamed.entries()[0].history.last()?.reason == "worth it"
  expect names.all(name => renamed.baseline(name) == 1300)

  _ = rename(folder, "decode", "parse")
  back = load(folder.readable)
  expect summary(back) == "parse accepted 0.000"
  expect names.all(name => back.baseline(name) == 1300)

  saved = saved_text(folder)
  expect rename(folder, "decode", "parse").entries() == back.entries()
  expect saved_text(folder) == saved
}

test "renaming records no waiting file, and a refusal leaves the saved ledger as it was" {
  folder = recorded([1000])
  add_nights(folder, 2, [1500], "parse_json")
  saved = saved_text(folder)
  expect rename(folder, "nothing", "something") fails NotRenamed { problem: :unknown_benchmark, .. }
  expect saved_text(folder) == saved
  expect rename(folder, "parse", "  ") fails NotRenamed(e)
    and e.problem == :blank_name
    and "{e}" == `can't rename parse to "  ", since that's blank`
  expect saved_text(folder) == saved

  expect rename(folder, "parse", "parse_json").entries().is_empty()
  [entry] = update(folder).entries() else panic("there's one regression")
  expect entry.number == 1 and entry.benchmark == "parse_json"
  expect entry.stage == :detected and entry.loss == 500
}

// This is a known limit in NOTES.md.
test "a new name that an update has already recorded is taken" {
  folder = recorded([1000])
  add_nights(folder, 2, [1500], "parse_json")
  _ = update(folder)
  saved = saved_text(folder)
  expect rename(folder, "parse", "parse_json") fails NotRenamed(e)
    and "{e}" == "can't rename parse to parse_json, since that name means another benchmark"
  expect saved_text(folder) == saved
}

test "a benchmark in an older ledger can be renamed" {
  folder = with_ledger(stuck_open)
  _ = rename(folder, "parse", "parse_json")
  loaded = load(folder.readable)
  expect summary(loaded) == "parse_json confirmed 500.000" and loaded.healthy_time("parse") == 1000
}
