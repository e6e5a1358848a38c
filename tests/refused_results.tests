// The new result files that an update refuses, and similar ones that it takes.
import grants
import regressions { BadResults, update }
import system { FakeDisk }
import time { Date }
import ./folders {
  add_nights, add_results, january, ledger_name, recorded, refusal, saved_text, summary,
  three_nights,
}

with Fs, Disk, FileInfo, FileControl = FakeDisk.new()

test "a bad file is named, and nothing is saved" {
  (name, rows, reason) = each(
    ("latest.csv", "parse,120", "the name has to start with a date"),
    ("2027-01-03.csv", "parse,120\nrender,50\nsort,7", "it has changed"),
    ("2027-01-03.csv", "parse,120", "it has changed"),
    ("2027-01-05.csv", "parse,120\nrender,fast", "line 3: nanoseconds has to be a number"),
    ("2027-01-05.csv", "parse,120,7", "line 2"),
    ("2027-01-05.csv", "parse,120\nparse,121", "already has one for 2027-01-05"),
    ("2027-01-05.csv", "parse,120\nparse,120", "already has one for 2027-01-05"),
    ("2027-01-02-late.csv", "render,50", "for 2027-01-02, since it already has one for 2027-01-03"),
  )
  folder = three_nights()
  _ = update(folder)
  saved = saved_text(folder)

  add_results(folder, "2027-01-04.csv", "parse,120")
  add_results(folder, name, rows)
  expect update(folder) fails BadResults { .. }
  message = refusal(folder)
  expect message.starts_with("\"{name}\": ") and message.contains(reason)
  expect saved_text(folder) == saved
}

test "a file that can't be read as results isn't passed over" {
  folder = three_nights()
  folder.save("2027-01-04.CSV", "benchmark,seconds\nparse,1\n")
  expect refusal(folder) == `"2027-01-04.CSV": there's no column named nanoseconds`

  folder.save("2027-01-04.CSV", concat(["benchmark,nanoseconds\ncaf", [0xe9], ",1\n"]))
  expect refusal(folder) == `"2027-01-04.CSV": it isn't UTF-8 text`
  expect not folder.readable.exists(ledger_name)
}

test "a mistyped year is refused, and blocks nothing once it's gone" {
  folder = grants.fake_folder()
  add_results(folder, "2072-01-03.csv", "parse,100")
  expect update(folder, today: january(3)) fails BadResults { file: "2072-01-03.csv", .. }

  folder.remove("2072-01-03.csv")
  add_nights(folder, 3, [100])
  expect update(folder, today: january(3)).baseline("parse") == 100
}

test "a new file may be dated tomorrow and no later, and a recorded one isn't judged" {
  folder = recorded([100])
  saved = saved_text(folder)

  add_nights(folder, 2, [120])
  add_nights(folder, 4, [120])
  message = refusal(folder, january(2))
  expect message.starts_with(`"2027-01-04.csv": `) and message.contains("in the future")
  expect saved_text(folder) == saved

  folder.remove("2027-01-04.csv")
  add_nights(folder, 3, [120])
  [entry] = update(folder, today: january(2)).entries() else panic("there's one regression")
  expect entry.history.map(event => event.night) == [january(2), january(3)]

  with_both = saved_text(folder)
  expect update(folder, today: january(1)).entries() == [entry]
  expect saved_text(folder) == with_both
}

type DaysAhead = Int where -3 <= it <= 3

test "a file is refused exactly when it's new and more than a day after the date that's given" (
  any_day: Date,
  near: DaysAhead,
  far: Date?,
  is_recorded: Bool,
  has_rows: Bool,
) {
  // The ends of a year, of February and of the calendar, and any other day.
  today = Date.parse(each("2027-12-31", "2028-02-28", "9999-12-31", "{any_day}")) else never
  night = far else today.plus_days(near) else today
  name = "{night}-gpu.csv"
  folder = recorded([])
  folder.save(name, "benchmark,nanoseconds\n" + if has_rows { "draw,10\n" } else { "" })
  if is_recorded { _ = update(folder) }
  saved = saved_text(folder)

  if not is_recorded and night.day_number() - today.day_number() > 1 {
    message = refusal(folder, today)
    expect message.starts_with("\"{name}\": ") and message.contains("in the future")
    expect saved_text(folder) == saved
  } else {
    expect (update(folder, today: today).baseline("draw") == 10) == has_rows
  }
}

test "a new name with an invisible character at either end is refused, with its file and line" {
  name = each("parse\u{a0}", "\u{feff}parse", "\u{a0}")
  folder = recorded([1000])
  saved = saved_text(folder)
  add_nights(folder, 2, [1500], name)
  expect refusal(folder).starts_with(`"2027-01-02.csv": line 2: `)
  expect saved_text(folder) == saved
}

// Every kind of white space that isn't ASCII, and some visible characters of each size in bytes.
const invisible = "\u{85}\u{a0}\u{1680}\u{2000}\u{2007}\u{200a}\u{200b}\u{200c}\u{200d}\u{2028}"
  + "\u{2029}\u{202f}\u{205f}\u{2060}\u{3000}\u{feff}"

const visible = "pàÿ‐、😀"

test "a new name is refused exactly when it starts or ends with an invisible character" (
  drawn: [(Bool, u8); 3],
  rows_before: u8,
) {
  chars = drawn[..each(1..=3)].map(((is_visible, at)) => {
    choices = (if is_visible { visible } else { invisible }).char_list()
    choices[Int(at) % choices.size]
  })

  name = chars.map(char => "{char}").join("")
  others = List.filled_by(Int(rows_before) % 4, at => "other_{at},5\n")
  folder = grants.fake_folder()
  add_results(folder, "2027-01-01.csv", "{others.join("")}{each("{name}", "\" {name}\t\"")},7")

  if [chars[0], chars[chars.size - 1]].any(char => invisible.char_list().has(char)) {
    expect refusal(folder).starts_with("\"2027-01-01.csv\": line {others.size + 2}: ")
    expect not folder.readable.exists(ledger_name)
  } else {
    expect update(folder).baseline(name) == 7
  }
}

test "a file may start with a byte-order mark, and a name may have a no-break space inside" {
  folder = recorded([1000])
  folder.save("2027-01-02.csv", "\u{feff}benchmark,nanoseconds\nparse,1500\nparse\u{a0}json,7\n")
  ledger = update(folder)
  expect summary(ledger) == "parse detected 500.000" and ledger.baseline("parse\u{a0}json") == 7
}
