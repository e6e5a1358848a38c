// What an update records, and what it does with the files that it has recorded before.
import file_details
import grants
import io
import json
import regressions { BadResults, Event, NotAccepted, accept, load, update }
import system { FakeDisk }
import ./folders { add_nights, add_results, january, recorded, saved_text, summary, three_nights }

with Fs, Disk, FileInfo, FileControl = FakeDisk.new()

test "an update records the nights in order, and saves the ledger beside them" {
  folder = three_nights()
  folder.save("notes.txt", "not results")
  folder.save(".2027-01-04.csv", "half written")
  expect load(folder.readable) fails io.Error { reason: :missing, .. }
  expect summary(update(folder)) == "parse detected 20.000"
  expect summary(load(folder.readable)) == "parse detected 20.000"
}

test "a file for other benchmarks can come late" {
  folder = three_nights()
  _ = update(folder)
  add_results(folder, "2027-01-01-gpu.csv", "draw,10")
  add_results(folder, "2027-01-03-gpu.csv", "draw,15")
  expect summary(update(folder)) == "parse detected 20.000, draw detected 5.000"
}

test "a subfolder or a compressed file isn't results, but a last row with no line ending is" {
  folder = grants.fake_folder()
  folder.make_folders("2027-01-01")
  add_results(folder, "2027-01-01/r.csv", "parse,100")
  add_results(folder, "2027-01-02.csv.gz", "parse,100")
  expect update(folder).baseline("parse") is none
  expect saved_text(folder)
    == json.pretty(`{"regressions":[],"benchmarks":{},"files_read":{},"checksums":{}}`) + "\n"
  expect accept(folder, 1, "worth it") fails NotAccepted { number: 1, problem: :unknown_number }

  folder.save("2027-01-03.csv", "benchmark,nanoseconds\nparse,150")
  expect update(folder).baseline("parse") == 150
}

test "a later update finishes a recurrence, and detects the rest of a much slower night" {
  folder = grants.fake_folder()
  add_nights(folder, 1, [1000, 1500, 1500, 1500, 1000, 1200, 1200])
  waiting = update(folder)
  expect summary(waiting) == "parse fixed 0.000, parse detected 200.000"
  expect waiting.unrecovered() == 200 and waiting.baseline("parse") == 1000

  add_nights(folder, 8, [1500])
  updated = update(folder)
  expect summary(updated) == "parse recurred 200.000, parse dismissed 0.000, parse detected 300.000"
  expect updated.entries()[2].before == 1200 and updated.unrecovered() == 500

  loaded = load(folder.readable)
  expect loaded.entries() == updated.entries() and loaded.unrecovered() == 500
  expect loaded.entries()[1].history.map(event => event.recurrence_of) == [none, none, 1]
}

test "a fix that overshoots clears its regression, with a count that lasts between updates" {
  folder = grants.fake_folder()
  add_nights(folder, 1, [1000, 1500, 1500, 1500, 900, 900])
  waiting = update(folder)
  expect summary(waiting) == "parse confirmed 500.000" and waiting.healthy_time("parse") == 1000

  add_nights(folder, 7, [900])
  healthy = update(folder)
  [cleared] = healthy.entries() else panic("there's one regression")
  expect cleared.stage == :cleared and cleared.loss == 500
  expect cleared.history.last() == Event { night: january(7), change: :cleared, remaining: 0 }
  expect healthy.unrecovered() == 0 and healthy.baseline("parse") == 900
  expect healthy.healthy_time("parse") is none

  add_nights(folder, 8, [1400, 1400, 1400])
  slow = update(folder)
  expect slow.entries()[0] == cleared and slow.healthy_time("parse") == 900
  expect summary(slow) == "parse cleared 0.000, parse confirmed 500.000"
}

test "updating again counts no night twice" {
  folder = three_nights()
  _ = update(folder)
  saved = saved_text(folder)
  _ = update(folder)
  expect saved_text(folder) == saved
}

test "recorded files can be deleted" {
  folder = three_nights()
  _ = update(folder)
  for day in 1..=3 { folder.remove("2027-01-0{day}.csv") }
  add_results(folder, "2027-01-04.csv", "parse,120")
  expect summary(update(folder)) == "parse confirmed 20.000"
}

test "a file from a spreadsheet isn't taken to have changed" {
  folder = grants.fake_folder()
  folder.save("2027-01-01.csv", "\u{feff}benchmark,nanoseconds\r\n\"café, \"\"large\"\"\",5\r\n")
  _ = update(folder)
  expect update(folder).baseline(`café, "large"`) == 5
}

test "a rerun whose times are as wide as before isn't skipped without a word" {
  folder = three_nights()
  _ = update(folder)
  add_results(folder, "2027-01-03.csv", "parse,120\nrender,90")
  expect update(folder) fails BadResults { file: "2027-01-03.csv", problem: :changed }
}

test "passing over one recorded file doesn't hide an edit of the next" {
  folder = recorded([1000, 1000])
  add_nights(folder, 2, [1900])
  expect update(folder) fails BadResults { file: "2027-01-02.csv", problem: :changed }
}

test "a link to a result file is judged by the file that it points to" {
  folder = grants.fake_folder()
  add_results(folder, "run-17.out", "parse,100")
  file_details.make_symlink("run-17.out", "2027-01-01.csv")
  _ = update(folder)
  expect update(folder).baseline("parse") == 100

  add_results(folder, "run-17.out", "parse,100\nrender,50")
  expect update(folder) fails BadResults { problem: :changed, .. }

  folder.remove("run-17.out")
  expect update(folder).baseline("parse") == 100
}

// What may become of a file after it's been recorded. Some of these leave its bytes as they were.
type Edit = rewrite | set(u8, u8) | swap(u8, u8) | insert(u8, u8) | cut(u8)

fn Edit.apply(self, edit contents: List<u8>) {
  size = contents.size
  match self {
    :rewrite => {}
    :set(at, byte) => contents[Int(at) % size] = byte
    :swap(a, b) => contents.swap(Int(a) % size, Int(b) % size)
    :insert(at, byte) => contents.insert(Int(at) % (size + 1), byte)
    :cut(at) => contents.truncate(Int(at) % size)
  }
}

test "a recorded file is passed over exactly when its bytes are the same" (
  change: Edit,
  is_linked: Bool,
  was_deleted: Bool,
) {
  folder = three_nights()
  name = "2027-01-04.csv"
  target = if is_linked { "run-17.out" } else { name }
  add_results(folder, target, "parse,120\nrender,50")
  if is_linked { file_details.make_symlink("run-17.out", "2027-01-04.csv") }
  _ = update(folder)
  saved = saved_text(folder)

  original = folder.readable.read(target)
  if was_deleted {
    folder.remove(target)
    _ = update(folder)
  }

  var contents = copy original
  change.apply(edit contents)
  folder.save(target, contents)
  if contents == original {
    _ = update(folder)
  } else {
    expect update(folder) fails BadResults { file: "2027-01-04.csv", problem: :changed }
  }

  expect saved_text(folder) == saved
}
