// Accepting a regression in a folder.
import regressions { Event, NotAccepted, accept, load, update }
import system { FakeDisk }
import ./folders { add_nights, january, recorded, saved_text, summary }

with Fs, Disk, FileInfo, FileControl = FakeDisk.new()

test "an acceptance is saved with its reason, and what's still standing can then be cleared" {
  folder = recorded([1000, 1500, 1500, 1500, 1800, 1800, 1800])
  reason = `new "safe" parser, café build`
  returned = accept(folder, 1, reason)

  loaded = load(folder.readable)
  expect loaded.entries() == returned.entries()
  expect summary(loaded) == "parse accepted 0.000, parse confirmed 300.000"
  expect loaded.entries()[0].history.last()
    == Event { night: january(7), change: :accepted, remaining: 0, reason }
  expect loaded.unrecovered() == 300 and loaded.baseline("parse") == 1800
  expect loaded.healthy_time("parse") == 1500

  add_nights(folder, 8, [1800, 1800, 1800])
  expect summary(update(folder)) == "parse accepted 0.000, parse confirmed 300.000"
  add_nights(folder, 11, [1400, 1400, 1400])
  expect update(folder).entries()[1].history.last()
    == Event { night: january(13), change: :cleared, remaining: 0 }
}

test "accepting records no waiting file, and a refusal leaves the saved ledger as it was" {
  folder = recorded([1000, 1500])
  add_nights(folder, 3, [1500])
  saved = saved_text(folder)
  expect accept(folder, 1, "  ") fails NotAccepted { number: 1, problem: :blank_reason }
  expect saved_text(folder) == saved
  expect accept(folder, 2, "worth it") fails NotAccepted { number: 2, problem: :unknown_number }
  expect saved_text(folder) == saved

  accepted = accept(folder, 1, "worth it")
  expect accepted.entries()[0].history.last()?.night == january(2)
  expect accepted.baseline("parse") == 1500
  with_acceptance = saved_text(folder)
  expect accept(folder, 1, "again") fails NotAccepted { number: 1, problem: :closed }
  expect saved_text(folder) == with_acceptance

  expect update(folder).entries() == accepted.entries()
  expect saved_text(folder).contains(`"2027-01-03.csv": 33`)  // It's listed with its size.
}
