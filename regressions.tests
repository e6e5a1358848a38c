import system { FakeDisk }

with Fs, Disk, FileInfo, FileControl = FakeDisk.new()

fn add_results(folder: Writable, name: Str, rows: Str) {
  folder.save(name, "benchmark,nanoseconds\n{rows}\n")
}

// Returns a folder in which `parse` has been slow on the last two of three nights.
fn three_nights() -> Writable {
  folder = grants.fake_folder()
  add_results(folder, "2027-01-03.csv", "parse,120\nrender,50")
  add_results(folder, "2027-01-01.csv", "parse,100\nrender,50")
  add_results(folder, "2027-01-02.csv", "parse,120")
  folder
}

fn summary(ledger: Ledger) -> Text {
  ledger.entries().map(entry => "{entry.benchmark} {entry.stage} {entry.remaining}").join(", ")
}

test "an update records the nights in order, and saves the ledger beside them" {
  folder = three_nights()
  folder.save("notes.txt", "not results")
  expect load(folder.readable) fails io.Error { reason: :missing, .. }
  expect summary(update(folder)) == "parse detected 20.000"
  expect summary(load(folder.readable)) == "parse detected 20.000"
}

test "updating again counts no night twice" {
  folder = three_nights()
  _ = update(folder)
  saved = folder.readable.read(ledger_name)
  _ = update(folder)
  expect folder.readable.read(ledger_name) == saved
}

test "recorded files can be deleted" {
  folder = three_nights()
  _ = update(folder)
  for day in 1..=3 { folder.remove("2027-01-0{day}.csv") }
  add_results(folder, "2027-01-04.csv", "parse,120")
  expect summary(update(folder)) == "parse confirmed 20.000"
}

test "a file for other benchmarks can come late" {
  folder = three_nights()
  _ = update(folder)
  add_results(folder, "2027-01-01-gpu.csv", "draw,10")
  add_results(folder, "2027-01-03-gpu.csv", "draw,15")
  expect summary(update(folder)) == "parse detected 20.000, draw detected 5.000"
}

test "a bad file is named, and nothing is saved" {
  (name, rows, reason) = each(
    ("latest.csv", "parse,120", "the name has to start with a date"),
    ("2027-01-03.csv", "parse,120\nrender,50\nsort,7", "it has changed"),
    ("2027-01-05.csv", "parse,120\nrender,fast", "line 3: nanoseconds has to be a number"),
    ("2027-01-05.csv", "parse,120,7", "line 2"),
    ("2027-01-05.csv", "parse,120\nparse,121", "already has one for 2027-01-05"),
    ("2027-01-02-late.csv", "render,50", "already has one for 2027-01-03"),
  )
  folder = three_nights()
  _ = update(folder)
  saved = folder.readable.read(ledger_name)

  add_results(folder, "2027-01-04.csv", "parse,120")
  add_results(folder, name, rows)
  message = {
    _ = update(folder)
    ""
  } catch BadResults(e) {
    "{e}"
  }

  expect message.starts_with("\"{name}\": ") and message.contains(reason)
  expect folder.readable.read(ledger_name) == saved
}

test "a damaged ledger isn't replaced" {
  folder = three_nights()
  folder.save(ledger_name, "")
  expect update(folder) fails DamagedLedger.bad_json(_)
  expect folder.readable.read(ledger_name).is_empty()
}

test "an update doesn't start while another holds the lock" {
  folder = three_nights()
  folder.with_open(lock_name, f: lock => {
    lock.lock(:exclusive)
    expect update(folder) fails io.Error { reason: :busy, .. }
  })

  expect summary(update(folder)) == "parse detected 20.000"
}
