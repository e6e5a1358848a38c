import system { FakeDisk }

with Fs, Disk, FileInfo, FileControl = FakeDisk.new()

const samples = embed "results/"

test "the report on the sample folder" {
  folder = grants.fake_folder()
  for (name, contents) in samples {
    if name.ends_with(".csv") { folder.save(name, contents) }
  }

  expect report(regressions.update(folder)) == """
    #1 sort_rows is recurred: 69 ns of 69 ns remains
      2027-01-02 detected
      2027-01-03 repeated
      2027-01-04 confirmed
      2027-01-05 fixed
      2027-01-09 recurred
    #3 parse_json is confirmed: 180 ns of 295 ns remains
      2027-01-03 detected
      2027-01-04 repeated
      2027-01-05 confirmed
      2027-01-06 partly_recovered
    Unrecovered: 249 ns
    """
}
