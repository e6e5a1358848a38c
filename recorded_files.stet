// The result files that are in a ledger.
import crc

// What a result file was like when it was read. An earlier version saved no checksum.
pub data RecordedFile { size: Size, checksum: Text? }

// Returns true if these are the contents that it had.
pub fn RecordedFile.matches(self, contents: [u8]) -> Bool {
  if @checksum is some(recorded) and recorded != checksum(contents) { return false }
  @size == contents.size
}

// It's text, since tools that edit JSON round a number of 64 bits.
fn checksum(contents: [u8]) -> Text { crc.crc64(0, contents).hex(16) }

// A RecordedFile for each name. Inside, it keeps the two lists of ledger.json as they are, since a
// single Map couldn't be saved with the same bytes. Each list has its own order, and an edited
// ledger may have a checksum with no size.
pub type RecordedFiles {
  pub readonly sizes: Map<Text, Size>,
  pub readonly checksums: Map<Text, Text>,
}

pub fn RecordedFiles.new(
  take sizes: Map<Text, Size> = Map(),
  take checksums: Map<Text, Text> = Map(),
) -> RecordedFiles {
  RecordedFiles { sizes, checksums }
}

pub fn RecordedFiles.has(self, name: Str) -> Bool { @sizes.has(name) }

pub fn RecordedFiles.get(self, name: Str) -> RecordedFile? {
  RecordedFile { size: try @sizes.get(name), checksum: @checksums.get(name) }
}

// Records that the file has been read, with these contents.
pub fn RecordedFiles.put(edit self, name: Str, contents: [u8]) {
  claim @get(name) is some(file) and file.checksum is not none and file.matches(contents)

  @sizes[name] = contents.size
  @checksums[name] = checksum(contents)
}

// True if `was` and `now` can differ only in what they have for this name.
pub spec fn keeps_other_files(was: RecordedFiles, now: RecordedFiles, name: Str) -> Bool {
  every other: Text {
    if other != name {
      now.sizes.get(other) == was.sizes.get(other)
        and now.checksums.get(other) == was.checksums.get(other)
    }
  }
}

// True if the file had no checksum and now has one, and that's the only difference.
pub spec fn gains_checksum(was: RecordedFiles, now: RecordedFiles, name: Str) -> Bool {
  not was.checksums.has(name)
    and now.checksums.has(name)
    and now.checksums.size == was.checksums.size + 1
    and now.checksums.entry_list()[..was.checksums.size] == was.checksums.entry_list()
    and identical(now.sizes, was.sizes)
}
