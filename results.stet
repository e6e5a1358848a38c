// The names and contents of result files.
import csv
import time { Date }
import ./policy { Nanoseconds, Time }

pub data Measurement { line: Int, benchmark: Text, time: Time }

pub data BadRow { line: Int, reason: RowProblem }

pub table RowProblem | message: LogLine {
  blank_name         | "the benchmark has no name"
  padded_name        | "the benchmark is new, and its name starts or ends with an invisible character"
  bad_time           | "nanoseconds has to be a number above 0, and at most about 106 days"
}

BadRow is Shown {
  fn text(self) -> LogLine { "line {@line}: {@reason.message}" }
}

pub data MissingColumn { name: Text }

MissingColumn is Shown {
  fn text(self) -> LogLine { "there's no column named {@name}" }
}

// Hidden files are left out, since editors and copying tools keep their drafts in them.
pub fn is_result_file(name: Str) -> Bool {
  name.lower_ascii().ends_with(".csv") and not name.starts_with(".")
}

// Returns the date at the start of a name such as 2027-01-07.csv or 2027-01-07-parser.csv.
pub fn night_of(name: Str) -> Date? {
  if name.get(10) is some(next) and next.is_digit() { return none }
  Date.parse(name.first_bytes(10))
}

// True if its first or last character is any kind of white space, even one with no width.
pub spec fn is_padded(name: Str) -> Bool {
  chars = utf8_chars(name)
  chars.size > 0 and (is_blank_char(chars[0]) or is_blank_char(chars[chars.size - 1]))
}

// `trim` only knows ASCII, so a name that it returns may still have white space at an end.
pub fn has_blank_end(name: Str) -> Bool {
  claim result == is_padded(name)

  var front = name
  if front.next_back() is none { return false }
  proof utf8_chars_cut(name, front.size)
  name.first_chars(1).is_blank() or name[front.size..].is_blank()
}

pub fn parse(text: Str) -> List<Measurement> fails csv.ParseError | MissingColumn | BadRow {
  // It's read to its end. Each read gives a measurement, but for the header's and that last one.
  claim if succeeds {
    last csv.Reader.next returned false and result.size == csv.Reader.next.calls.size - 2
  }

  claim before csv.reader(parsed, _) { parsed == text }

  // `csv.named_reader` would refuse a file in which two of the ignored columns share a name.
  var reader = csv.reader(text, ',')
  if not reader.next() { fail MissingColumn { name: "benchmark" } }
  column_count = reader.row.size
  name_column = find_column(reader, "benchmark")
  time_column = find_column(reader, "nanoseconds")

  var measurements = List<Measurement>()
  while reader.next() {
    invariant measurements.size == csv.Reader.next.calls.size - 1

    line = reader.line
    if reader.row.size != column_count { fail csv.ParseError { line, kind: :wrong_cell_count } }
    benchmark = reader.row[name_column].trim()
    if benchmark.is_empty() { fail BadRow { line, reason: :blank_name } }
    time = parse_time(reader.row[time_column].trim()) else fail BadRow { line, reason: :bad_time }
    measurements.push(Measurement { line, benchmark, time })
  }

  measurements
}

// Looks in the reader's current row. A repeat is refused, since either column could be the one.
fn find_column(header: csv.Reader, name: Str) -> Size fails csv.ParseError | MissingColumn {
  claim if succeeds { result < header.row.size }

  if header.row.count(cell => cell.trim() == name) > 1 {
    fail csv.ParseError { line: header.line, kind: :duplicate_column }
  }

  header.row.find_where(cell => cell.trim() == name) else fail MissingColumn { name }
}

// A time of 0 is refused, since it's what a benchmark that didn't run reports, and would pass for a
// speedup. Finer digits than picoseconds are rounded up, so that no real time becomes 0.
fn parse_time(text: Str) -> Time? {
  Time.of(try (Nanoseconds.read(text) else Nanoseconds.from_float(try text.to_float(), :up)))
}
