test "a result file is a CSV file whose name starts with its night" {
  name = each("2027-01-07.csv", "2027-01-07-parser.csv", "2027-01-07T03.CSV")
  expect is_result_file(name) and night_of(name) == Date.of(2027, 1, 7)
}

expect not is_result_file(each("ledger.json", "2027-01-07.csv.tmp", ".2027-01-07.csv"))
expect night_of(each("", "latest.csv", "2027-1-7.csv", "2027-02-30.csv", "2027-01-071.csv")) is none

test "columns are found by name, and others are ignored" {
  text = "\u{feff}runs, nanoseconds, benchmark\r\n9, 12.5, parse\r\n\r\n3,1.5e9,\"sort, large\"\r\n"
  expect parse(text) == [
    Measurement { line: 2, benchmark: "parse", time: 12.5 },
    Measurement { line: 4, benchmark: "sort, large", time: 1_500_000_000 },
  ]
}

test "other columns may share a name" {
  expect parse("benchmark,nanoseconds,unit,memory,unit\nparse,12,ns,3,MB\n")
    == [Measurement { line: 2, benchmark: "parse", time: 12 }]
}

test "two columns of times are refused, however they're spaced" {
  expect parse("benchmark,nanoseconds, nanoseconds\nparse,12,90\n") fails csv.ParseError {
    line: 1,
    kind: :duplicate_column,
  }
}

table Column | heading: Str  | cell: Str {
  benchmark  | "benchmark"   | "parse"
  time       | "nanoseconds" | "12"
  unit       | "unit"        | "7"
  unnamed    | ""            | "8"
}

test "a header needs one column of names and one of times, whatever else it has" (
  drawn: List<(Column, Bool)>,
  may_repeat: Bool,
  turn: u8,
) {
  others = drawn.filter(it => may_repeat or it.0 is :unit | :unnamed)
  var columns = others + [(Column.benchmark, false), (Column.time, true)]
  columns.swap(Int(turn) % columns.size, columns.size - 1)
  header =
    columns.map(((column, is_spaced)) => "{if is_spaced { " " } else { "" }}{column.heading}")
  text = "{header.join(",")}\n{columns.map(it => it.0.cell).join(",")}\n"

  if others.any(it => it.0 is :benchmark | :time) {
    expect parse(text) fails csv.ParseError { line: 1, kind: :duplicate_column }
  } else {
    expect parse(text) == [Measurement { line: 2, benchmark: "parse", time: 12 }]
  }
}

// Each has a character that a reader might treat specially.
table Name | text: Str {
  plain    | "parse"
  capitals | "Parse"
  comment  | "#parse"
  header   | "benchmark"
  quoted   | "a, \"b\"\nc"
  accented | "café"
}

test "every row is read, in order, with its exact line, name and time" (rows: List<(Name, Time)>) {
  var text = "nanoseconds,benchmark\n", expected = List<Measurement>()
  for (name, time) in rows {
    expected.push(Measurement { line: text.count("\n") + 1, benchmark: name.text, time })
    text.add("{time},\"{name.text.replace(`"`, `""`)}\"\n")
  }

  expect parse(text) == expected
}

expect parse_time("0.25341") == 0.254 and parse_time("0.0000001") == 0.001
expect parse_time("9223372036854775.807") == Nanoseconds.units(Int.max_value())

test "a time that isn't one is refused with its line" {
  time = each("", "0", "-5", "-0.00001", "NaN", "inf", "12ms", "1e16")
  expect parse("benchmark,nanoseconds\na,1\nb,{time}\n") fails BadRow { line: 3, reason: :bad_time }
}

expect parse("benchmark,nanoseconds\n ,1\n") fails BadRow { line: 2, reason: :blank_name }
expect parse("benchmark,nanoseconds\nparse\n") fails csv.ParseError { line: 2, .. }

expect parse("benchmark,nanoseconds\nparse,1,200\n") fails csv.ParseError {
  line: 2,
  kind: :wrong_cell_count,
}

expect parse("benchmark,seconds\n") fails MissingColumn { name: "nanoseconds" }
expect parse("") fails MissingColumn { name: "benchmark" }
