// Reads the crew's CSV files: observations, and the benchmarks' published heights.
import csv
import unicode
import ./units { Height, Position }

pub data Observation { benchmark: Text, position: Position, ellipsoidal_height: Height }

// What's wrong with a file, in words for the crew.
pub data Mistake { message: LogLine }

pub Mistake is Shown {
  fn text(self) -> LogLine { @message }
}

// One mistake refuses the whole file. Its results can only be written once, so writing those of
// the good rows would leave no way to add the others.
pub fn read_observations(bytes: [u8]) -> List<Observation> {
  var observations = List<Observation>()
  for_each_row(bytes, ["benchmark", "latitude", "longitude", "ellipsoidal_height"], row => {
    benchmark = benchmark_in(row)
    latitude = units.read_latitude(cell(row, "latitude"))
      else fail mistake_in(row, "latitude should be from -90 to 90 degrees")
    longitude = units.read_longitude(cell(row, "longitude"))
      else fail mistake_in(row, "longitude should be from -360 to 360 degrees")
    observations.push(Observation {
      benchmark,
      position: Position { latitude, longitude },
      ellipsoidal_height: height_in(row, "ellipsoidal_height"),
    })
  })

  if observations.is_empty() { fail Mistake { message: "it has no observations" } }
  observations
}

// Returns each benchmark's height by its name.
pub fn read_published(bytes: [u8]) -> Map<Text, Height> {
  var heights = Map<Text, Height>()
  for_each_row(bytes, ["benchmark", "height"], row => {
    benchmark = benchmark_in(row)
    if heights.has(benchmark) { fail mistake_in(row, "{benchmark} is listed twice") }
    heights[benchmark] = height_in(row, "height")
  })

  if heights.is_empty() { fail Mistake { message: "it has no benchmarks" } }
  heights
}

// A row below the header, with a cell for each of its names.
type CsvRow { line: Size, cells: [Text], names: [Text] }

// This reads the header itself, since `csv.named_reader` refuses what the crew's files may have: a
// blank row that's short or above the header, and a repeated name among the other columns.
fn for_each_row(bytes: [u8], columns: [Str], visit: fn(CsvRow) fails Mistake) {
  // An empty file is refused too, for lacking the first column.
  claim if succeeds and not columns.is_empty() { bytes.ends_with("\n") }

  text = bytes.utf8() else fail Mistake { message: "it isn't UTF-8 text" }

  // Nothing else would show that the last number has lost some of its digits.
  if not bytes.is_empty() and not bytes.ends_with("\n") {
    reason: LogLine = "it doesn't end with a line break, so it may have been cut short"
    fail Mistake { message: "{reason}. If it's complete, add a line break" }
  }

  var reader = csv.reader(text, ',')
  names = if next_row(edit reader) {
    reader.row.map(name => unicode.trim(name).lower_ascii())
  } else {
    []
  }

  for column in columns {
    match names.count(name => name == column) {
      0 => fail Mistake { message: "it has no {column} column" }
      1 => {}
      else => fail Mistake { message: "it has more than one {column} column" }
    }
  }

  while next_row(edit reader) {
    row = CsvRow { line: reader.line, cells: reader.row, names }
    if row.cells.size != names.size {
      fail mistake_in(row, "it should have {names.size} cells, as the header does")
    }

    visit(row)
  }
}

// Moves to the next row that isn't blank, or returns false. A spreadsheet saves a row that was
// cleared as a line of commas.
fn next_row(edit reader: csv.Reader) -> Bool {
  claim if succeeds and result { not (old reader).remaining().is_empty() }

  loop {
    has_row = reader.next() catch e { fail Mistake { message: "{e}" } }
    if not has_row { return false }
    if reader.row.any(may_hide_row) {
      reason: LogLine = "a quoted value has both a comma and a line break"
      fail Mistake { message: "line {reader.line}: {reason}. Its quote may be a ditto mark" }
    }

    if reader.row.any(value => not value.is_blank()) { return true }
  }
}

// CSV takes all that's between two ditto marks (") for one value, even the rest of one row and the
// start of another.
fn may_hide_row(value: Text) -> Bool { value.has(',') and (value.has('\n') or value.has('\r')) }

fn cell(row: CsvRow, column: Str) -> Str {
  index =
    row.names.find_where(name => name == column) else panic("for_each_row has found each column")
  unicode.trim(row.cells[index])
}

fn benchmark_in(row: CsvRow) -> Text {
  name = cell(row, "benchmark")
  if name.is_empty() { fail mistake_in(row, "the benchmark has no name") }
  name
}

fn height_in(row: CsvRow, column: Str) -> Height {
  units.read_height(cell(row, column))
    else fail mistake_in(row, "the height should be from -100000 to 100000 metres")
}

fn mistake_in(row: CsvRow, problem: LogLine) -> Mistake {
  Mistake { message: "line {row.line}: {problem}" }
}
