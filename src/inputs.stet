// Reads the crew's CSV files: observations, and the benchmarks' published heights.
import csv
import ./units { Height, Position }

pub data Observation { benchmark: Text, position: Position, ellipsoidal_height: Height }

// What's wrong with a file, in words for the crew.
pub data Mistake { message: LogLine }

pub Mistake is Shown {
  fn text(self) -> LogLine { @message }
}

// One mistake refuses the whole file. Its results can only be written once, so writing those of
// the good rows would leave no way to add the others.
pub fn read_observations(bytes: [u8]) -> List<Observation> {
  var observations = List<Observation>()
  for_each_row(bytes, ["benchmark", "latitude", "longitude", "ellipsoidal_height"], row => {
    benchmark = benchmark_in(row)
    latitude = units.read_latitude(cell(row, "latitude"))
      else fail mistake_in(row, "latitude should be from -90 to 90 degrees")
    longitude = units.read_longitude(cell(row, "longitude"))
      else fail mistake_in(row, "longitude should be from -360 to 360 degrees")
    observations.push(Observation {
      benchmark,
      position: Position { latitude, longitude },
      ellipsoidal_height: height_in(row, "ellipsoidal_height"),
    })
  })

  if observations.is_empty() { fail Mistake { message: "it has no observations" } }
  observations
}

// Returns each benchmark's height by its name.
pub fn read_published(bytes: [u8]) -> Map<Text, Height> {
  var heights = Map<Text, Height>()
  for_each_row(bytes, ["benchmark", "height"], row => {
    benchmark = benchmark_in(row)
    if heights.has(benchmark) { fail mistake_in(row, "{benchmark} is listed twice") }
    heights[benchmark] = height_in(row, "height")
  })

  heights
}

fn for_each_row(bytes: [u8], columns: [Str], visit: fn(csv.Reader) fails Mistake) {
  text = bytes.utf8() else fail Mistake { message: "it isn't UTF-8 text" }
  {
    var reader = csv.named_reader(text, ',')
    reader.rename_columns(name => name.trim().lower_ascii())
    for column in columns {
      if not reader.names.has(column) { fail Mistake { message: "it has no {column} column" } }
    }

    // A spreadsheet saves a row that was cleared as a line of commas.
    while reader.next() {
      if reader.row.any(value => not value.is_blank()) { visit(reader) }
    }
  } catch csv.ParseError(e) {
    fail Mistake { message: "{e}" }
  }
}

fn cell(row: csv.Reader, column: Str) -> Str {
  (row.get(column) else panic("for_each_row has found each column")).trim()
}

fn benchmark_in(row: csv.Reader) -> Text {
  name = cell(row, "benchmark")
  if name.is_empty() { fail mistake_in(row, "the benchmark has no name") }
  name
}

fn height_in(row: csv.Reader, column: Str) -> Height {
  units.read_height(cell(row, column))
    else fail mistake_in(row, "the height should be from -100000 to 100000 metres")
}

fn mistake_in(row: csv.Reader, problem: LogLine) -> Mistake {
  Mistake { message: "line {row.line}: {problem}" }
}
