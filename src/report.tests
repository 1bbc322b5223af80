import random
import ./benchmarks { ConvertedFile, row_at }
import ./results { Row }
import ./tables
import ./units { Degrees }

fn report_on(files: [ConvertedFile], published: Map<Text, Height>, tolerance: Tolerance) -> Text {
  tables.to_csv(tabulate(benchmarks.combine(files, tolerance), published, tolerance))
}

fn one_file(rows: [Row]) -> List<ConvertedFile> {
  [ConvertedFile { name: "day1.csv", rows: copy rows }]
}

test "an offset that all share is the bias, and only the mark that moved is suspect" {
  var rows = List<Row>(), published = Map<Text, Height>()
  for mark in 0..30 {
    published["M{mark}"] = 116
    error = Metres.units(150 + 20 * (mark % 9 - 4) + if mark == 7 { -600 } else { 0 })
    for day in 0..3 {
      rows.push(row_at("M{mark}", 40, -106, 100 + error + Metres.units(day)))
    }
  }

  lines = tabulate(benchmarks.combine(one_file(rows), 0.02), published, 0.02)

  // Thirteen marks are lower than the three that are 13.1 mm high, and fourteen are higher.
  expect lines.all(line => line.bias == 0.0131)
  expect lines.filter(line => line.advice is not none).map(line => (line.benchmark, line.advice))
    == [("M7", :suspect)]
}

// A campaign whose few names and heights often repeat, tie, or differ by exactly the tolerance.
type Drawn { rows: List<Row>, published: Map<Text, Height>, tolerance: Tolerance }

const drawn_names: List<Text> = ["a", "B2", "B10", "É", "C", "D", "E"]

fn Drawn.new(edit rng: random.Rng) -> Drawn {
  var rows = List<Row>(), published = Map<Text, Height>()
  for name in drawn_names {
    if rng.below(5) > 0 { published[name] = Metres.units(rng.below(9) - 4) }
    for _ in 0..rng.below(7) {
      latitude = Degrees([40, 40, 41, 42][rng.below(4)])
      longitude = Degrees([-106, 254, -105][rng.below(3)])
      rows.push(row_at(name, latitude, longitude, Metres.units(rng.below(9) - 160_004)))
    }
  }

  rng.shuffle(edit rows)
  Drawn { rows, published, tolerance: Metres.units(rng.below(5)) }
}

// The rest of the model follows README.md's account of the report, one benchmark at a time.
fn Drawn.heights(self, name: Str) -> List<Metres> {
  var counted = List<Row>()
  for row in @rows.filter(row => row.benchmark == name and row.leveled_height is not none) {
    is_repeat = counted.any(other => {
      other.latitude == row.latitude
        and (other.longitude - row.longitude) % Degrees(360) == 0
        and other.ellipsoidal_height == row.ellipsoidal_height
    })

    if not is_repeat { counted.push(row) }
  }

  counted.filter_map(row => row.leveled_height)
}

fn Drawn.kept(self, name: Str) -> List<Metres> { averages.model_kept(@heights(name), @tolerance) }

fn Drawn.is_confirmed(self, name: Str) -> Bool {
  @kept(name).size >= 2 and @kept(name).size > @heights(name).size - @kept(name).size
}

// A float holds these small numbers' halves exactly.
fn rounded_mean(lengths: [Metres]) -> Metres? {
  exact = F64(lengths.sum(length => length.units)) / F64(lengths.size)
  Metres.units(try (exact + 0.5).floor().to_int())
}

fn Drawn.difference(self, name: Str) -> Metres? {
  (try rounded_mean(@kept(name))) - (try @published.get(name))
}

fn Drawn.bias(self) -> Metres? {
  var middle = drawn_names.filter(name => @is_confirmed(name)).filter_map(name => @difference(name))
  if middle.size < 3 { return none }
  middle.sort()
  while middle.size > 2 { middle = copy middle[1..middle.size - 1] }
  rounded_mean(middle)
}

fn Drawn.is_beyond(self, length: Metres?) -> Bool {
  length is some(found) and (found > @tolerance or -found > @tolerance)
}

fn Drawn.status(self, name: Str) -> Str {
  rows = @rows.filter(row => row.benchmark == name)
  if rows.is_empty() { return "not_seen" }
  if rows.all(row => row.status is :outside_grid) { return "outside_grid" }
  if @kept(name).is_empty() { return "conflicting" }
  if not @published.has(name) { return "unpublished" }
  if @is_beyond(@difference(name)) { "exceeds_tolerance" } else { "ok" }
}

fn cell(length: Metres?) -> Text { length.map(found => "{found}") else "" }

fn Drawn.line(self, name: Str) -> Text {
  heights = @heights(name).sorted()
  spread: Metres? = if heights.size >= 2 { heights[heights.size - 1] - heights[0] } else { none }
  (bias, residual): (Metres?, Metres?) = match (@difference(name), @bias()) {
    (some(difference), some(shared)) => (shared, difference - shared)
    else => (none, none)
  }

  advice = if @is_confirmed(name) {
    if @is_beyond(residual) { "suspect" } else { "" }
  } else {
    if @status(name) == "outside_grid" { "" } else { "occupy" }
  }

  "{name},{heights.size},{@kept(name).size},{cell(spread)},{cell(rounded_mean(@kept(name)))},"
    + "{cell(@published.get(name))},{cell(@difference(name))},{@status(name)},"
    + "{cell(bias)},{cell(residual)},{advice}"
}

test "a report is the model's" (seed: u64) {
  var rng = random.new(seed)
  drawn = Drawn(edit rng)
  expected = ["B10", "B2", "C", "D", "E", "a", "É"]
    .filter(name => drawn.published.has(name) or drawn.status(name) != "not_seen")
    .map(name => drawn.line(name))
  printed = report_on(one_file(drawn.rows), drawn.published, drawn.tolerance)
  expect printed.lines()[1..].join("\n") == expected.join("\n")
}

test "a report is the same however its rows are ordered, repeated or divided" (seed: u64) {
  var rng = random.new(seed)
  drawn = Drawn(edit rng)
  var files = List.filled_by(4, day => ConvertedFile { name: "day{day}.csv", rows: [] })
  for row in drawn.rows {
    for _ in 0..=rng.below(3) { files[rng.below(4)].rows.push(row) }
  }

  for edit file in files { rng.shuffle(edit file.rows) }
  expect report_on(files, drawn.published, drawn.tolerance)
    == report_on(one_file(drawn.rows), drawn.published, drawn.tolerance)
}
