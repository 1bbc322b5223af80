const header = "benchmark,latitude,longitude,ellipsoidal_height\n"

fn mistake_of(bytes: [u8]) -> Text {
  _ = read_observations(bytes) catch e { return "{e}" }
  "none"
}

test "columns are found by name, whatever else a spreadsheet adds" {
  text = "\u{feff}Longitude, Benchmark ,note,LATITUDE,ellipsoidal_height\r\n"
    + "-105.5,\"K 1, reset\",windy, 40.25 ,1600.12345\r\n,,,,\r\n\r\n"
  expect read_observations(text) == [
    Observation {
      benchmark: "K 1, reset",
      position: Position { latitude: 40.25, longitude: -105.5 },
      ellipsoidal_height: 1600.1235,
    },
  ]
}

// A name that's pasted from a web page often brings a no-break space with it.
test "any kind of space around a value or a column's name is ignored" {
  space = each(" ", "\t", "\u{a0}", "\u{2009}", "\u{202f}", "\u{3000}")
  expect read_published("benchmark,height\n{space}A{space},1\n").keys() == ["A"]
  expect read_observations("{space}{header}A{space},{space}40,-105{space},{space}1{space}\n")
    == read_observations("{header}A,40,-105,1\n")
  expect mistake_of("{header}{space},40,-105,1\n") == "line 2: the benchmark has no name"
}

test "a blank row is ignored, wherever it is and however it's written" {
  blank = each("\n", "\r\n", "  \n", "\t\n", ",\n", ",,,\n", " , ,,,,\n")
  row = "A,40,-105,1\n"
  expect read_observations("{blank}{header}{blank}{row}{blank}{row}{blank}")
    == read_observations("{header}{row}{row}")
  expect mistake_of("{blank}{header}{blank}A,40,-105,x\n").starts_with("line 4: ")
}

test "only a column that's used has to have a name of its own" {
  expect read_published("note,benchmark,,Note,height,\na,A,b,c,1,d\n").get("A") == 1
  expect mistake_of("Latitude,{header}41,A,40,-105,1\n") == "it has more than one latitude column"
}

test "a row with too few cells or too many is a mistake" {
  row = each("A,40,-105", "A,40,-105,1600,25", "A,40,-105,1,")
  expect mistake_of("{header}{row}\n") == "line 2: it should have 4 cells, as the header does"
}

test "a quote that isn't closed is a mistake, and doesn't hide the rows after it" {
  expect mistake_of("{header}A,40,-105,1\n\"B,40,-105,1\nC,40,-105,1\n").contains("isn't closed")
}

const ditto_mistake =
  "a quoted value has both a comma and a line break. Its quote may be a ditto mark"

test "a quoted value with both a comma and a line break is a mistake, where its row begins" {
  value = each("\",\n\"", "\"a\r\nb, c\"", "\"a, b\rc\"", "\"a,\"\"\n\nb\"")
  expect mistake_of("{header}\n\"A\n1\",40,-105,1\n{value},40,-105,1\n")
    == "line 5: {ditto_mistake}"
  expect mistake_of("note,{header}{value},\"A\n1\",40,-105,1\n") == "line 2: {ditto_mistake}"
  expect mistake_of("{header}A,40,-105,1,{value}\n") == "line 2: {ditto_mistake}"
  expect mistake_of("\n{value},{header}x,A,40,-105,1\n") == "line 2: {ditto_mistake}"
}

// Both kinds of file in one, with notes at each end of a row and in the middle.
const typed_lines: List<Text> = [
  "note,benchmark,latitude,longitude,note,ellipsoidal_height,height,note",
  "x,A,41,-101,x,1,11,x",
  "x,B,42,-102,x,2,12,x",
  "x,C,43,-103,x,3,13,x",
]

type Place = alone | before | after
type Stray { line: Size, column: Size, place: Place }

fn every_stray() -> List<Stray> {
  var strays = List<Stray>()
  for line, typed in typed_lines {
    for column in 0..typed.split(',').count() {
      for place in Place.all { strays.push(Stray { line, column, place }) }
    }
  }

  strays
}

fn typed_with(strays: [Stray], ending: Str) -> Text {
  var lines = typed_lines.map(line => line.split(',').map(value => "{value}"))
  for stray in strays {
    edit value = lines[stray.line][stray.column]
    value = match stray.place {
      :alone => "\""
      :before => "\"{value}"
      :after => "{value}\""
    }
  }

  lines.map(values => values.join(",")).join(ending) + "\n"
}

test "wherever two stray quotes fall, a file is refused, or each benchmark has its own numbers" {
  ending = each("\n", "\r\n", "\n\n", "\r")
  observations = read_observations(typed_with([], "\n"))
  published = read_published(typed_with([], "\n"))
  strays = every_stray()
  for at, first in strays {
    for second in strays[at..] {
      text = typed_with([first, second], ending)
      expect (read_observations(text) catch _ { observations }) == observations
      expect (read_published(text) catch _ { published }) == published
    }
  }
}

test "a benchmark may be observed more than once" {
  expect read_observations("{header}A,40,-105,1\nA,40,-105,2\n").size == 2
  expect read_observations("{header}A,40,-105,1\nA,40,-105,1\n").size == 2
}

// Each position and height has its own benchmark, so a row that's lost, repeated or moved shows.
test "observations read back as they were written" (points: List<(Position, Height)>) {
  var written = List<Observation>(), text = "ellipsoidal_height,longitude,benchmark,latitude\n"
  for index, (position, height) in points {
    benchmark = "bm {points.size - index}"
    written.push(Observation { benchmark, position, ellipsoidal_height: height })
    text.add("{height},{position.longitude},{benchmark},{position.latitude}\n")
  }

  if points.is_empty() {
    expect mistake_of(text) == "it has no observations"
  } else {
    expect read_observations(text) == written
  }
}

test "published heights read back as they were written" (heights: List<Height>) {
  var written = Map<Text, Height>(), text = "height,benchmark\n"
  for index, height in heights {
    written["bm {index}"] = height
    text.add("{height},bm {index}\n")
  }

  if heights.is_empty() {
    expect read_published(text) fails e and "{e}" == "it has no benchmarks"
  } else {
    expect read_published(text) == written
  }
}

test "benchmarks whose names differ at all are different benchmarks" {
  heights = read_published("benchmark,height\nA1,1\na1,2\nA 1,3\nA01,4\n")
  expect heights.keys() == ["A1", "a1", "A 1", "A01"]
}

test "a mistake is reported with its line" {
  good = "{header}A,40,-105,1\n"
  expect mistake_of("{good}B,,,\n") == "line 3: latitude should be from -90 to 90 degrees"
  expect mistake_of("{good} ,40,-105,1\n") == "line 3: the benchmark has no name"
  expect mistake_of("{good}B,-105,40,1\n") == "line 3: latitude should be from -90 to 90 degrees"
  expect mistake_of("{good}B,40,105W,1\n") == "line 3: longitude should be from -360 to 360 degrees"
  expect mistake_of("{good}B,40,-105,\n")
    == "line 3: the height should be from -100000 to 100000 metres"
  expect mistake_of("{good}B,40,-10\n").contains("line 3")
}

test "a file that isn't a list of observations is refused" {
  expect mistake_of("") == "it has no benchmark column"
  expect mistake_of("benchmark,height\nA,1\n") == "it has no latitude column"
  expect mistake_of(header) == "it has no observations"
  expect mistake_of([0xff, 0xfe]) == "it isn't UTF-8 text"
}

test "a missing line break is reported ahead of any other mistake in a text" {
  text = each(
    "{header}A,40,-105,1\r",
    "{header}A,40,-105,1\n ",
    "{header}A,north,-105,1\nB,40,-105,1",
    "{header}\"A",
    "{header}\",40,-105,1\n\",40,-105,1",
    "benchmark,lat",
    "\u{feff}",
  )
  expect mistake_of(text).starts_with("it doesn't end with a line break")
  expect read_published(text) fails e and "{e}" == mistake_of(text)
}

test "each benchmark has one published height" {
  expect read_published("benchmark,height\nA,1.5\nB,-2\n").get("B") == -2
  expect read_published("benchmark,height\nA,1.5\nA ,2\n") fails e
    and "{e}" == `line 3: "A" is listed twice`
  expect read_published("benchmark,height\nA,1.5\nA,1.5\n") fails Mistake { .. }
}

// A quoted line break doesn't end a row, and a cut can fall inside the Å.
type Name = plain | quoted | two_lines | accented
type Marks = List<(Name, Height)> where 1 <= it.size <= 4

fn Name.cell(self, number: Int) -> Text {
  match self {
    :plain => "K{number}"
    :quoted => "\"K{number}, \"\"reset\"\"\""
    :two_lines => "\"K{number}\nreset\""
    :accented => "Å{number}"
  }
}

test "wherever a file is cut, it's refused, or has only whole rows" (marks: Marks, is_crlf: Bool) {
  ending = if is_crlf { "\r\n" } else { "\n" }
  var text = "benchmark,latitude,longitude,ellipsoidal_height,height{ending}"
  var row_ends = List<Int>()
  header_end = text.size
  for number, (name, height) in marks {
    text.add("{name.cell(number)},40,-105,{height},{height}{ending}")
    row_ends.push(text.size)
  }

  for size in header_end + 1..=text.size {
    sent = text.bytes[..size]
    if row_ends.find(size) is some(last) {
      heights = marks[..last + 1].map(mark => mark.1)
      expect read_observations(sent).map(observation => observation.ellipsoidal_height) == heights
      expect read_published(sent).values() == heights
    } else {
      expect read_observations(sent) fails Mistake { .. }
      expect read_published(sent) fails Mistake { .. }
    }
  }
}

test "a damaged file is read or refused, and never panics" (position: u16, new_byte: u8?) {
  var bytes = copy "{header}\"A\",40.0000000001,-105.5,1600.12345\r\n".bytes
  index = Int(position) % bytes.size
  if new_byte is some(byte) { bytes[index] = byte } else { bytes.truncate(index) }
  _ = mistake_of(bytes)
  _ = mistake_of(concat([bytes, "\n"]))
}
