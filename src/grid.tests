// These tests call the real Rust module.
import random
import ./cells { Node }
import ./testdata
import ./units { Degrees, Latitude, Longitude }

// The pieces are small, so that they split numbers.
fn Grid.parse_bytes(self, bytes: [u8], reading: Reading = :first) -> u64 {
  var at = 0
  @parse(reading, () => {
    piece = copy bytes[at..].first_items(7)
    at += piece.size
    piece
  })
}

fn load(bytes: [u8]) -> Grid {
  grid = Grid.empty()
  _ = grid.parse_bytes(bytes)
  grid
}

fn sample() -> Grid { load(testdata.read("geoid.asc")) }

fn Grid.cell_at(self, latitude: Latitude, longitude: Longitude) -> Cell? {
  @cell_around(Position { latitude, longitude }, @edges())
}

test "a point gets the four nodes around it" {
  grid = sample()
  expect grid.edges() == Bounds { south: 40, north: 41, west: 254, east: 254.75 }
  expect grid.cell_at(40.6, 254.3) == Cell {
    bounds: Bounds { south: 40.5, north: 41, west: 254.25, east: 254.5 },
    south_west: -15.5,
    south_east: -16.3,
    north_west: -14.9,
    north_east: -15.6,
  }
}

test "a point on an edge gets the cell inside it" {
  grid = sample()
  expect grid.cell_at(40, 254)?.south_west == -16
  expect grid.cell_at(41, 254.75)?.north_east == -16.0001
}

test "a point just beyond an edge gets no cell" {
  grid = sample()
  expect grid.cell_at(each(39.999999999, 41.000000001), 254.3) is none
  expect grid.cell_at(40.6, each(253.999999999, 254.750000001)) is none
}

test "a spacing of one minute ends on the node that it should" {
  grid = load(testdata.read("minutes.asc"))
  expect grid.edges() == Bounds { south: 24, north: 24.016666667, west: -0.1, east: 0 }
  expect grid.cell_at(24, 0)?.north_east == 14.0001
}

// The digits after the last place that's kept.
const tails: List<Text> = [
  "",
  "4",
  "5",
  "6",
  "500",
  "4{"9".repeat(40)}",
  "5{"0".repeat(40)}1",
  "{"0".repeat(40)}9",
]

// Spells a number that has these units and then a tail, with any sign, point and exponent.
fn spell(edit rng: random.Rng, units: Int, places: Int) -> Text {
  tail = tails[rng.below(tails.size)]
  digits = "{"0".repeat(rng.below(3))}{units.abs().zero_pad(places)}{tail}"
  usual_point = digits.size - tail.size - places
  point = if rng.below(2) == 0 { usual_point } else { rng.below(digits.size + 1) }
  exponent = if point == usual_point {
    ""
  } else {
    "{["e", "E"][rng.below(2)]}{usual_point - point}"
  }

  sign = if units < 0 { "-" } else { ["", "+"][rng.below(2)] }
  "{sign}{digits[..point]}.{digits[point..]}{exponent}"
}

fn expect_node_as_in_csv(number: Str) {
  file = "0 0 1 1 2 2 1\n{number} 0 0 0\n"
  if units.read_height(number) is some(height) and Node.of(height) is some(node) {
    expect load(file).cell_at(0, 0)?.south_west == node
  } else {
    expect load(file) fails e and e.message.starts_with("line 2: ")
  }
}

test "a node is read as the same number would be in a CSV file, and then checked" (seed: u64) {
  var rng = random.new(seed)
  anywhere = rng.below(4_200_001) - 2_100_000
  for middle in [anywhere, 0, -888_888, 2_000_000, -2_000_000] {
    for nearby in middle - 1..=middle + 1 { expect_node_as_in_csv(spell(edit rng, nearby, 4)) }
  }
}

test "an odd word is a node just if it's a number in a CSV file" {
  words = "5 -0 1e2 1E+0002 1e-999 0e999 1e999 1e40 . - + e1 .e1 1e 1e+ 1e1.0 1e1e1 1.2.3 +-1 -+1 "
    + "1,5 1_0 0x1 inf nan 1.00001x 1.0000000x ٣ 4294967296 18446744073709551616"
  for word in words.words() { expect_node_as_in_csv(word) }
}

test "a grid's edges are where the same numbers would be in a CSV file" (seed: u64) {
  var rng = random.new(seed)
  for _ in 0..10 {
    south = spell(edit rng, rng.below(170_000_000_000) - 85_000_000_000, 9)
    west = spell(edit rng, rng.below(700_000_000_000) - 350_000_000_000, 9)
    edges = load("{south} {west} 1 1 2 2 1\n0 0 0 0\n").edges()
    expect units.read_latitude(south) == edges.south and units.read_longitude(west) == edges.west

    spacing = spell(edit rng, 1 + rng.below(85_000_000_000), 9)
    expect units.read_latitude(spacing) == load("0 0 {spacing} 1 2 2 1\n0 0 0 0\n").edges().north
  }
}

table Damaged | file: Str             | message: Str {
  cut         | "cut.asc"             | "it doesn't end with a line break"
  header      | "header.asc"          | "line 1 should be"
  no_data     | "no-data.asc"         | "line 3: a separation should be"
  nan         | "nan.asc"             | "line 2: a separation should be"
  one_row     | "one-row.asc"         | "a grid needs at least two rows"
  extra       | "extra.asc"           | "it has 5 separations for 2 by 2 nodes"
  huge        | "huge.asc"            | "it has 0 separations"
  past_pole   | "past-pole.asc"       | "its latitudes should rise"
  no_spacing  | "no-spacing.asc"      | "its longitudes should rise"
  one_column  | "one-column.asc"      | "a grid needs at least two rows and two columns"
  other_kind  | "other-kind.asc"      | "line 1 should be"
  too_high    | "too-high.asc"        | "line 3: a separation should be"
  north_first | "north-first.asc"     | "its latitudes should rise"
  past_south  | "past-south-pole.asc" | "its latitudes should rise"
  past_360    | "past-360.asc"        | "its longitudes should rise"
}

test "a damaged grid is refused, with the reason" {
  damaged = each(Damaged.all)
  expect load(testdata.read("damaged/{damaged.file}")) fails e
    and e.message.starts_with(damaged.message)
}

test "a grid isn't loaded under another's checksum" {
  grid = Grid.empty()
  file = testdata.read("geoid.asc")
  other_checksum = Grid.empty().parse_bytes(testdata.read("minutes.asc"))
  expect grid.parse_bytes(file, :again(other_checksum)) fails e
    and e.message.contains("has changed")
  expect grid.wait_for_module() == :ok(:empty)

  _ = grid.parse_bytes(file, :again(Grid.empty().parse_bytes(file)))
  expect grid.wait_for_module() == :ok(:loaded)
}
