// These tests call the real Rust module.
import ./testdata
import ./units { Degrees, Latitude, Longitude }

// The pieces are small, so that they split numbers.
fn Grid.load_bytes(self, bytes: [u8], checksum: u64? = none) -> u64 {
  var at = 0
  @load(checksum, () => {
    piece = copy bytes[at..].first_items(7)
    at += piece.size
    piece
  })
}

fn load(bytes: [u8]) -> Grid {
  grid = Grid.new()
  _ = grid.load_bytes(bytes)
  grid
}

fn sample() -> Grid { load(testdata.read("geoid.asc")) }

fn Grid.cell_at(self, latitude: Latitude, longitude: Longitude) -> Cell? {
  @cell_around(Position { latitude, longitude }, @edges())
}

test "a point gets the four nodes around it" {
  grid = sample()
  expect grid.edges() == Bounds { south: 40, north: 41, west: 254, east: 254.75 }
  expect grid.cell_at(40.6, 254.3) == Cell {
    bounds: Bounds { south: 40.5, north: 41, west: 254.25, east: 254.5 },
    south_west: -15.5,
    south_east: -16.3,
    north_west: -14.9,
    north_east: -15.6,
  }
}

test "a point on an edge gets the cell inside it" {
  grid = sample()
  expect grid.cell_at(40, 254)?.south_west == -16
  expect grid.cell_at(41, 254.75)?.north_east == -16.0001
}

test "a point just beyond an edge gets no cell" {
  grid = sample()
  expect grid.cell_at(each(39.999999999, 41.000000001), 254.3) is none
  expect grid.cell_at(40.6, each(253.999999999, 254.750000001)) is none
}

test "a spacing of one minute ends on the node that it should" {
  grid = load(testdata.read("minutes.asc"))
  expect grid.edges() == Bounds { south: 24, north: 24.016666667, west: -0.1, east: 0 }
  expect grid.cell_at(24, 0)?.north_east == 14.0001
}

table Damaged | file: Str             | message: Str {
  cut         | "cut.asc"             | "it doesn't end with a line break"
  header      | "header.asc"          | "line 1 should be"
  no_data     | "no-data.asc"         | "line 3: a separation should be"
  nan         | "nan.asc"             | "line 2: a separation should be"
  one_row     | "one-row.asc"         | "a grid needs at least two rows"
  extra       | "extra.asc"           | "it has 5 separations for 2 by 2 nodes"
  huge        | "huge.asc"            | "it has 0 separations"
  past_pole   | "past-pole.asc"       | "its latitudes should rise"
  no_spacing  | "no-spacing.asc"      | "its longitudes should rise"
  one_column  | "one-column.asc"      | "a grid needs at least two rows and two columns"
  other_kind  | "other-kind.asc"      | "line 1 should be"
  too_high    | "too-high.asc"        | "line 3: a separation should be"
  north_first | "north-first.asc"     | "its latitudes should rise"
  past_south  | "past-south-pole.asc" | "its latitudes should rise"
  past_360    | "past-360.asc"        | "its longitudes should rise"
}

test "a damaged grid is refused, with the reason" {
  damaged = each(Damaged.all)
  expect load(testdata.read("damaged/{damaged.file}")) fails e
    and e.message.starts_with(damaged.message)
}

test "a grid isn't loaded under another's checksum" {
  grid = Grid.new()
  file = testdata.read("geoid.asc")
  expect grid.load_bytes(file, Grid.new().load_bytes(testdata.read("minutes.asc"))) fails e
    and e.message.contains("has changed")
  expect grid.is_loaded() == :ok(false)

  _ = grid.load_bytes(file, Grid.new().load_bytes(file))
  expect grid.is_loaded() == :ok(true)
}
