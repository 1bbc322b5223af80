import random
import sim
import tasks
import ./cells { Cell }
import ./testdata
import ./units { Latitude }

with Fs, Disk, FileInfo, FileControl = testdata.disk()

fn sample() -> Geoid { Geoid.load("testdata/geoid.asc") }

fn Geoid.at(self, latitude: Latitude, longitude: Longitude) -> Separation? {
  @separation_at(Position { latitude, longitude })
}

test "a longitude may be written either way" {
  geoid = sample()
  expect geoid.at(40.25, each(254.125, -105.875)) == -15.775
  expect geoid.at(41, each(254.75, -105.25)) == -16.0001
  expect geoid.at(40, each(-106.000000001, -105.249999999, 74, 106, 0, 360, -360)) is none
}

test "a grid that ends at Greenwich covers each name for it" {
  geoid = Geoid.load("testdata/minutes.asc")
  expect geoid.at(24, each(0, 360, -360)) == 7
  expect geoid.at(24, 359.9) == 1
}

// A grid as its file gives it, read without the Rust module. These files have a line for each row.
data Model {
  south: Degrees,
  west: Degrees,
  row_spacing: Degrees,
  column_spacing: Degrees,
  nodes: List<List<Metres>>,
}

fn numbers_in<D: Decimal>(line: Str) -> List<D> {
  line.words().map(word => D.read(word) else panic("it's a number"))
}

fn Model.read(contents: [u8]) -> Model {
  lines = contents.utf8_lossy().lines().map(line => "{line}")
  [south, west, row_spacing, column_spacing, ..] =
    numbers_in<Degrees>(lines[0]) else panic("it has a header")
  nodes = lines[1..].map(line => numbers_in<Metres>(line))
  Model { south, west, row_spacing, column_spacing, nodes }
}

fn Model.north(self) -> Degrees { @south + @row_spacing * (@nodes.size - 1) }
fn Model.east(self) -> Degrees { @west + @column_spacing * (@nodes[0].size - 1) }

// The model looks for no cell. Every node has a weight, which fades to nothing at its neighbors.
fn Model.separation(self, latitude: Degrees, longitude: Degrees) -> F64? {
  if not (@south <= latitude <= @north()) { return none }
  meridian = try names_of(longitude).first_where(name => @west <= name <= @east())

  var separation = 0.0
  for row, separations in @nodes {
    for column, node in separations {
      rows_away = (F64(latitude - @south) / F64(@row_spacing) - F64(row)).abs()
      columns_away = (F64(meridian - @west) / F64(@column_spacing) - F64(column)).abs()
      separation += F64(node) * max(1.0 - rows_away, 0.0) * max(1.0 - columns_away, 0.0)
    }
  }

  separation
}

// Returns each way that a file may write this meridian.
fn names_of(longitude: Degrees) -> List<Longitude> {
  [-2, -1, 0, 1, 2].filter_map(turns => Longitude.of(longitude + Degrees(360) * turns))
}

fn Geoid.expect_as_modeled(self, model: Model, latitude: Latitude, longitude: Degrees) {
  expected = model.separation(latitude, longitude)
  for name in names_of(longitude) {
    answer = @at(latitude, name)
    expect (answer is none) == (expected is none)
    if (answer, expected) is (some(found), some(exact)) {
      expect (F64(found) - exact).abs() < 0.0000501
    }
  }
}

const sample_file: [u8] = embed "../testdata/geoid.asc"

type NearLatitude = Degrees where 39.9 <= it <= 41.1
type NearLongitude = Degrees where -106.1 <= it <= -105.1

test "matches a model in floating point" (latitude: NearLatitude, longitude: NearLongitude) {
  sample().expect_as_modeled(Model.read(sample_file), latitude, longitude)
}

// These lie south of the equator, and across it, Greenwich, the 180th meridian and the whole globe.
const world = embed "../testdata/world/"

fn from_world(name: Str) -> Geoid { Geoid.load("testdata/world/{name}") }

test "anywhere in the world, a grid matches the model at its nodes, and just beside them" {
  (name, contents) = each(world)
  geoid = from_world(name)
  model = Model.read(contents)
  steps: [Degrees; 3] = [-0.000000001, 0, 0.000000001]
  for row, separations in model.nodes {
    for column, node in separations {
      latitude = model.south + model.row_spacing * row
      longitude = model.west + model.column_spacing * column
      expect geoid.at(latitude, longitude) == node
      for nearby in steps.filter_map(north => Latitude.of(latitude + north)) {
        for east in steps { geoid.expect_as_modeled(model, nearby, longitude + east) }
      }
    }
  }
}

test "anywhere in the world, a grid matches the model between its nodes" (seed: u64) {
  var rng = random.new(seed)
  for (name, contents) in world {
    geoid = from_world(name)
    model = Model.read(contents)
    for _ in 0..10 {
      latitude = in_or_near(edit rng, model.south, model.north()).clamp(-90, 90)
      geoid.expect_as_modeled(model, latitude, in_or_near(edit rng, model.west, model.east()))
    }
  }
}

// Returns an angle between two edges, or up to a quarter of their distance beyond either.
fn in_or_near(edit rng: random.Rng, low: Degrees, high: Degrees) -> Degrees {
  span = (high - low).units
  low + Degrees.units(rng.below(span * 3 / 2) - span / 4)
}

test "a grid south of the equator doesn't answer for its mirror image" {
  geoid = from_world("sydney.asc")
  expect geoid.edges == Bounds { south: -34.5, north: -33.5, west: 150.5, east: 151.25 }
  expect geoid.at(34, 151) is none and geoid.at(-34, -151) is none
}

test "a global grid only covers its last gap if it repeats its first column" {
  expect from_world("globe.asc").at(0, each(359.999999999, -0.000000001, 315)) is not none
  expect from_world("globe-with-gap.asc").at(0, each(90.000000001, 135, 179.999999999)) is none
}

// This grid's south-west node is at -88.8888, -88.8888.
test "only a node's own value can be the mark for no data" {
  geoid = Geoid.load("testdata/near-mark.asc")
  expect geoid.at(-88.8888, -88.8888) == -88.8887 and geoid.at(-88.8888, -87.8888) == -88.8889
  expect geoid.at(-87.8888, -88.8888) == 88.8888
  expect geoid.at(-88.8888, -88.3888) == -88.8888
}

fn flat_cell(bounds: Bounds) -> Cell {
  Cell { bounds, south_west: 1, south_east: 1, north_west: 1, north_east: 1 }
}

test "a wrong answer from the Rust module is never used" {
  elsewhere = flat_cell(Bounds { south: 40.5, north: 41, west: 254, east: 254.25 })
  over_the_edge = flat_cell(Bounds { south: 39.5, north: 40.5, west: 254, east: 254.25 })
  geoid = sample()
  sim.allow_panics(1)
  Grids.cell_around.answer_next(each(some(elsewhere), some(over_the_edge), none))
  expect tasks.isolated(() => geoid.at(40.1, 254.1)) fails tasks.StopReport { reason: :panic, .. }
}
