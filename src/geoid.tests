import sim
import tasks
import ./cells { Cell }
import ./units { Latitude }

fn sample() -> Geoid { Geoid.load(grants.readable("testdata/geoid.asc")) }

fn Geoid.at(self, latitude: Latitude, longitude: Longitude) -> Separation? {
  @separation_at(Position { latitude, longitude })
}

test "a longitude may be written either way" {
  geoid = sample()
  expect geoid.at(40.25, each(254.125, -105.875)) == -15.775
  expect geoid.at(41, each(254.75, -105.25)) == -16.0001
  expect geoid.at(40, each(-106.000000001, -105.249999999, 74, 106, 0, 360, -360)) is none
}

test "a grid that ends at Greenwich covers each name for it" {
  geoid = Geoid.load(grants.readable("testdata/minutes.asc"))
  expect geoid.at(24, each(0, 360, -360)) == 7
  expect geoid.at(24, 359.9) == 1
}

// The nodes of testdata/geoid.asc.
const nodes: [[F64; 4]; 3] = [
  [-16.0, -16.4, -17.0, -17.8],
  [-15.2, -15.5, -16.3, -17.1],
  [-14.1, -14.9, -15.6, -16.0001],
]

type NearLatitude = Degrees where 39.9 <= it <= 41.1
type NearLongitude = Degrees where -106.1 <= it <= -105.1

// The model looks for no cell. Every node has a weight, which fades to nothing at its neighbors.
test "matches a model in floating point" (latitude: NearLatitude, longitude: NearLongitude) {
  answer = sample().at(latitude, longitude)
  expect (answer is not none) == (40 <= latitude <= 41 and -106 <= longitude <= -105.25)
  separation = answer else return

  var expected = 0.0
  for row, separations in nodes {
    for column, node in separations {
      rows_away = ((F64(latitude) - 40.0) / 0.5 - F64(row)).abs()
      columns_away = ((F64(longitude) + 106.0) / 0.25 - F64(column)).abs()
      expected += node * max(1.0 - rows_away, 0.0) * max(1.0 - columns_away, 0.0)
    }
  }

  expect (F64(separation) - expected).abs() < 0.0000501
}

fn flat_cell(bounds: Bounds) -> Cell {
  Cell { bounds, south_west: 1, south_east: 1, north_west: 1, north_east: 1 }
}

test "a wrong answer from the Rust module is never used" {
  elsewhere = flat_cell(Bounds { south: 40.5, north: 41, west: 254, east: 254.25 })
  over_the_edge = flat_cell(Bounds { south: 39.5, north: 40.5, west: 254, east: 254.25 })
  geoid = sample()
  sim.allow_panics(1)
  Grids.cell_around.answer_next(each(some(elsewhere), some(over_the_edge), none))
  expect tasks.isolated(() => geoid.at(40.1, 254.1)) fails tasks.StopReport { reason: :panic, .. }
}
