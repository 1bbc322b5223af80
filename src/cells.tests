const cell = Cell {
  bounds: Bounds { south: 40, north: 41, west: -106, east: -104 },
  south_west: -16,
  south_east: -18,
  north_west: -12,
  north_east: -10,
}

fn at(latitude: Latitude, longitude: Longitude) -> Position { Position { latitude, longitude } }

test "a node has its own separation" {
  expect cell.interpolate(at(40, -106)) == -16 and cell.interpolate(at(40, -104)) == -18
  expect cell.interpolate(at(41, -106)) == -12 and cell.interpolate(at(41, -104)) == -10
}

test "a point between nodes has their weighted mean" {
  expect cell.interpolate(at(40, -105)) == -17
  expect cell.interpolate(at(40.5, -105)) == -14
  expect cell.interpolate(at(40.25, -104.5)) == -15.75
}

test "a half is rounded up, whatever the sign" {
  expect Cell { ..cell, south_west: 0, south_east: 0.0001 }.interpolate(at(40, -105)) == 0.0001
  expect Cell { ..cell, south_west: 0, south_east: -0.0001 }.interpolate(at(40, -105)) == 0
}

test "the largest cell and separations don't overflow" {
  world = Cell {
    bounds: Bounds { south: -90, north: 90, west: -360, east: 360 },
    south_west: 200,
    south_east: 200,
    north_west: 200,
    north_east: -200,
  }

  expect world.interpolate(at(0, 0)) == 100
}
