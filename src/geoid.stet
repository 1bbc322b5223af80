// The geoid's separation from the ellipsoid at any position that the grid covers.
import reopen
import ./cells { Bounds }
import ./grid { Grid, Grids }
import ./grid_file
import ./units { Degrees, Longitude, Metres, Position, Separation }

pub type Geoid { grid: Grid, file: Path, checksum: u64, pub readonly edges: Bounds }

// If the Rust module crashes, its grid comes back empty, and calls panic until it's reloaded.
pub fn Geoid.load(file: Path) -> Geoid {
  // The Rust module is asked for one grid, from this file.
  claim grid_file.load.calls.size <= 1
  claim before grid_file.load(_, from, _) { from == file }

  // The edges, which decide what's refused, are the ones that the Rust module reported.
  claim if succeeds {
    any Grids.edges(_) returned edges { edges == result.edges }
  }

  // So is the checksum, which a reload has to match.
  claim if succeeds {
    result.file == file
      and any grid_file.load(_, _, _) returned checksum { checksum == result.checksum }
  }

  held = reopen.after_crash(() => Grid.new())
  checksum = grid_file.load(held, file, none)
  edges = held.edges()
  Geoid { grid: held, file, checksum, edges }
}

// Reloads the grid if a crash has emptied it, however long that takes.
pub fn Geoid.reload_if_lost(self) {
  claim before grid_file.load(_, from, checksum) { from == @file and checksum == @checksum }

  :ok(is_loaded) = @grid.is_loaded() else panic("the grid module didn't answer")
  if not is_loaded { _ = grid_file.load(@grid, @file, @checksum) }
}

// Whether the position is on the grid, under any name for its longitude.
pub spec fn Geoid.covers(self, position: Position) -> Bool {
  @edges.south <= position.latitude <= @edges.north and any turns in -2..=2 {
    @edges.west <= position.longitude + Degrees(360) * turns <= @edges.east
  }
}

// Whether a separation is the one for this position: the Rust module was asked about that very
// place, and the separation is interpolated inside the cell that it answered.
pub spec fn Geoid.gave(self, position: Position, separation: Metres) -> Bool {
  any Grids.cell_around(_, point, _) returned some(cell) {
    is_same_place(point, position)
      and cell.bounds.holds(point)
      and @edges.encloses(cell.bounds)
      and cell.is_bilinear(point, separation)
      and cell.smallest() <= separation <= cell.largest()
  }
}

// Returns none if the position's cell would need a node beyond the grid's edge.
pub fn Geoid.separation_at(self, position: Position) -> Separation? {
  claim (result is not none) == @covers(position)
  claim if result is some(separation) { @gave(position, separation) }

  // A grid may call a meridian 254 where a receiver calls it -106, so use the first name for it
  // that isn't west of the grid. If that's too large for a longitude, it's east of the grid too.
  eastward = units.within_one_turn(position.longitude - @edges.west)
  longitude = try Longitude.of(@edges.west + eastward)

  point = Position { ..position, longitude }
  cell = try @grid.cell_around(point, @edges)
  cell.interpolate(point)
}

spec fn is_same_place(a: Position, b: Position) -> Bool {
  a.latitude == b.latitude and (a.longitude - b.longitude) % Degrees(360) == 0
}
