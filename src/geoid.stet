// The geoid's separation from the ellipsoid at any position that the grid covers.
part grid_loading

import file_details
import io
import reopen
import ./cells { Bounds }
import ./grid { Grid, Grids, Reading }
import ./units { Degrees, Longitude, Metres, Position, Separation }

pub type Geoid { grid: Grid, file: Path, checksum: u64, pub readonly edges: Bounds }

// Whether the position is on the grid, under any name for its longitude.
pub spec fn Geoid.covers(self, position: Position) -> Bool {
  @edges.south <= position.latitude <= @edges.north and any turns in -2..=2 {
    @edges.west <= position.longitude + Degrees(360) * turns <= @edges.east
  }
}

// Whether a separation is the one for this position: the Rust module was asked about that very
// place, and the separation is interpolated inside the cell that it answered.
pub spec fn Geoid.gave(self, position: Position, separation: Metres) -> Bool {
  any Grids.cell_around(_, point, _) returned some(cell) {
    is_same_place(point, position)
      and cell.bounds.holds(point)
      and @edges.encloses(cell.bounds)
      and cell.is_bilinear(point, separation)
      and cell.smallest() <= separation <= cell.largest()
  }
}

// Returns none if the position's cell would need a node beyond the grid's edge.
pub fn Geoid.separation_at(self, position: Position) -> Separation? {
  claim (result is not none) == @covers(position)
  claim if result is some(separation) { @gave(position, separation) }

  // A grid may call a meridian 254 where a receiver calls it -106, so use the first name for it
  // that isn't west of the grid. If that's too large for a longitude, it's east of the grid too.
  eastward = units.within_one_turn(position.longitude - @edges.west)
  longitude = try Longitude.of(@edges.west + eastward)

  point = Position { ..position, longitude }
  cell = try @grid.cell_around(point, @edges)
  cell.interpolate(point)
}

spec fn is_same_place(a: Position, b: Position) -> Bool {
  a.latitude == b.latitude and (a.longitude - b.longitude) % Degrees(360) == 0
}
