// The Rust module that reads the grid file and finds the nodes around a point. grid.rs answers the
// port, in a process of its own.
import glue
import ./cells { Bounds, Cell }
import ./units { Position }

// A grid that the Rust module holds. It's empty until it's loaded.
pub foreign type Grid

pub port Grids {
  Grid.new() -> Grid

  // This waits for the module to restart, where a call without `within` would give up after 10 s.
  Grid.is_loaded(self) readonly within forever -> Bool

  // Reads a grid file's pieces, up to an empty one, and returns their checksum. It fails unless
  // that's the one given, if any, so a reload can't bring in another grid halfway through the work.
  Grid.load(self, checksum: u64?, next_piece: fn() -> List<u8> fails glue.Stopped) -> u64
    fails glue.LibraryError

  // Where the outermost nodes are.
  Grid.edges(self) readonly -> Bounds

  // Returns none if the point's cell would need a node beyond the grid's edge. `edges` is what
  // `Grid.edges` returned, and is only there for the checks on the answer.
  Grid.cell_around(self, point: Position, edges: Bounds) readonly -> Cell?
    guarded claim if result is some(cell) {
      cell.bounds.holds(point) and edges.encloses(cell.bounds)
    } else {
      not edges.holds(point)
    }
}
