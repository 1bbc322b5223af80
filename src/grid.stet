// The Rust module that parses the grid, holds it, and finds the nodes around a point. grid.rs
// answers the port, in a process of its own. It opens no file: grid_loading.stet says how it's fed.
import glue
import ./cells { Bounds, Cell }
import ./units { Position }

// A grid that the Rust module holds.
pub foreign type Grid

// A grid is empty until a file is parsed into it, and again after a crash. `edges` and
// `cell_around` then panic.
pub type GridState = empty | loaded

// A file that's read again has to have the checksum that it had the first time.
pub type Reading = first | again(checksum: u64)

pub port Grids {
  Grid.empty() -> Grid

  // Waits until the module is running, and says what it has of this grid. The other operations give
  // up on a restart after 10 s, so call this first.
  Grid.wait_for_module(self) readonly within forever -> GridState

  // Parses a grid file's pieces, up to an empty one, and returns their checksum.
  Grid.parse(self, reading: Reading, next_piece: fn() -> List<u8> fails glue.Stopped) -> u64
    fails glue.LibraryError

  // Where the outermost nodes are.
  Grid.edges(self) readonly -> Bounds

  // Returns none if the point's cell would need a node beyond the grid's edge. `edges` is what
  // `Grid.edges` returned, and is only there for the checks on the answer.
  Grid.cell_around(self, point: Position, edges: Bounds) readonly -> Cell?
    guarded claim if result is some(cell) {
      cell.bounds.holds(point) and edges.encloses(cell.bounds)
    } else {
      not edges.holds(point)
    }
}
