// The Rust module that reads the grid file and finds the nodes around a point. grid.rs answers the
// port, in a process of its own.
import glue
import grants
import ./cells { Bounds, Cell }
import ./units { Position }

// A loaded grid, which the Rust module holds.
pub foreign type Grid

pub port Grids {
  checksum(file: grants.Readable) readonly -> u64 fails glue.LibraryError

  // Fails unless the file still has this checksum. A reload after a crash repeats the call with the
  // same arguments, so it can't bring in another grid halfway through the work.
  Grid.load(file: grants.Readable, checksum: u64) -> Grid fails glue.LibraryError

  // Does nothing, but waits for any reload. A call without `within` gives up on one after 10 s.
  Grid.wait_until_loaded(self) readonly within forever

  // Where the outermost nodes are.
  Grid.edges(self) readonly -> Bounds

  // Returns none if the point's cell would need a node beyond the grid's edge. `edges` is what
  // `Grid.edges` returned, and is only there for the checks on the answer.
  Grid.cell_around(self, point: Position, edges: Bounds) readonly -> Cell?
    guarded claim if result is some(cell) {
      cell.bounds.holds(point) and edges.encloses(cell.bounds)
    } else {
      not edges.holds(point)
    }
}
