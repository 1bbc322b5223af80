// Reads the grid's file for the Rust module. The module isn't granted the file itself, since the
// runtime judges a grant before main starts, and ends the command if it doesn't like the place.
import file_details
import ./grid { Grid }

const piece_size = 128 << 10

// Loads the file into the grid, and returns its checksum. See `Grid.load`.
pub fn load(grid: Grid, path: Path, checksum: u64?) -> u64 {
  file = file_details.open_regular_file(path)
  file.fail_if_changed(() => {
    size = file.size()
    var at = 0
    grid.load(checksum, () => {
      // Unlike the reads that let other tasks run, this one has no time limit.
      piece = file.read_exact(at, min(piece_size, size - at)) else fail file.error(:changed)
      at += piece.size
      piece
    })
  })
}
