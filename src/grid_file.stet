// Reads the grid's file for the Rust module. The module isn't granted the file itself, since the
// runtime judges a grant before main starts, and ends the command if it doesn't like the place.
import file_details
import io
import ./grid { Grid, Grids }

const piece_size = 128 << 10

// Why a grid can't be used where it is.
pub table Misplaced | reason: LogLine {
  in_system_folder  | "it's in /dev, /proc or /sys, among the system's streams and devices"
  not_a_file        | "it's a pipe, a socket or a device"
  is_folder         | "it's a folder"
  out_of_reach      | "it's behind a link that leads out of the campaign folder, or a locked folder"
}

pub Misplaced is Shown {
  fn text(self) -> LogLine {
    "{@reason}. The grid has to be an ordinary file, named by its own path"
  }
}

// Loads the file into the grid, and returns its checksum. See `Grid.load`.
pub fn load(grid: Grid, path: Path, checksum: u64?) -> u64 {
  // The Rust module is asked once, with this checksum.
  claim before Grids.load(_, expected) { expected == checksum and Grids.load never called }

  // No other file is opened.
  claim before file_details.open_regular_file(opened) { opened == path }
  claim never uses files except [
    io.stat,
    file_details.open_regular_file,
    io.File.fail_if_changed,
    io.File.size,
    io.File.read_exact,
  ]

  file = open(path)
  file.fail_if_changed(() => {
    size = file.size()
    var at = 0
    grid.load(checksum, () => {
      // Unlike the reads that let other tasks run, this one has no time limit.
      piece = file.read_exact(at, min(piece_size, size - at)) else fail file.error(:changed)
      at += piece.size
      piece
    })
  })
}

// A reload has to read the grid again, so a stream won't do.
fn open(path: Path) -> io.File {
  if is_in_system_folder(path.display()) { fail Misplaced.in_system_folder }

  // Unlike an open, this doesn't depend on the file's own permissions. The limits in package.stet
  // are what deny a link out of the campaign folder.
  stat = io.stat(path) catch io.Error { reason: :denied, .. } { fail Misplaced.out_of_reach }
  match stat?.kind {
    none => fail io.error(path, :missing)
    some(:file) => file_details.open_regular_file(path)
    some(:folder) => fail Misplaced.is_folder
    some(_) => fail Misplaced.not_a_file
  }
}

// This goes by the name, since /dev/stdin leads to whatever file was redirected to it.
fn is_in_system_folder(path: Str) -> Bool {
  top = path.split('/').first_where(name => name is not "" | ".")
  path.starts_with("/") and top is some("dev" | "proc" | "sys")
}
