// How the grid gets from its file into the Rust module, at the start and after a crash.
//
// Stet opens the file and sends it in pieces. The module parses those, keeps the nodes, and returns
// the file's checksum. The module isn't granted the file itself, since the runtime judges a grant
// before main starts, and would end the command in its own words if it didn't like the place.
//
// When the module crashes, the nodes are lost, and the runtime starts it again. `reopen` keeps our
// handle usable, by repeating the call that made it. But it repeats no other call, and only the
// later ones carry the file, so the grid comes back empty. Each attempt at a conversion therefore
// begins with `reload_if_lost`, which sends the file again. The module refuses it unless the
// checksum is the first one, so all the heights of a run come from one grid.
part of geoid

const piece_size = 128 << 10

pub fn Geoid.load(file: Path) -> Geoid {
  // The Rust module is asked for one grid, from this file.
  claim send_file.calls.size <= 1
  claim before send_file(_, from, _) { from == file }

  // The edges, which decide what's refused, are the ones that the Rust module reported.
  claim if succeeds {
    any Grids.edges(_) returned edges { edges == result.edges }
  }

  // So is the checksum, which a reload has to match.
  claim if succeeds {
    result.file == file and any send_file(_, _, _) returned checksum { checksum == result.checksum }
  }

  held = reopen.after_crash(() => Grid.empty())
  checksum = send_file(held, file, :first)
  edges = held.edges()
  Geoid { grid: held, file, checksum, edges }
}

// Reloads the grid if a crash has emptied it, however long that takes.
pub fn Geoid.reload_if_lost(self) {
  claim before send_file(_, from, reading) { from == @file and reading == :again(@checksum) }

  :ok(state) = @grid.wait_for_module() else panic("the grid module didn't answer")
  if state is :empty { _ = send_file(@grid, @file, :again(@checksum)) }
}

// Has the Rust module parse the file into the grid, and returns the file's checksum.
fn send_file(grid: Grid, path: Path, reading: Reading) -> u64 {
  // The Rust module is asked once, and for this reading.
  claim before Grids.parse(_, asked) { asked == reading and Grids.parse never called }

  // No other file is opened.
  claim before file_details.open_regular_file(opened) { opened == path }
  claim never uses files except [
    io.stat,
    file_details.open_regular_file,
    io.File.fail_if_changed,
    io.File.size,
    io.File.read_exact,
  ]

  file = open(path)
  file.fail_if_changed(() => {
    size = file.size()
    var at = 0
    grid.parse(reading, () => {
      // Unlike the reads that let other tasks run, this one has no time limit.
      piece = file.read_exact(at, min(piece_size, size - at)) else fail file.error(:changed)
      at += piece.size
      piece
    })
  })
}

// Why a grid can't be used where it is.
pub table Misplaced | reason: LogLine {
  in_system_folder  | "it's in /dev, /proc or /sys, among the system's streams and devices"
  not_a_file        | "it's a pipe, a socket or a device"
  is_folder         | "it's a folder"
  out_of_reach      | "it's behind a link that leads out of the campaign folder, or a locked folder"
}

pub Misplaced is Shown {
  fn text(self) -> LogLine {
    "{@reason}. The grid has to be an ordinary file, named by its own path"
  }
}

// A reload has to read the grid again, so a stream won't do.
fn open(path: Path) -> io.File {
  if is_in_system_folder(path.display()) { fail Misplaced.in_system_folder }

  // Unlike an open, this doesn't depend on the file's own permissions. The limits in package.stet
  // are what deny a link out of the campaign folder.
  stat = io.stat(path) catch io.Error { reason: :denied, .. } { fail Misplaced.out_of_reach }
  match stat?.kind {
    none => fail io.error(path, :missing)
    some(:file) => file_details.open_regular_file(path)
    some(:folder) => fail Misplaced.is_folder
    some(_) => fail Misplaced.not_a_file
  }
}

// This goes by the name, since /dev/stdin leads to whatever file was redirected to it.
fn is_in_system_folder(path: Str) -> Bool {
  top = path.split('/').first_where(name => name is not "" | ".")
  path.starts_with("/") and top is some("dev" | "proc" | "sys")
}
