// The tests in this folder run the real main and the real Rust module, with a simulated disk and
// clock. Each file has one subject, and this one has what they share: the command lines, a sample
// campaign, what to expect of it, and then the things that can go wrong.
import file_details
import io
import sim
import server/scenarios {
  CommandResult, HostProcess, main_host, read_file, run_command, start_command, wait, write_file,
}
import ../grid { Grids }
import ../main
import ../testdata

// A test names just what it changes from these.
pub data CommandLine {
  grid: Text = "testdata/geoid.asc",
  published: Text = "camp/published.csv",
  tolerance: Text = "0.02",
  report: Bool = false,
  campaign: Text = "camp",
  output: Text? = none,
}

pub const watching = CommandLine {}
pub const reporting = CommandLine { report: true }

pub fn saving_as(file: Str) -> CommandLine { CommandLine { report: true, output: file } }

pub fn CommandLine.arguments(self) -> Text {
  var arguments = "--grid {@grid} --published {@published} --tolerance {@tolerance}"
  if @report { arguments.add(" --report") }
  arguments.add(" {@campaign}")
  if @output is some(file) { arguments.add(" --output {file}") }
  arguments
}

pub fn CommandLine.start(self) -> HostProcess { start_command(@arguments()) }
pub fn CommandLine.run(self) -> CommandResult { run_command(@arguments()) }

// What the command has said since it started watching.
pub fn said(command: HostProcess) -> Text { command.stderr().trim_prefix("watching camp\n") }

// Runs a scene in which camp/ holds only the published heights, and testdata/ has the grids.
pub fn with_campaign(scene: fn()) {
  published = "benchmark,height\nA,116.01\nB,215.7\n"
  scenarios.run(main.main, autostart: false, files: [("camp/published.csv", published)], () => {
    for (name, contents) in testdata.files { write_file("testdata/{name}", contents) }
    scene()
  })
}

pub fn publish(rows: Str) { write_file("camp/published.csv", "benchmark,height\n{rows}") }
pub fn observe(name: Str, rows: Str) { write_file("camp/{name}", "{header}{rows}") }

// Returns a row for each ellipsoidal height, at a point whose separation is -16 m.
pub fn at_corner(benchmark: Str, heights: Str) -> Text {
  heights.words().map(height => "{benchmark},40,-106,{height}\n").join("")
}

pub const header = "benchmark,latitude,longitude,ellipsoidal_height\n"

// The first part looks like a whole file, so it would get results if it were read too soon.
pub const first_part = "{header}A,40,-106,100\n"

pub const last_row = "B,40.25,-105.875,200\n"
pub const observations = first_part + last_row

// The results of `observations`, and the message for them.
pub const expected = """
  benchmark,latitude,longitude,ellipsoidal_height,separation,leveled_height,published_height,difference,status
  A,40.000000000,-106.000000000,100.0000,-16.0000,116.0000,116.0100,-0.0100,ok
  B,40.250000000,-105.875000000,200.0000,-15.7750,215.7750,215.7000,0.0750,exceeds_tolerance

  """

pub const converted =
  "\"day1.csv\": converted: 1 ok, 1 over tolerance, 0 unpublished, 0 outside the grid\n"

pub const cut_short = "it doesn't end with a line break, so it may have been cut short"

// What a file may hold, where a test needs files that differ.
pub type Contents = only_a | only_b | mistaken

// Returns the header and one row, of the observations or of their results.
pub fn Contents.part_of(self, whole: Str) -> Text {
  lines = whole.lines()
  match self {
    :only_a => "{lines[0]}\n{lines[1]}\n"
    :only_b => "{lines[0]}\n{lines[2]}\n"
    :mistaken => "{lines[0]}\n{lines[1]}\nB,north,west,1\n"
  }
}

// The results are written after this long. Starting and saving take about 20 simulated ms more.
pub fn expect_results_in(time: Duration) {
  wait(time)
  expect read_file("camp/results/day1.csv") is none
  wait(50ms)
  expect read_file("camp/results/day1.csv") == expected
}

pub fn expect_refusal(line: CommandLine, exit_code: Int, message: Str) {
  ended = line.run()
  expect ended.exit_code == exit_code and ended.stderr.contains(message) and ended.stdout == ""
}

// The command gives this reason and exits with 1, though a good file is waiting.
pub fn expect_nothing_converted(line: CommandLine, message: Str) {
  write_file("camp/day1.csv", observations)
  command = line.start()
  wait(5s)
  expect not io.exists("camp/results")
  expect command.exit_code() == 1 and said(command).contains(message) and command.stdout() == ""
}

pub const report_header = "benchmark,occupations,kept,spread,leveled_height,published_height,"
  + "difference,status,bias,residual,advice\n"

pub const report_on_first_part = """
  A,1,1,,116.0000,116.0100,-0.0100,ok,,,occupy
  B,0,0,,,215.7000,,not_seen,,,occupy
  """

pub const report_on_observations = """
  A,1,1,,116.0000,116.0100,-0.0100,ok,,,occupy
  B,1,1,,215.7750,215.7000,0.0750,exceeds_tolerance,,,occupy
  """

// Returns the report's messages.
pub fn expect_report(lines: Str, exit_code: Int = 0) -> Text {
  ended = reporting.run()
  expect ended.stdout == "{report_header}{lines}\n" and ended.exit_code == exit_code
  ended.stderr
}

pub const earlier_report = "benchmark,height\nA,116.03\nZ,7\n"

pub const evening_report = report_header + """
  A,3,2,1.9700,116.0350,116.0100,0.0250,exceeds_tolerance,,,
  B,2,2,0.0100,215.7200,215.7000,0.0200,ok,,,

  """

// There are two days' observations, and office/latest.csv is left from the evening before.
pub fn with_evening(scene: fn()) {
  with_campaign(() => {
    observe("day1.csv", "A,40,-106,100.03\nB,40.25,-105.875,199.94\nA,40,-106,102\n")
    observe("day2.csv", "A,40,-106,100.04\nB,40.25,-105.875,199.95\n")
    write_file("office/latest.csv", earlier_report)
    scene()
  })
}

pub fn expect_office_as_it_was() {
  expect io.list_names("office") == ["latest.csv"]
  expect read_file("office/latest.csv") == earlier_report
}

// The system only says whether a file is open if it's this user's own, and isn't named by a link.
pub type Upload = own | other_users | behind_link

// Creates day1.csv, and leaves it open.
pub fn Upload.begin(self) -> io.File {
  match self {
    :own => io.open_to_write("camp/day1.csv")
    :other_users => {
      main_host().edit_disk(disk => { disk.user = 1000 })
      file = io.open_to_write("camp/day1.csv")
      main_host().edit_disk(disk => { disk.user = 1001 })
      file
    }
    :behind_link => {
      io.make_folders("camp/uploads")
      file = io.open_to_write("camp/uploads/day1.csv")
      file_details.make_symlink("uploads/day1.csv", "camp/day1.csv")
      file
    }
  }
}

// A fake can't kill the Rust module, which test/reload.sh does. But a wrong answer from it ends the
// call in the same way, with a panic.
pub fn fail_calls(count: Int) {
  sim.allow_panics(count)
  for _ in 0..count { Grids.cell_around.answer_next(none) }
}

// The module then says what it would after a crash, so the next conversion reloads the grid.
pub fn lose_grid(attempts: Int = 1) {
  for _ in 0..attempts { Grids.wait_for_module.answer_next(:ok(:empty)) }
}

// The crew puts the campaign away, and makes an empty folder for the next one.
pub fn replace_folder() {
  io.rename("camp", "last-season")
  io.make_folders("camp")
}

// Does the work once for each of its first file operations, and interrupts it just before that one.
// Returns the work's result, and false if it had ended by then.
fn interrupt_each_operation<R: Owned, T: Owned>(
  last_operation: Int,
  work: concurrent fn() -> R,
  interruption: concurrent fn() -> T,
) -> (R, Bool) {
  operation = each(1..=last_operation)
  (done, interrupted) = sim.pause_at_file_operation(operation, 1m, work, _ => interruption())

  // The last run shows that no operation was left out.
  if operation == last_operation { expect interrupted is none }
  (done, interrupted is not none)
}

// Interrupts a watcher's first three seconds, in which it converts the files that are there.
pub fn CommandLine.start_interrupted<T: Owned>(
  self,
  interruption: concurrent fn() -> T,
) -> (HostProcess, Bool) {
  interrupt_each_operation(80, () => {
    command = @start()
    wait(3s)
    command
  }, interruption)
}

pub fn CommandLine.run_interrupted<T: Owned>(
  self,
  interruption: concurrent fn() -> T,
) -> (CommandResult, Bool) {
  last_operation = if @output is none { 40 } else { 80 }
  interrupt_each_operation(last_operation, () => @run(), interruption)
}

// Reports on two files, under each fault in turn. Returns how that ended, and the right report for
// the files that it didn't say were left out. There's none if it left out both.
pub fn CommandLine.report_under_faults(self) -> (CommandResult, Text?) {
  write_file("camp/day1.csv", first_part)
  observe("day2.csv", last_row)
  if each(false, true) { lose_grid() }
  before = io.list("camp")
  ended = simulate(() => @run())

  expect io.list("camp") == before
  if ended.exit_code is 0 | 3 {
    expect (ended.exit_code == 3) == ended.stderr.contains("left out")
  }

  is_used = ["day1.csv", "day2.csv"].map(name => not ended.stderr.contains("{name}\": left out"))
  lines = match (is_used[0], is_used[1]) {
    (true, true) => report_on_observations
    (true, false) => report_on_first_part
    (false, true) => "A,0,0,,,116.0100,,not_seen,,,occupy\n{report_on_observations.lines()[1]}"
    (false, false) => return (ended, none)
  }

  (ended, "{report_header}{lines}\n")
}
