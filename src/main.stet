// heights --grid FILE --published FILE --tolerance METRES [--report [--output FILE]] CAMPAIGN
//
// Runs until it's stopped, or makes one report. It needs no cleanup, so it leaves signals alone.
import cli
import file_details
import io
import ./campaign { Campaign }
import ./geoid { Geoid }
import ./grid { Grids }
import ./inputs { Mistake }
import ./output { Output }
import ./reporter
import ./results { Reference }
import ./results_folder
import ./units { Height, Tolerance }
import ./watcher

// Converts satellite heights to leveled heights, for each file that lands in a campaign folder.
data Options {
  grid: cli.File,        // the geoid grid, in NGS's ASCII format
  published: cli.File,   // the benchmarks' published heights, as CSV
  tolerance: Tolerance,  // flag a difference that's larger than this
  report: Bool,          // print one report on the whole campaign, and exit
  output: cli.File?,     // with --report, save the report as this file, and don't print it
  campaign: cli.File,    // the folder where observation files land
}

Options is cli.Cli {
  grid as "--grid FILE"
  published as "--published FILE"
  tolerance as "--tolerance METRES"
  report as "--report"
  output as "--output FILE"
  campaign as "CAMPAIGN"
}

fn main() -> u8 {
  // A run never changes to another grid, or to other published heights.
  claim Geoid.load.calls.size <= 1 and inputs.read_published.calls.size <= 1

  options = cli.read<Options>("heights") catch e { return cli.report(e) }
  if options.output is not none and not options.report {
    return cli.report(cli.invalid("heights", "--output needs --report"))
  }

  run(options) catch e { io.report(1, "heights: {e}") }
}

fn run(options: Options) -> u8 {
  // A report makes none of the calls that could change the folder, or keep another copy out.
  claim if options.report {
    io.Folder.open_to_edit never called
      and io.Folder.lock never called
      and io.Folder.make_folders never called
      and io.Folder.subfolder never called
      and io.Folder.save_new never called
  }

  // With --output, it goes to the file and not to standard output.
  claim if options.output is not none { io.write_stdout never called }
  claim if options.report and options.output is not none and succeeds and result is 0 | 3 {
    io.save_with returned _
  }

  if options.report { report(options) } else { watch(options) }
}

fn watch(options: Options) -> u8 {
  // A second copy might have another grid or tolerance, and the results would be a mix.
  opened = io.Folder.open_to_edit(options.campaign.path())
  _lock = opened.lock(0s) catch io.Error { reason: :busy, .. } {
    fail Unusable { input: options.campaign, reason: "another copy is using this folder" }
  }

  watcher.run(load_campaign(opened, options))
  0
}

fn report(options: Options) -> u8 {
  campaign = load_campaign(io.Folder.open_to_read(options.campaign.path()), options)
  output = options.output.map(file => {
    Output {
      file: file.path(),
      campaign: options.campaign.path(),
      grid: options.grid.path(),
      published: options.published.path(),
    }
  })

  reporter.run(campaign, output)
}

fn load_campaign(take opened: io.Folder, options: Options) -> Campaign {
  published = load_published(options.published)
  reference = Reference { geoid: load_geoid(options.grid), published, tolerance: options.tolerance }
  Campaign(options.campaign.path(), opened, options.published.path(), reference)
}

fn load_published(file: cli.File) -> Map<Text, Height> {
  inputs.read_published(io.read(file.path())) catch Mistake(mistake) {
    fail Unusable { input: file, reason: mistake.message }
  }
}

fn load_geoid(file: cli.File) -> Geoid {
  Geoid.load(file.path()) catch e {
    match e {
      io.Error(failed) => fail failed  // It names the grid already.
      else => fail Unusable { input: file, reason: "{e}" }
    }
  }
}

// Why a file or a folder that the command line names can't be used.
data Unusable { input: cli.File, reason: LogLine }

Unusable is Shown {
  fn text(self) -> LogLine { "{@input}: {@reason}" }
}

// The rest of this file is claims about a whole run, which have to be in the same file as main.

// `save_new` only writes a whole file under a free name, so nothing is ever replaced or removed,
// except by `save_with`.
claim never uses files except [
  files.read,
  io.Folder.open_to_edit,
  io.Folder.lock,
  io.Folder.make_folders,
  io.Folder.subfolder,
  io.Folder.save_new,
  io.save_with,
]

// Only a report replaces a file.
claim never uses io.save_with except [Output.save]
claim never uses Output.save except [reporter.run]

// That's the file that --output names, and it was found not to be in the campaign folder, nor to be
// the grid or the published heights.
claim before io.save_with(path, _, _) {
  any cli.read<Options>(_, _, _, _, _) returned options {
    options.report
      and options.output is some(file)
      and path == file.path()
      and was_outside(path, options.campaign)
      and was_not(path, options.grid)
      and was_not(path, options.published)
  }
}

spec fn was_outside(path: Path, folder: cli.File) -> Bool {
  any file_details.resolve_link(link) returned target {
    link == path and any io.is_within(inner, outer) returned false {
      inner == target and outer == folder.path()
    }
  }
}

spec fn was_not(path: Path, input: cli.File) -> Bool {
  any io.is_same_file(first, second) returned false { first == path and second == input.path() }
}

// Nothing else is saved but results, which `convert_and_save` has its own claims about.
claim never uses io.Folder.save_new except [results_folder.convert_and_save]

// There's no other way to load a grid than the one call in `load_geoid`, and its reloads.
claim never uses Grids.parse except [geoid.send_file]
claim never uses geoid.send_file except [Geoid.load, Geoid.reload_if_lost]

// Every file is converted with the tolerance, the published heights and the grid that the command
// line names.
claim before Reference.convert(reference, _) {
  any cli.read<Options>(_, _, _, _, _) returned options {
    reference.tolerance == options.tolerance
      and was_read(reference.published, options.published)
      and was_loaded(reference.geoid, options.grid)
  }
}

// Nothing is converted without a published height to compare against.
claim before Reference.convert(reference, _) {
  any inputs.read_published(_) returned heights {
    identical(heights, reference.published) and not heights.is_empty()
  }
}

// Nor is a file that stops in the middle of a line, whether for its results or for a report.
claim before Reference.convert(_, observations) {
  any inputs.read_observations(contents) returned parsed {
    parsed == observations and contents.ends_with("\n")
  }
}

// Whether these are the file's heights, and it didn't stop in the middle of a line.
spec fn was_read(published: Map<Text, Height>, file: cli.File) -> Bool {
  any io.read(path, _) returned contents {
    path == file.path() and any inputs.read_published(parsed) returned heights {
      parsed == contents and contents.ends_with("\n") and identical(heights, published)
    }
  }
}

spec fn was_loaded(geoid: Geoid, file: cli.File) -> Bool {
  any Geoid.load(path) returned loaded { path == file.path() and identical(loaded, geoid) }
}
