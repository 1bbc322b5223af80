// heights --grid FILE --published FILE --tolerance METRES CAMPAIGN
//
// Runs until it's stopped. It needs no cleanup, so it leaves signals alone.
import cli
import grants
import io
import ./campaign { Campaign, GridLost }
import ./geoid { Geoid }
import ./inputs { Mistake }
import ./results { Reference }
import ./runner
import ./units { Tolerance }

// `save_new` only writes a whole file under a free name, so nothing is ever replaced or removed.
claim never uses files except [files.read, io.lock, io.make_folders, io.save_new]

// Converts satellite heights to leveled heights, for each file that lands in a campaign folder.
data Options {
  grid: cli.File,        // the geoid grid, in NGS's ASCII format
  published: cli.File,   // the benchmarks' published heights, as CSV
  tolerance: Tolerance,  // flag a difference that's larger than this
  campaign: cli.File,    // the folder where observation files land
}

Options is cli.Cli {
  grid as "--grid FILE"
  published as "--published FILE"
  tolerance as "--tolerance METRES"
  campaign as "CAMPAIGN"
}

fn run(options: Options) -> u8 {
  folder = options.campaign.path()

  // A second copy might have another grid or tolerance, and the results would be a mix.
  _lock = io.lock("{folder}/", 0s) catch io.Error { reason: :busy, .. } {
    return io.report(1, "heights: {options.campaign}: another copy is using this folder")
  }

  published_file = options.published.path()
  published = inputs.read_published(io.read(published_file)) catch Mistake(mistake) {
    return io.report(1, "heights: {options.published}: {mistake}")
  }

  geoid = Geoid.load(grants.readable(options.grid.path())) catch e {
    return io.report(1, "heights: {options.grid}: {e}")
  }

  reference = Reference { geoid, published, tolerance: options.tolerance }
  campaign = Campaign { folder, published_file, reference }
  runner.run(campaign) catch GridLost(lost) {
    return io.report(1, "heights: the grid module keeps failing, so {lost.name} isn't converted")
  }

  0
}

fn main() -> u8 {
  options = cli.read<Options>("heights") catch e { return cli.report(e) }
  run(options) catch e { io.report(1, "heights: {e}") }
}
