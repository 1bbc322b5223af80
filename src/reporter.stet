// Reports on the campaign folder as it is now. It only reads the folder, and takes no lock, so
// another copy can watch it meanwhile.
import io
import ./benchmarks { Benchmark, ConvertedFile }
import ./campaign { Campaign }
import ./conversion { GridLost }
import ./output { Output }
import ./report
import ./tables

const left_out_exit_code = 3

pub data NothingToReport { folder: Path }

pub NothingToReport is Shown {
  fn text(self) -> LogLine { "{@folder.display()}: there are no observations to report" }
}

data StillOpen {}

StillOpen is Shown {
  fn text(self) -> LogLine { "it's open for writing" }
}

// Whether the text is the CSV of the lines for this campaign's published heights and tolerance, and
// for some files that have at least one row.
spec fn is_report(text: [u8], campaign: Campaign) -> Bool {
  any report.tabulate(observed, published, tolerance) returned lines {
    identical(published, campaign.reference.published)
      and tolerance == campaign.reference.tolerance
      and any benchmarks.combine(files, allowed) returned combined {
        allowed == tolerance
          and identical(combined, observed)
          and any file in files { not file.rows.is_empty() }
      }
      and any tables.to_csv<report.Line>(printed) returned csv {
        printed == lines and csv.bytes == text
      }
  }
}

// Prints the report, or saves it if there's an output, and returns the exit code.
pub fn run(campaign: Campaign, output: Output?) -> u8 {
  // Nothing but the report is printed or saved, and it's the same text either way.
  claim never uses Stdout except [io.write_stdout]
  claim io.write_stdout.calls.size <= 1
  claim before io.write_stdout(text) { output is none and is_report(text, campaign) }
  claim before Output.save(_, text) { output is not none and is_report(text, campaign) }

  // An exit code of 0 or 3 never passes off an earlier file as this run's report.
  claim if succeeds and output is not none { Output.save returned _ }

  var files = List<ConvertedFile>(), is_complete = true
  for name in campaign.observation_names() {
    {
      stat = io.stat(campaign.file(name)) else fail io.error(campaign.file(name), :missing)
      if stat.kind is :file { files.push(convert_now(campaign, name, stat)) }
    } catch e {
      match e {
        GridLost(lost) => fail lost
        else => Log.line("{name}: left out: {e}")
      }

      is_complete = false
    }
  }

  // Otherwise some of those files might be another campaign's.
  campaign.fail_if_gone()

  reference = campaign.reference
  observed = benchmarks.combine(files, reference.tolerance)
  if observed.is_empty() { fail NothingToReport { folder: campaign.folder } }
  for file in files { log_unused_rows(file, observed) }

  lines = report.tabulate(observed, reference.published, reference.tolerance)
  text = tables.to_csv(lines)
  if output is some(file) { file.save(text) } else { io.write_stdout(text) }
  if is_complete { 0 } else { left_out_exit_code }
}

// Unlike the watcher, this doesn't wait for the file to be closed, or to settle.
fn convert_now(campaign: Campaign, name: Str, stat: io.Stat) -> ConvertedFile {
  if campaign.is_open(name) == true { fail StillOpen {} }
  rows = conversion.convert_unless_changed(campaign, name, stat)
    else fail io.error(campaign.file(name), :changed)
  ConvertedFile { name, rows }
}

fn log_unused_rows(file: ConvertedFile, observed: Map<Text, Benchmark>) {
  for row in file.rows {
    benchmark = observed.get(row.benchmark) else panic("every row's benchmark was combined")
    match row.leveled_height {
      none => Log.line(
        "{file.name}: {row.benchmark}: {row.latitude}, {row.longitude} is outside the grid"
      )
      some(height) if not benchmark.keeps(height) =>
        Log.line("{file.name}: {row.benchmark}: a leveled height of {height} is set aside")
      some(_) => {}
    }
  }
}
