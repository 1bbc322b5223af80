// Reports on the campaign folder as it is now. It only reads, and takes no lock, so another copy
// can watch the folder meanwhile.
import io
import ./benchmarks { Benchmark, ConvertedFile }
import ./campaign { Campaign }
import ./report
import ./results

// Prints the report, and returns the exit code.
pub fn run(campaign: Campaign) -> u8 {
  var files = List<ConvertedFile>()
  for name in campaign.observation_names() {
    if campaign.convert_now(name) is some(rows) { files.push(ConvertedFile { name, rows }) }
  }

  reference = campaign.reference
  observed = benchmarks.combine(files, reference.tolerance)
  for file in files { log_unused_rows(file, observed) }
  io.write_stdout(
    results.to_csv(report.tabulate(observed, reference.published, reference.tolerance))
  )
  0
}

fn log_unused_rows(file: ConvertedFile, observed: Map<Text, Benchmark>) {
  for row in file.rows {
    benchmark = observed.get(row.benchmark) else panic("every row's benchmark was combined")
    match row.leveled_height {
      none => Log.line(
        "{file.name}: {row.benchmark}: {row.latitude}, {row.longitude} is outside the grid"
      )
      some(height) if not benchmark.keeps(height) =>
        Log.line("{file.name}: {row.benchmark}: a leveled height of {height} is set aside")
      some(_) => {}
    }
  }
}
