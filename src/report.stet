// The report on a whole campaign, which has one line for each benchmark.
import csv
import ./averages
import ./benchmarks { Benchmark }
import ./units { Height, Metres, Tolerance }

pub type Status = ok | exceeds_tolerance | unpublished | outside_grid | not_seen | conflicting
pub type Advice = occupy | suspect

// One line of the report. The fields are its columns.
pub data Line {
  benchmark: Text,
  occupations: Size = 0,
  kept: Size = 0,
  spread: Metres? = none,
  leveled_height: Metres? = none,
  published_height: Metres?,
  difference: Metres? = none,
  status: Status,
  bias: Metres? = none,
  residual: Metres? = none,
  advice: Advice?,
}

pub Line is csv.Csv

const min_benchmarks_for_bias = 3

// Returns a line for each benchmark that's observed or published, in order of their names' bytes.
pub fn tabulate(
  observed: Map<Text, Benchmark>,
  published: Map<Text, Height>,
  tolerance: Tolerance,
) -> List<Line> {
  var names = observed.keys() + published.keys()
  names.sort()
  names.dedup()

  bias = find_bias(observed, published)
  names.map(name => line_for(name, observed.get(name), published.get(name), bias, tolerance))
}

// Returns the offset that the whole campaign shares. It's a median, so that a benchmark that has
// moved doesn't drag it along.
fn find_bias(observed: Map<Text, Benchmark>, published: Map<Text, Height>) -> Metres? {
  differences = observed.filter_map((name, benchmark) => {
    if benchmark.is_confirmed() { difference_of(benchmark, published.get(name)) } else { none }
  })

  if differences.size < min_benchmarks_for_bias { none } else { averages.median(differences) }
}

fn difference_of(benchmark: Benchmark, published: Height?) -> Metres? {
  (try benchmark.height()) - (try published)
}

fn line_for(
  name: Str,
  observed: read Benchmark?,
  published: Height?,
  bias: Metres?,
  tolerance: Tolerance,
) -> Line {
  var line = Line {
    benchmark: name,
    published_height: published,
    status: :not_seen,
    advice: :occupy,
  }

  benchmark = observed else return line
  if benchmark.heights.is_empty() { return Line { ..line, status: :outside_grid, advice: none } }

  line.occupations = benchmark.heights.size
  line.kept = benchmark.kept.size
  line.spread = benchmark.spread()
  line.leveled_height = benchmark.height()
  line.status = if benchmark.kept.is_empty() { :conflicting } else { :unpublished }
  if benchmark.is_confirmed() { line.advice = none }

  difference = difference_of(benchmark, published) else return line
  line.difference = difference
  line.status = if units.exceeds(difference, tolerance) { :exceeds_tolerance } else { :ok }

  residual = difference - (bias else return line)
  line.bias = bias
  line.residual = residual
  if benchmark.is_confirmed() and units.exceeds(residual, tolerance) { line.advice = :suspect }
  line
}
