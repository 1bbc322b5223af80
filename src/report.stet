// The report on a whole campaign, which has one line for each benchmark.
part proofs/report

import csv
import ./averages
import ./benchmarks { Benchmark }
import ./comparison { Status }
import ./units { Height, Metres, Tolerance }

pub type Advice = occupy | suspect

// One line of the report. The fields are its columns.
pub data Line {
  benchmark: Text,
  occupations: Size = 0,
  kept: Size = 0,
  spread: Metres? = none,
  leveled_height: Metres? = none,
  published_height: Metres?,
  difference: Metres? = none,
  status: Status,
  bias: Metres? = none,
  residual: Metres? = none,
  advice: Advice?,
}

pub Line is csv.Csv

// Whether the numbers in a line agree with each other, and with its status and its advice, as a
// surveyor would check them by hand.
spec fn Line.adds_up(self, tolerance: Metres) -> Bool {
  is_compared = match (@leveled_height, @published_height, @difference) {
    (some(leveled), some(published), some(difference)) => published + difference == leveled
      and @status == if -tolerance <= difference <= tolerance { :ok } else { :exceeds_tolerance }
    (some(_), none, none) => @status is :unpublished
    (none, _, none) => @status is :not_seen | :outside_grid | :conflicting
    else => false
  }

  is_unbiased = match (@difference, @bias, @residual) {
    (some(difference), some(bias), some(residual)) => bias + residual == difference
    (_, none, none) => true
    else => false
  }

  is_confirmed = @kept >= 2 and @kept > @occupations - @kept
  has_moved = @residual is some(residual) and not (-tolerance <= residual <= tolerance)
  is_compared
    and is_unbiased
    and (@advice is some(:suspect)) == (is_confirmed and has_moved)
    and (@advice is some(:occupy)) == (not is_confirmed and @status is not :outside_grid)
}

// Whether a line has this benchmark's counts, and a height just when an occupation is kept.
spec fn Line.is_for(self, observed: Benchmark?, tolerance: Metres) -> Bool {
  benchmark = observed else return @status is :not_seen and @leveled_height is none
  @occupations == benchmark.heights.size
    and @kept == benchmark.kept.size
    and if @leveled_height is some(height) {
      benchmark.supports(height, tolerance)
    } else {
      benchmark.kept.is_empty()
    }
}

const min_benchmarks_for_bias = 3

// Returns a line for each benchmark that's observed or published, in order of their names' bytes.
pub fn tabulate(
  observed: Map<Text, Benchmark>,
  published: Map<Text, Height>,
  tolerance: Tolerance,
) -> List<Line> {
  proved require every _, benchmark in observed { benchmark.is_sound(tolerance) }
  claim every line in result {
    line.adds_up(tolerance)
      and line.is_for(observed.get(line.benchmark), tolerance)
      and line.published_height == published.get(line.benchmark)
  }

  claim result.map(line => line.benchmark) == all_names(observed, published)

  lines_for(join(observed, published), tolerance)
}

// All that's known of one benchmark.
type Entry { name: Text, observed: Benchmark?, published: Height? }

// The list is in order of name, so nothing after this can depend on the order of the Maps.
fn join(observed: Map<Text, Benchmark>, published: Map<Text, Height>) -> List<Entry> {
  all_names(observed, published)
    .map(name => Entry { name, observed: observed.get(name), published: published.get(name) })
}

fn all_names(observed: Map<Text, Benchmark>, published: Map<Text, Height>) -> List<Text> {
  claim result.strictly_sorted((a, b) => a < b)
  claim every name: Text {
    result.has(name) == (observed.has(name) or published.has(name))
  }

  var names = observed.keys() + published.keys()
  names.sort()
  names.dedup()
  names
}

fn lines_for(entries: [Entry], tolerance: Tolerance) -> List<Line> {
  proved require every entry in entries {
    if entry.observed is some(benchmark) { benchmark.is_sound(tolerance) }
  }

  bias = find_bias(entries)
  entries.map(entry => line_for(entry.name, entry.observed, entry.published, bias, tolerance))
}

// Returns the offset that the whole campaign shares. It's a median, so that a benchmark that has
// moved doesn't drag it along.
fn find_bias(entries: [Entry]) -> Metres? {
  differences = entries.filter_map(entry => {
    benchmark = try entry.observed
    if not benchmark.is_confirmed() { return none }
    comparison.difference_of(benchmark.height(), entry.published)
  })

  if differences.size < min_benchmarks_for_bias { none } else { averages.median(differences) }
}

fn line_for(
  name: Str,
  observed: read Benchmark?,
  published: Height?,
  bias: Metres?,
  tolerance: Tolerance,
) -> Line {
  proved require if observed is some(benchmark) { benchmark.is_sound(tolerance) }
  claim result.benchmark == name and result.published_height == published
  claim result.adds_up(tolerance) and result.is_for(observed, tolerance)

  benchmark = observed else return Line {
    benchmark: name,
    published_height: published,
    status: :not_seen,
    advice: :occupy,
  }

  if benchmark.heights.is_empty() {
    return Line {
      benchmark: name,
      published_height: published,
      status: :outside_grid,
      advice: none,
    }
  }

  leveled_height = benchmark.height()
  if leveled_height is some(height) {
    proof averages.rounded_mean_is_near(height, benchmark.kept, tolerance)
  }

  difference = comparison.difference_of(leveled_height, published)
  status = if leveled_height is none {
    Status.conflicting
  } else {
    comparison.status_of(difference, tolerance)
  }

  residual = residual_of(difference, bias)
  Line {
    benchmark: name,
    occupations: benchmark.heights.size,
    kept: benchmark.kept.size,
    spread: benchmark.spread(),
    leveled_height,
    published_height: published,
    difference,
    status,
    bias: if residual is none { none } else { bias },
    residual,
    advice: advice_for(benchmark, residual, tolerance),
  }
}

fn residual_of(difference: Metres?, bias: Metres?) -> Metres? { (try difference) - (try bias) }

fn advice_for(benchmark: Benchmark, residual: Metres?, tolerance: Tolerance) -> Advice? {
  if not benchmark.is_confirmed() { return :occupy }
  if units.exceeds(try residual, tolerance) { :suspect } else { none }
}
