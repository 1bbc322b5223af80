// Gathers the rows of a whole campaign by benchmark, and combines each one's occupations.
part proofs/benchmarks

import ./averages
import ./results { Row }
import ./units { Degrees, Metres, Tolerance }

// An observation file's name, and what it converts to.
pub data ConvertedFile { name: Text, rows: List<Row> }

// A row that has a leveled height. Its longitude has one spelling, so that its repeats are equal.
data Occupation {
  leveled_height: Metres,  // This comes first, so that occupations are sorted by it.
  ellipsoidal_height: Metres,
  latitude: Degrees,
  longitude: Degrees,
}

Occupation is Ordered

fn occupation_in(row: Row) -> Occupation? {
  claim result?.leveled_height == row.leveled_height
  claim if result is some(occupation) {
    occupation.ellipsoidal_height == row.ellipsoidal_height
      and occupation.latitude == row.latitude
      and 0 <= occupation.longitude < 360
      and (occupation.longitude - row.longitude) % Degrees(360) == 0
  }

  Occupation {
    leveled_height: try row.leveled_height,
    ellipsoidal_height: row.ellipsoidal_height,
    latitude: row.latitude,
    longitude: units.within_one_turn(row.longitude),
  }
}

// A benchmark that has rows. It has no occupations if they're all outside the grid.
pub data Benchmark {
  // Each occupation's leveled height, in rising order.
  heights: List<Metres>,
  kept: List<Metres>,
}

// Whether the heights that it keeps are its own and agree, and it keeps them all if they all agree.
pub spec fn Benchmark.is_sound(self, tolerance: Metres) -> Bool {
  averages.agree(@kept, tolerance)
    and @kept.all(kept => @heights.has(kept))
    and if averages.agree(@heights, tolerance) { @kept == @heights }
}

// Whether the height is the mean of the occupations that are kept, and within the tolerance of
// each.
pub spec fn Benchmark.supports(self, height: Metres, tolerance: Metres) -> Bool {
  averages.is_rounded_mean(height, @kept)
    and every kept in @kept { kept - tolerance <= height <= kept + tolerance }
}

spec fn is_observed(files: [ConvertedFile], name: Text) -> Bool {
  any file in files {
    any row in file.rows { row.benchmark == name }
  }
}

spec fn is_occupied(files: [ConvertedFile], name: Text, occupation: Occupation) -> Bool {
  any file in files {
    any row in file.rows { row.benchmark == name and occupation_in(row) == occupation }
  }
}

// Returns each benchmark that has rows, by its name.
pub fn combine(files: [ConvertedFile], tolerance: Tolerance) -> Map<Text, Benchmark> {
  claim every _, benchmark in result { benchmark.is_sound(tolerance) }
  claim every name: Text { result.has(name) == is_observed(files, name) }
  claim every name, occupations in gather(files) {
    result.get(name) == Benchmark.new(occupations, tolerance)
  }

  found = gather(files)
  var benchmarks = Map<Text, Benchmark>()
  for name, occupations in found { benchmarks[name] = Benchmark.new(occupations, tolerance) }
  benchmarks
}

// Returns each benchmark's occupations, with their repeats.
fn gather(files: [ConvertedFile]) -> Map<Text, List<Occupation>> {
  claim every name: Text { result.has(name) == is_observed(files, name) }
  claim every name: Text {
    every one: Occupation { holds(result, name, one) == is_occupied(files, name, one) }
  }

  var found = Map<Text, List<Occupation>>()
  for at, file in files {
    invariant has_gathered(found, files[..at], [])

    for index, row in file.rows {
      invariant has_gathered(found, files[..at], file.rows[..index])

      edit occupations = found.get_or_insert(row.benchmark, [])
      if occupation_in(row) is some(occupation) { occupations.push(occupation) }
    }
  }

  found
}

fn Benchmark.new(occupations: [Occupation], tolerance: Tolerance) -> Benchmark {
  claim result.is_sound(tolerance)

  heights = without_repeats(occupations).map(occupation => occupation.leveled_height)
  kept = copy averages.without_strays(heights, tolerance)
  Benchmark { heights, kept }
}

fn without_repeats(occupations: [Occupation]) -> List<Occupation> {
  claim result.strictly_sorted((a, b) => a < b)
  claim result.all(one => occupations.has(one)) and occupations.all(one => result.has(one))

  var different = occupations.sorted()
  different.dedup()
  different
}

pub fn Benchmark.height(self) -> Metres? { averages.mean(@kept) }

pub fn Benchmark.is_confirmed(self) -> Bool { @kept.size >= 2 and 2 * @kept.size > @heights.size }

pub fn Benchmark.spread(self) -> Metres? {
  if @heights.size < 2 { none } else { @heights[@heights.size - 1] - @heights[0] }
}

// Whether the occupations with this height are kept. Equal heights always go or stay together.
pub fn Benchmark.keeps(self, height: Metres) -> Bool {
  not @kept.is_empty() and @kept[0] <= height <= @kept[@kept.size - 1]
}
