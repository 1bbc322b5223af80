// Turns observations into leveled heights, and compares those with the published ones.
import csv
import ./comparison { Status }
import ./geoid { Geoid }
import ./inputs { Observation }
import ./units { Degrees, Height, Metres, Separation, Tolerance }

// One row of a results file. The fields are its columns.
pub data Row {
  benchmark: Text,
  latitude: Degrees,
  longitude: Degrees,
  ellipsoidal_height: Metres,
  separation: Metres?,
  leveled_height: Metres?,
  published_height: Metres?,
  difference: Metres?,
  status: Status,
}

pub Row is csv.Csv

// Whether the numbers in a row agree with each other and with its status, as a surveyor would check
// them by hand.
spec fn Row.adds_up(self, tolerance: Metres) -> Bool {
  match (@separation, @leveled_height, @published_height, @difference) {
    (none, none, _, none) => @status is :outside_grid
    (some(separation), some(leveled), none, none) =>
      leveled + separation == @ellipsoidal_height and @status is :unpublished
    (some(separation), some(leveled), some(published), some(difference)) => leveled + separation
        == @ellipsoidal_height
      and published + difference == leveled
      and if published - tolerance <= leveled <= published + tolerance {
        @status is :ok
      } else {
        @status is :exceeds_tolerance
      }
    else => false
  }
}

spec fn Row.is_for(self, observation: Observation) -> Bool {
  @benchmark == observation.benchmark
    and @latitude == observation.position.latitude
    and @longitude == observation.position.longitude
    and @ellipsoidal_height == observation.ellipsoidal_height
}

fn row_for(
  observation: Observation,
  separation: Separation?,
  published: Height?,
  tolerance: Tolerance,
) -> Row {
  claim result.is_for(observation) and result.adds_up(tolerance)
  claim result.separation == separation and result.published_height == published

  leveled_height = separation.map(found => observation.ellipsoidal_height - found)
  difference = comparison.difference_of(leveled_height, published)
  status = if separation is none {
    Status.outside_grid
  } else {
    comparison.status_of(difference, tolerance)
  }

  Row {
    benchmark: observation.benchmark,
    latitude: observation.position.latitude,
    longitude: observation.position.longitude,
    ellipsoidal_height: observation.ellipsoidal_height,
    separation,
    leveled_height,
    published_height: published,
    difference,
    status,
  }
}

// What a campaign's observations are converted with, and compared against.
pub data Reference { geoid: Geoid, published: Map<Text, Height>, tolerance: Tolerance }

// Returns a row for each observation, in the same order.
pub fn Reference.convert(self, observations: [Observation]) -> List<Row> {
  claim result.size == observations.size
  claim every at, row in result {
    row.is_for(observations[at])
      and row.adds_up(@tolerance)
      and row.published_height == @published.get(row.benchmark)
      and (row.leveled_height is not none) == @geoid.covers(observations[at].position)
  }

  claim every at, row in result {
    if row.separation is some(separation) { @geoid.gave(observations[at].position, separation) }
  }

  var rows = List<Row>()
  for observation in observations {
    separation = @geoid.separation_at(observation.position)
    rows.push(row_for(observation, separation, @published.get(observation.benchmark), @tolerance))
  }

  rows
}

pub fn summary(rows: [Row]) -> LogLine {
  ok = rows.count(row => row.status is :ok)
  flagged = rows.count(row => row.status is :exceeds_tolerance)
  unpublished = rows.count(row => row.status is :unpublished)
  refused = rows.count(row => row.status is :outside_grid)
  "{ok} ok, {flagged} over tolerance, {unpublished} unpublished, {refused} outside the grid"
}
