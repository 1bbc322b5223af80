// Converts one observation file, through any crashes of the grid module, and saves nothing.
import io
import tasks
import ./campaign { Campaign }
import ./inputs { Observation }
import ./results { Reference, Row }

const max_attempts = 5
const restart_pause = 1s

// The grid module failed at every attempt to convert this file, as it does if it can't reload.
pub data GridLost { name: Text }

pub GridLost is Shown {
  fn text(self) -> LogLine { "the grid module keeps failing, so {@name} isn't converted" }
}

// Returns none if the file no longer looks as it did. A writer may have come back since the caller
// looked, and left it cut short for now.
pub fn convert_unless_changed(campaign: Campaign, name: Str, seen: io.Stat) -> List<Row>? {
  bytes = io.read(campaign.file(name))
  if io.stat(campaign.file(name)) != seen { return none }
  convert_through_restarts(campaign.reference, name, inputs.read_observations(bytes))
}

// An attempt writes nothing, so one that a crash of the grid module cuts short can just start over.
fn convert_through_restarts(
  reference: Reference,
  name: Str,
  observations: [Observation],
) -> List<Row> {
  for attempt in 1..=max_attempts {
    if attempt > 1 { _ = tasks.sleep(restart_pause) }
    return tasks.isolated(() => {
      reference.geoid.reload_if_lost()
      reference.convert(observations)
    }) catch stop {
      Log.line("{name}: attempt {attempt} of {max_attempts} was stopped: {stop}")
      continue
    }
  }

  fail GridLost { name }
}
