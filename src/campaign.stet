// The campaign that a run works on, and which of the files in its folder are observations.
import file_details
import io
import ./results { Reference }

pub data Campaign {
  folder: Path,
  // The folder that this run opened, and has locked if it writes results. They're only saved
  // through this, since the path may come to lead to another campaign.
  opened: io.Folder,
  // What tells that folder from any other.
  identity: io.Stat,
  // The crew may keep the published heights in the folder too, under these names.
  published_names: List<Text>,
  reference: Reference,
}

pub fn Campaign.new(
  folder: Path,
  take opened: io.Folder,
  published_file: Path,
  take reference: Reference,
) -> Campaign {
  published_names = names_of(published_file, folder)
  identity = opened.stat() else fail io.error(folder, :missing)
  Campaign { folder, opened, identity, published_names, reference }
}

// Programs give a file a hidden name while they save it, and Excel marks an open file with ~$.
fn is_observation_name(name: Str) -> Bool {
  name.lower_ascii().ends_with(".csv") and not name.starts_with(".") and not name.starts_with("~$")
}

pub fn Campaign.file(self, name: Str) -> Path { "{@folder}/{name}" }

// Returns the names that a file has in the folder. One that can't be looked at is left out, so it's
// taken for an observation file, and the crew hears what's wrong with it.
fn names_of(file: Path, folder: Path) -> List<Text> {
  io.list_names(folder).filter(name => {
    is_observation_name(name) and (io.is_same_file("{folder}/{name}", file) catch _ { false })
  })
}

// Fails if the path no longer leads to the folder that was opened. An error doesn't show that, and
// may pass.
pub fn Campaign.fail_if_gone(self) {
  found = io.stat(@folder) catch _ { return }
  if not (found is some(stat) and stat.is_same_file(@identity)) { fail io.error(@folder, :missing) }
}

fn Campaign.is_for_observations(self, name: Str) -> Bool {
  is_observation_name(name) and not @published_names.has(name)
}

// Returns the names in the folder that an observation file may have, in order.
pub fn Campaign.observation_names(self) -> List<Text> {
  io.list_names(@folder).filter(name => @is_for_observations(name))
}

// Returns none unless there's an observation file of that name.
pub fn Campaign.stat_observation_file(self, name: Str) -> io.Stat? {
  if not @is_for_observations(name) { return none }
  stat = try io.stat(@file(name))
  if stat.kind is :file { stat } else { none }
}

// Whether any program has the file open for writing. Returns none if the system can't say, as for
// another user's file. It can't say for a link either, so this asks about what the link leads to.
pub fn Campaign.is_open(self, name: Str) -> Bool? {
  io.is_open_for_writing(file_details.resolve_inside(@folder, name, :follow))
}
