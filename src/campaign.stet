// The campaign folder. Observation files stay where they land, and each one's results go in
// results/ under the same name. A results file appears whole or not at all, and is itself the
// record that the work was done, so no crash can leave the two out of step.
import file_details
import io
import ./conversion
import ./inputs
import ./results { Reference, Row }

pub data Campaign {
  folder: Path,
  // The folder that this run opened, and has locked if it writes results. They're only saved
  // through this, since the path may come to lead to another campaign.
  opened: io.Folder,
  // What tells that folder from any other.
  identity: io.Stat,
  // The crew may keep the published heights in the folder too, under these names.
  published_names: List<Text>,
  reference: Reference,
}

pub fn Campaign.new(
  folder: Path,
  take opened: io.Folder,
  published_file: Path,
  take reference: Reference,
) -> Campaign {
  published_names = names_of(published_file, folder)
  identity = opened.stat() else fail io.error(folder, :missing)
  Campaign { folder, opened, identity, published_names, reference }
}

pub type Outcome =
  | written(List<Row>)
  | already_written
  // There are earlier results, which aren't what the file converts to now.
  | outdated
  // It changed as it was read, so nothing was written.
  | unsettled

// Programs give a file a hidden name while they save it, and Excel marks an open file with ~$.
fn is_observation_name(name: Str) -> Bool {
  name.lower_ascii().ends_with(".csv") and not name.starts_with(".") and not name.starts_with("~$")
}

pub fn Campaign.file(self, name: Str) -> Path { "{@folder}/{name}" }
fn Campaign.results_file(self, name: Str) -> Path { "{@folder}/results/{name}" }

// Returns the names that a file has in the folder. One that can't be looked at is left out, so it's
// taken for an observation file, and the crew hears what's wrong with it.
fn names_of(file: Path, folder: Path) -> List<Text> {
  io.list_names(folder).filter(name => {
    is_observation_name(name) and (io.is_same_file("{folder}/{name}", file) catch _ { false })
  })
}

// Fails if the path no longer leads to the folder that was opened. An error doesn't show that, and
// may pass.
pub fn Campaign.fail_if_gone(self) {
  found = io.stat(@folder) catch _ { return }
  if not (found is some(stat) and stat.is_same_file(@identity)) { fail io.error(@folder, :missing) }
}

fn Campaign.is_for_observations(self, name: Str) -> Bool {
  is_observation_name(name) and not @published_names.has(name)
}

// Returns the names in the folder that an observation file may have, in order.
pub fn Campaign.observation_names(self) -> List<Text> {
  io.list_names(@folder).filter(name => @is_for_observations(name))
}

// Returns none unless there's an observation file of that name.
pub fn Campaign.stat_observation_file(self, name: Str) -> io.Stat? {
  if not @is_for_observations(name) { return none }
  stat = try io.stat(@file(name))
  if stat.kind is :file { stat } else { none }
}

// Whether any program has the file open for writing. Returns none if the system can't say, as for
// another user's file. It can't say for a link either, so this asks about what the link leads to.
pub fn Campaign.is_open(self, name: Str) -> Bool? {
  io.is_open_for_writing(file_details.resolve_inside(@folder, name, :follow))
}

// Whether the text has the rows that this campaign's reference gave for a file's observations.
spec fn Campaign.converted(self, contents: [u8], text: [u8]) -> Bool {
  any Reference.convert(reference, observations) returned rows {
    identical(reference, @reference)
      and inputs.read_observations(contents) returned observations
      and any results.to_csv<Row>(printed) returned csv { printed == rows and csv.bytes == text }
  }
}

spec fn Campaign.is_subfolder(self, folder: io.Folder) -> Bool {
  any io.Folder.subfolder(parent, _) returned below {
    identical(parent, @opened) and identical(below, folder)
  }
}

// Converts an observation file and writes its results, unless it has some already. `settled` is how
// the file looked when it was found to be complete.
pub fn Campaign.process(self, name: Str, settled: io.Stat) -> Outcome {
  claim io.Folder.save_new.calls.size <= 1
  claim if succeeds { (result is :written(_)) == (io.Folder.save_new returned _) }

  // A file is only passed over for good if something already has its results' name.
  claim if succeeds and result is :already_written | :outdated {
    any io.exists(path) returned true { path == @results_file(name) }
  }

  // What's saved is the conversion of that file, which didn't stop in the middle of a line. It goes
  // under the same name, below the folder that was locked.
  claim before io.Folder.save_new(into, path, text, _, _) {
    @is_subfolder(into) and path == name and any io.read(from, _) returned contents {
      from == @file(name) and contents.ends_with("\n") and @converted(contents, text)
    }
  }

  rows = conversion.convert_unless_changed(self, name, settled) else return :unsettled
  text = results.to_csv(rows)

  results_file = @results_file(name)
  if io.exists(results_file) {
    return if io.read(results_file) == text.bytes { :already_written } else { :outdated }
  }

  @open_results().save_new(name, text)
  :written(rows)
}

// Makes results/ if it's missing. It may be a link, which a Folder won't follow by itself.
fn Campaign.open_results(self) -> io.Folder {
  below = file_details.resolve_inside_text(@folder, "results", :follow)
  @opened.make_folders(below)
  @opened.subfolder(below)
}
