// Observation files stay where they land, and each one's results go in results/ under the same
// name. A results file appears whole or not at all, and is itself the record that the work was
// done, so no crash can leave the two out of step.
import file_details
import io
import ./campaign { Campaign }
import ./conversion
import ./inputs
import ./results { Reference, Row }
import ./tables

pub type Outcome =
  | written(List<Row>)
  | already_written
  // There are earlier results, which aren't what the file converts to now.
  | outdated
  // It changed as it was read, so nothing was written.
  | unsettled

fn results_file(campaign: Campaign, name: Str) -> Path { "{campaign.folder}/results/{name}" }

// Whether the text has the rows that this campaign's reference gave for a file's observations.
spec fn is_conversion(campaign: Campaign, contents: [u8], text: [u8]) -> Bool {
  any Reference.convert(reference, observations) returned rows {
    identical(reference, campaign.reference)
      and inputs.read_observations(contents) returned observations
      and any tables.to_csv<Row>(printed) returned csv { printed == rows and csv.bytes == text }
  }
}

spec fn is_subfolder(campaign: Campaign, folder: io.Folder) -> Bool {
  any io.Folder.subfolder(parent, _) returned below {
    identical(parent, campaign.opened) and identical(below, folder)
  }
}

// Converts an observation file and writes its results, unless it has some already. `settled` is how
// the file looked when it was found to be complete.
pub fn convert_and_save(campaign: Campaign, name: Str, settled: io.Stat) -> Outcome {
  claim io.Folder.save_new.calls.size <= 1
  claim if succeeds { (result is :written(_)) == (io.Folder.save_new returned _) }

  // A file is only passed over for good if something already has its results' name.
  claim if succeeds and result is :already_written | :outdated {
    any io.exists(path) returned true { path == results_file(campaign, name) }
  }

  // What's saved is the conversion of that file, which didn't stop in the middle of a line. It goes
  // under the same name, below the folder that was locked.
  claim before io.Folder.save_new(into, path, text, _, _) {
    is_subfolder(campaign, into) and path == name and any io.read(from, _) returned contents {
      from == campaign.file(name)
        and contents.ends_with("\n")
        and is_conversion(campaign, contents, text)
    }
  }

  rows = conversion.convert_unless_changed(campaign, name, settled) else return :unsettled
  text = tables.to_csv(rows)

  earlier = results_file(campaign, name)
  if io.exists(earlier) {
    return if io.read(earlier) == text.bytes { :already_written } else { :outdated }
  }

  open_results(campaign).save_new(name, text)
  :written(rows)
}

// Makes results/ if it's missing. It may be a link, which a Folder won't follow by itself.
fn open_results(campaign: Campaign) -> io.Folder {
  below = file_details.resolve_inside_text(campaign.folder, "results", :follow)
  campaign.opened.make_folders(below)
  campaign.opened.subfolder(below)
}
