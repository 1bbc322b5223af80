// The file that a report is saved as, in place of being printed.
import file_details
import io

// The other paths are the ones that a report has to leave alone.
pub data Output { file: Path, campaign: Path, grid: Path, published: Path }

table Refusal  | message: LogLine {
  in_campaign  | "it's in the campaign folder, which a report never changes"
  is_folder    | "it's a folder"
  is_grid      | "it would replace the grid"
  is_published | "it would replace the published heights"
}

pub data NotSaved { file: Path, reason: LogLine }

pub NotSaved is Shown {
  fn text(self) -> LogLine { "{@file.display()}: the report can't be saved: {@reason}" }
}

// Creates or replaces the file, which never holds a part of the report.
pub fn Output.save(self, report: [u8]) {
  claim io.save_with.calls.size <= 1
  claim if succeeds { io.save_with returned _ }

  {
    if @find_refusal() is some(refusal) { fail NotSaved { file: @file, reason: refusal.message } }

    // `io.save` would write straight into a name such as /dev/fd/3, and could leave a part there.
    io.save_with(@file, add => add(report))
  } catch io.Error(e) {
    fail NotSaved { file: @file, reason: "{e}" }
  }
}

fn Output.find_refusal(self) -> Refusal? {
  // A save follows a link even if its target doesn't exist yet, and `is_within` alone wouldn't.
  if io.is_within(file_details.resolve_link(@file), @campaign) { return :in_campaign }

  // A save would fail too, but for a name such as office/ it would only say that it's invalid.
  if io.stat(@file)?.kind is some(:folder) { return :is_folder }

  // No other copy could start without these.
  if io.is_same_file(@file, @grid) { return :is_grid }
  if io.is_same_file(@file, @published) { return :is_published }
  none
}
