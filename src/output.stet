// The file that a report is saved as, in place of being printed.
import io

pub data Output { file: Path }

pub data NotSaved { file: Path, reason: LogLine }

pub NotSaved is Shown {
  fn text(self) -> LogLine { "{@file.display()}: the report can't be saved: {@reason}" }
}

// Creates or replaces the file, which never holds a part of the report.
pub fn Output.save(self, report: [u8]) {
  // `io.save` would write straight into a name such as /dev/fd/3, and could leave a part there.
  io.save_with(@file, add => add(report)) catch e { fail NotSaved { file: @file, reason: "{e}" } }
}
