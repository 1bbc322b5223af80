// Writes results and reports as CSV. A record's fields are the columns.
import csv

pub fn to_csv<R: csv.Csv>(rows: [R]) -> Text {
  var writer = csv.Writer.for_programs(',', line_ending: :lf)
  {
    writer.write_header<R>()
    for row in rows { writer.write_record(row) }
  } catch _ {
    panic("every field of a row fits in a cell")
  }

  writer.take_text()
}
