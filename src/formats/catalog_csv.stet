// Writes a list of revisions as CSV. A path's name may need quotes.
pub module

import csv
import ./catalog { Entry }

pub fn render(entries: [Entry]) -> Text {
  var table = csv.Writer.for_programs(',', line_ending: :lf)
  table.write_row(["path", "revision", "samples"])
  for entry in entries {
    table.write_row([entry.path, "{entry.revision}", "{entry.sample_count}"])
  }

  table.take_text()
}
