// Writes the rows of a clearance check as CSV.
pub module

import clearance { Row }
import ./changes_csv { cell }

pub fn render(rows: [Row], has_was: Bool) -> Text {
  var output = "from_cm,to_cm,least_cm,at_cm,verdict"
  output.add(if has_was { ",was_cm\n" } else { "\n" })
  for row in rows {
    verdict = if row.is_short { "short" } else { "ok" }
    output.add("{row.from},{row.to},{row.least.clearance},{row.least.place},{verdict}")
    if has_was { output.add(",{cell(row.was)}") }
    output.add("\n")
  }

  output
}
