// Writes the rows of a clearance check as CSV.
pub module

import clearance { Row }

pub fn render(rows: [Row]) -> Text {
  var output = "from_cm,to_cm,least_cm,at_cm,verdict\n"
  for row in rows {
    verdict = if row.is_short { "short" } else { "ok" }
    output.add("{row.from},{row.to},{row.least.clearance},{row.least.place},{verdict}\n")
  }

  output
}
