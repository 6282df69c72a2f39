// Writes the rows of a clearance check as CSV.
pub module

import clearance { Row }
import ./csv_output { cell, digits_for }

// The text that stands for these rows: the header, and then a line for each.
pub spec fn spelling(rows: [Row], has_was: Bool) -> [u8] {
  "from_cm,to_cm,least_cm,at_cm,verdict".bytes
    + (if has_was { ",was_cm\n".bytes } else { "\n".bytes })
    + rows.flat_map(row => line_for(row, has_was))
}

spec fn line_for(row: Row, has_was: Bool) -> [u8] {
  signed_decimal(row.from)
    + [',']
    + signed_decimal(row.to)
    + [',']
    + signed_decimal(row.least.clearance)
    + [',']
    + signed_decimal(row.least.place)
    + (if row.is_short { ",short".bytes } else { ",ok".bytes })
    + (if has_was { [','] + digits_for(row.was) + ['\n'] } else { "\n".bytes })
}

pub fn render(rows: [Row], has_was: Bool) -> Text {
  claim result.bytes == spelling(rows, has_was)

  var output = "from_cm,to_cm,least_cm,at_cm,verdict"
  output.add(if has_was { ",was_cm\n" } else { "\n" })
  for row in rows {
    verdict = if row.is_short { "short" } else { "ok" }
    output.add("{row.from},{row.to},{row.least.clearance},{row.least.place},{verdict}")
    if has_was { output.add(",{cell(row.was)}") }
    output.add("\n")
  }

  output
}
