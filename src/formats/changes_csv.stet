// Writes the changes between two surveys as CSV.
pub module

import geometry { Profile }
import geometry/changes { Change }
import ./csv_output { cell, digits_for }

// The text that stands for these changes between two surveys: the header, and then a line for each.
pub spec fn spelling(listed: [Change], before: Profile, after: Profile) -> [u8] {
  "distance_cm,change,before_cm,after_cm,rise_cm\n".bytes
    + listed.flat_map(change => line_for(change, changes.rise_at(change.distance, before, after)))
}

spec fn line_for(change: Change, rise: Int?) -> [u8] {
  signed_decimal(change.distance)
    + [',']
    + label_for(change)
    + [',']
    + digits_for(change.before)
    + [',']
    + digits_for(change.after)
    + [',']
    + digits_for(rise)
    + ['\n']
}

spec fn label_for(change: Change) -> [u8] {
  match (change.before, change.after) {
    (some(was), some(now)) => if was < now { "raised".bytes } else { "lowered".bytes }
    (some(_), none) => "removed".bytes
    (none, _) => "added".bytes
  }
}

pub fn render(before: Profile, after: Profile) -> Text {
  claim result.bytes == spelling(changes.between(before, after), before, after)

  var output = "distance_cm,change,before_cm,after_cm,rise_cm\n"
  for change in changes.between(before, after) {
    rise = changes.rise_at(change.distance, before, after)
    output.add(
      "{change.distance},{kind_of(change)},{cell(change.before)},{cell(change.after)},{cell(rise)}\n"
    )
  }

  output
}

fn kind_of(change: Change) -> Str {
  before = change.before else return "added"
  after = change.after else return "removed"
  if after > before { "raised" } else { "lowered" }
}
