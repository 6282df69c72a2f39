// Writes the changes between two surveys as CSV.
pub module

import geometry { Profile }
import geometry/changes { Change }

pub fn render(before: Profile, after: Profile) -> Text {
  var output = "distance_cm,change,before_cm,after_cm,rise_cm\n"
  for change in changes.between(before, after) {
    rise = changes.rise_at(change.distance, before, after)
    output.add(
      "{change.distance},{kind_of(change)},{cell(change.before)},{cell(change.after)},{cell(rise)}\n"
    )
  }

  output
}

fn kind_of(change: Change) -> Str {
  before = change.before else return "added"
  after = change.after else return "removed"
  if after > before { "raised" } else { "lowered" }
}

fn cell(number: Int?) -> Text {
  if number is some(known) { "{known}" } else { "" }
}
