// Reads and writes a profile as CSV, with a line such as `1500,-20` for each point.
pub module

import geometry { Point, Profile }
import ./csv_input { ParseError, Problem, lines_of, number_in, parse_number, text_lines }

const header = "distance_cm,elevation_cm"

spec fn samples_in(lines: [[u8]]) -> [Point] { lines.filter_map(line => sample_in(line)) }

spec fn is_accepted(line: [u8]) -> Bool { is_header(line) or sample_in(line) is not none }

// The sample that a line stands for: a distance before its comma, and an elevation after it.
spec fn sample_in(line: [u8]) -> Point? {
  (first, some(second)) = line.cut(',') else return none
  Point { distance: try number_in(first), elevation: try number_in(second) }
}

pub fn parse(input: [u8]) -> Profile fails ParseError {
  claim if succeeds { result.points == samples_in(lines_of(input)) }

  // No line is passed over unless it's blank or the header.
  claim if succeeds {
    every line in lines_of(input) { is_accepted(line) }
  }

  spec var done: [[u8]] = []
  var profile: Profile? = none
  for line in text_lines(input) {
    invariant done + _rest.remaining() == lines_of(input)
    invariant points_of(profile) == samples_in(done)
    invariant every text in done { is_accepted(text) }

    spec done += [line.text]
    if profile is none and is_header(line.text) { continue }
    add_sample(edit profile, line.text) catch problem {
      fail ParseError.bad_line(line.number, problem)
    }
  }

  profile else fail ParseError.no_samples
}

spec fn points_of(profile: Profile?) -> [Point] {
  if profile is some(so_far) { so_far.points } else { [] }
}

// Any other heading is refused, since it may mean other units, or columns in another order.
fn is_header(line: [u8]) -> Bool {
  claim if result { sample_in(line) is none }

  (first, some(second)) = line.cut(',') else return false
  (distance, elevation) = (first.trim(), second.trim())
  (distance.equals_no_case_ascii("distance_cm") and elevation.equals_no_case_ascii("elevation_cm"))
    or (distance.equals_no_case_ascii("distance") and elevation.equals_no_case_ascii("elevation"))
}

fn add_sample(edit profile: Profile?, line: [u8]) {
  claim if succeeds {
    sample_in(line) is some(sample) and points_of(profile) == points_of(old profile) + [sample]
  }

  (distance, some(elevation)) = line.cut(',') else fail Problem.not_a_sample
  sample = Point {
    distance: parse_number(distance, :not_a_sample),
    elevation: parse_number(elevation, :not_a_sample),
  }

  if edit profile is some(so_far) {
    if not so_far.extend_to(sample) { fail Problem.out_of_order }
  } else {
    profile = Profile.starting_at(sample)
  }
}

// The text that stands for these points: the header, and then a line for each.
pub spec fn spelling(points: [Point]) -> [u8] {
  "distance_cm,elevation_cm\n".bytes + points.flat_map(point => line_for(point))
}

spec fn line_for(point: Point) -> [u8] {
  signed_decimal(point.distance) + [','] + signed_decimal(point.elevation) + ['\n']
}

pub fn render(profile: Profile) -> Text {
  claim result.bytes == spelling(profile.points)

  var output = "{header}\n"
  for point in profile.points { output.add("{point.distance},{point.elevation}\n") }
  output
}
