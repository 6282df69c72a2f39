// Reads and writes a profile as CSV, with a line such as `1500,-20` for each point.
pub module

import geometry { Centimetres, Point, Profile }

const header = "distance_cm,elevation_cm"

pub table Problem | message: LogLine {
  not_a_sample    | "expected a distance and an elevation in whole centimetres, as in 1500,-20"
  too_large       | "a number has more than 18 digits"
  out_of_order    | "the distance has to be greater than the one before"
}

pub type ParseError = bad_line(line_number: Int, Problem) | no_samples

pub ParseError is Shown {
  fn text(self) -> LogLine {
    match self {
      :bad_line(line_number, problem) => "line {line_number}: {problem.message}"
      :no_samples => "there are no samples"
    }
  }
}

pub fn parse(input: [u8]) -> Profile fails ParseError {
  var profile: Profile? = none, line_number = 0
  for raw_line in (input.strip_prefix("\u{feff}") else input).split('\n') {
    line_number += 1
    line = raw_line.trim()
    if line.is_empty() or (profile is none and is_header(line)) { continue }

    add_sample(edit profile, line) catch problem { fail ParseError.bad_line(line_number, problem) }
  }

  profile else fail ParseError.no_samples
}

// Any other heading is refused, since it may mean other units, or columns in another order.
fn is_header(line: [u8]) -> Bool {
  names = line.split(',').map(name => name.trim().lower_ascii()).join(",")
  names == header.bytes or names == "distance,elevation".bytes
}

fn add_sample(edit profile: Profile?, line: [u8]) {
  (distance, some(elevation)) = line.cut(',') else fail Problem.not_a_sample
  sample = Point { distance: parse_number(distance), elevation: parse_number(elevation) }
  if edit profile is some(so_far) {
    if not so_far.extend_to(sample) { fail Problem.out_of_order }
  } else {
    profile = Profile.starting_at(sample)
  }
}

fn parse_number(field: [u8]) -> Centimetres {
  text = field.trim()
  digits = text.strip_prefix("-") else text.strip_prefix("+") else text
  if digits.is_empty() or not digits.all(byte => byte.is_digit()) { fail Problem.not_a_sample }
  Centimetres.of(text.to_int() else fail Problem.too_large) else fail Problem.too_large
}

// The text that stands for these points: the header, and then a line for each.
pub spec fn spelling(points: [Point]) -> [u8] {
  "distance_cm,elevation_cm\n".bytes + points.flat_map(point => line_for(point))
}

spec fn line_for(point: Point) -> [u8] {
  signed_decimal(point.distance) + [','] + signed_decimal(point.elevation) + ['\n']
}

pub fn render(profile: Profile) -> Text {
  claim result.bytes == spelling(profile.points)

  var output = "{header}\n"
  for point in profile.points { output.add("{point.distance},{point.elevation}\n") }
  output
}
