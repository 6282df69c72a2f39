// Reads the supports of a line from CSV, with a row such as `30000,11900,600` for each.
pub module

import geometry { Centimetres }
import clearance/line { Sag, Span, Support, max_span }
import ./profile_csv { lines_of, number_in }

pub table Problem | message: LogLine {
  no_header       | "expected the header distance_cm,elevation_cm,sag_cm"
  not_a_support   | "expected a distance, an elevation and a sag in whole centimetres, as in 0,900,50"
  too_large       | "a number has more than 18 digits"
  out_of_order    | "the distance has to be greater than the one before"
  too_long        | "a span can't be longer than 100,000,000 cm"
  negative_sag    | "a sag can't be negative"
  last_sag        | "the last support starts no span, so its sag has to be 0"
}

pub type LineError = bad_row(line_number: Int, Problem) | too_few_supports

pub LineError is Shown {
  fn text(self) -> LogLine {
    match self {
      :bad_row(line_number, problem) => "line {line_number}: {problem.message}"
      :too_few_supports => "a line needs at least two supports"
    }
  }
}

// The sag is that of the span which starts here.
data Row { support: Support, sag: Sag }

spec fn supports_in(lines: [[u8]]) -> [Row] { lines.filter_map(line => support_in(line.trim())) }

// The support that a row stands for: a distance, an elevation and a sag, with commas between them.
spec fn support_in(row: [u8]) -> Row? {
  (first, some(rest)) = row.cut(',') else return none
  (second, some(third)) = rest.cut(',') else return none
  support = Support { distance: try number_in(first), level: :elevation(try number_in(second)) }
  sag = try number_in(third)
  if sag < 0 { none } else { Row { support, sag } }
}

spec fn is_accepted(row: [u8]) -> Bool {
  row.size == 0 or is_header(row) or support_in(row) is not none
}

// Whether there's a span from each support to the next, with the first one's sag.
spec fn joins(spans: [Span], supports: [Row]) -> Bool {
  spans.size == max(supports.size - 1, 0) and every i, span in spans {
    span.start == supports[i].support
      and span.sag == supports[i].sag
      and span.end == supports[i + 1].support
  }
}

pub fn parse(input: [u8]) -> List<Span> fails LineError {
  claim if succeeds {
    result.size > 0 and joins(result, supports_in(lines_of(input)))
  }

  // No row is passed over unless it's blank or the header.
  claim if succeeds {
    every line in lines_of(input) { is_accepted(line.trim()) }
  }

  spec var supports: [Row] = []
  var spans = List<Span>(), previous: Row? = none
  var has_header = false, line_number = 0, last_row = 0
  for raw_line in (input.strip_prefix("\u{feff}") else input).split('\n') {
    invariant supports + supports_in(_rest.remaining()) == supports_in(lines_of(input))
    invariant joins(spans, supports) and previous == supports.last()
    invariant line_number + _rest.remaining().size == lines_of(input).size and 0 <= line_number
    invariant _rest.remaining() == lines_of(input)[line_number..]
    invariant every done in lines_of(input)[..line_number] { is_accepted(done.trim()) }

    line_number += 1
    row = raw_line.trim()
    if row.is_empty() { continue }
    if previous is none and is_header(row) {
      has_header = true
      continue
    }

    if not has_header { fail LineError.bad_row(line_number, :no_header) }
    support = add_support(edit spans, previous, row) catch problem {
      fail LineError.bad_row(line_number, problem)
    }

    spec supports += [support]
    previous = support
    last_row = line_number
  }

  if previous is some(last) and last.sag != 0 { fail LineError.bad_row(last_row, :last_sag) }
  if spans.is_empty() { fail LineError.too_few_supports }
  spans
}

fn is_header(row: [u8]) -> Bool {
  claim if result { support_in(row) is none }

  (distance, elevation, sag) = fields_of(row) else return false
  distance.trim().equals_no_case_ascii("distance_cm")
    and elevation.trim().equals_no_case_ascii("elevation_cm")
    and sag.trim().equals_no_case_ascii("sag_cm")
}

fn fields_of(row: [u8]) -> ([u8], [u8], [u8])? {
  (first, some(rest)) = row.cut(',') else return none
  (second, some(third)) = rest.cut(',') else return none
  (first, second, third)
}

// Returns this row's support, and adds the span that ends there, unless it's the first.
fn add_support(edit spans: List<Span>, previous: Row?, row: [u8]) -> Row {
  end = parse_support(row)
  start = previous else return end
  length = end.support.distance - start.support.distance
  if length <= 0 { fail Problem.out_of_order }
  if length > max_span { fail Problem.too_long }
  spans.push(Span { start: start.support, end: end.support, sag: start.sag })
  end
}

fn parse_support(row: [u8]) -> Row {
  claim if succeeds { support_in(row) == result }

  (distance, elevation, sag) = fields_of(row) else fail Problem.not_a_support
  support = Support { distance: parse_number(distance), level: :elevation(parse_number(elevation)) }
  Row { support, sag: Sag.of(parse_number(sag)) else fail Problem.negative_sag }
}

fn parse_number(field: [u8]) -> Centimetres {
  profile_csv.parse_number(field) catch problem {
    fail if problem is :too_large { Problem.too_large } else { Problem.not_a_support }
  }
}
