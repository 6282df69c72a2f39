// Reads a line file, which has a line of CSV such as `30000,11900,600` for each support.
pub module

import clearance/line { Height, Level, Sag, Span, Support, max_span }
import ./csv_input { ParseError, Problem, lines_of, number_in, parse_number, text_lines }

// What the header says that the second column holds, and what to say of a malformed support.
table Column | malformed: Problem {
  elevations | :not_a_support_by_elevation
  heights    | :not_a_support_by_height
}

// The sag is that of the span which starts here.
data SupportAndSag { support: Support, sag: Sag }

spec fn supports_in(lines: [[u8]], column: Column) -> [SupportAndSag] {
  lines.filter_map(text => support_in(text, column))
}

// The support that a line of text stands for: a distance, a level and a sag, with commas between
// them.
spec fn support_in(text: [u8], column: Column) -> SupportAndSag? {
  (first, some(rest)) = text.cut(',') else return none
  (second, some(third)) = rest.cut(',') else return none
  (distance, number, sag) = (try number_in(first), try number_in(second), try number_in(third))
  if sag < 0 or (column is :heights and number < 0) { return none }
  level: Level = if column is :heights { :height(number) } else { :elevation(number) }
  SupportAndSag { support: Support { distance, level }, sag }
}

spec fn is_header(text: [u8], column: Column) -> Bool {
  (first, some(rest)) = text.cut(',') else return false
  (second, some(third)) = rest.cut(',') else return false
  first.trim().equals_no_case_ascii("distance_cm")
    and second.trim()
      .equals_no_case_ascii(if column is :heights { "height_cm" } else { "elevation_cm" })
    and third.trim().equals_no_case_ascii("sag_cm")
}

spec fn is_accepted(text: [u8], column: Column) -> Bool {
  is_header(text, column) or support_in(text, column) is not none
}

// Whether these lines have this column's header, and the spans join their supports, read as it
// says. No line is passed over unless it's that same header.
spec fn is_read_as(spans: [Span], lines: [[u8]], column: Column) -> Bool {
  (any text in lines { is_header(text, column) })
    and joins(spans, supports_in(lines, column))
    and every text in lines { is_accepted(text, column) }
}

// Whether there's a span from each support to the next, with the first one's sag.
spec fn joins(spans: [Span], supports: [SupportAndSag]) -> Bool {
  spans.size == max(supports.size - 1, 0) and every i, span in spans {
    span.start == supports[i].support
      and span.sag == supports[i].sag
      and span.end == supports[i + 1].support
  }
}

pub fn parse(input: [u8]) -> List<Span> fails ParseError {
  claim if succeeds {
    result.size > 0 and any column: Column { is_read_as(result, lines_of(input), column) }
  }

  spec var done: [[u8]] = []
  spec var supports: [SupportAndSag] = []
  var spans = List<Span>(), previous: SupportAndSag? = none, previous_number = 0
  var column: Column? = none
  for text_line in text_lines(input) {
    invariant done + _rest.remaining() == lines_of(input)
    invariant joins(spans, supports) and previous == supports.last()
    invariant match column {
      some(known) => is_read_as(spans, done, known) and supports == supports_in(done, known)
      none => done.size == 0 and supports.size == 0
    }

    spec done += [text_line.text]
    if column_named_by(text_line.text) is some(named) {
      if column is some(first) and first != named {
        fail ParseError.bad_line(text_line.number, :other_header)
      }

      column = named
      if previous is none { continue }
    }

    known = column else fail ParseError.bad_line(text_line.number, :no_header)
    support = add_support(edit spans, previous, text_line.text, known) catch problem {
      fail ParseError.bad_line(text_line.number, problem)
    }

    spec supports += [support]
    previous = support
    previous_number = text_line.number
  }

  if previous is some(last) and last.sag != 0 {
    fail ParseError.bad_line(previous_number, :last_sag)
  }

  if spans.is_empty() { fail ParseError.too_few_supports }
  spans
}

// Returns none unless the text is a header.
fn column_named_by(text: [u8]) -> Column? {
  claim every column: Column { (result == column) == is_header(text, column) }
  claim every column: Column { result is none or support_in(text, column) is none }

  (distance, level, sag) = try fields_of(text)
  if not is_name(distance, "distance_cm") or not is_name(sag, "sag_cm") { return none }
  if is_name(level, "elevation_cm") { return :elevations }
  if is_name(level, "height_cm") { :heights } else { none }
}

fn is_name(field: [u8], name: Str) -> Bool { field.trim().equals_no_case_ascii(name) }

fn fields_of(text: [u8]) -> ([u8], [u8], [u8])? {
  (first, some(rest)) = text.cut(',') else return none
  (second, some(third)) = rest.cut(',') else return none
  (first, second, third)
}

// Returns the support in this text, and adds the span that ends there, unless it's the first.
fn add_support(
  edit spans: List<Span>,
  previous: SupportAndSag?,
  text: [u8],
  column: Column,
) -> SupportAndSag {
  end = parse_support(text, column)
  start = previous else return end
  length = end.support.distance - start.support.distance
  if length <= 0 { fail Problem.out_of_order }
  if length > max_span { fail Problem.too_long }
  spans.push(Span { start: start.support, end: end.support, sag: start.sag })
  end
}

fn parse_support(text: [u8], column: Column) -> SupportAndSag {
  claim if succeeds { support_in(text, column) == result }

  (distance, level, sag) = fields_of(text) else fail column.malformed
  SupportAndSag {
    support: Support {
      distance: parse_number(distance, column.malformed),
      level: parse_level(level, column),
    },
    sag: Sag.of(parse_number(sag, column.malformed)) else fail Problem.negative_sag,
  }
}

fn parse_level(field: [u8], column: Column) -> Level {
  number = parse_number(field, column.malformed)
  match column {
    :elevations => :elevation(number)
    :heights => :height(Height.of(number) else fail Problem.negative_height)
  }
}
