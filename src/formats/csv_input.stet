// What reading a survey and reading a line file have in common: the lines of text, the numbers on
// them, and what can be wrong with them.
pub module

import geometry { Centimetres }

pub table Problem            | message: LogLine {
  // In either kind of file
  too_large                  | "a number has more than 18 digits"
  out_of_order               | "the distance has to be greater than the one before"
  // In a survey
  not_a_sample               | "expected a distance and an elevation in whole centimetres, as in 1500,-20"
  // In a line file
  no_header                  | "expected the header distance_cm,elevation_cm,sag_cm or distance_cm,height_cm,sag_cm"
  other_header               | "a file can't have both the header for elevations and the one for heights"
  not_a_support_by_elevation | "expected a distance, an elevation and a sag in whole centimetres, as in 0,900,50"
  not_a_support_by_height    | "expected a distance, a height and a sag in whole centimetres, as in 0,900,50"
  too_long                   | "a span can't be longer than 100,000,000 cm"
  negative_height            | "a height can't be negative"
  negative_sag               | "a sag can't be negative"
  last_sag                   | "the last support starts no span, so its sag has to be 0"
}

pub type ParseError = bad_line(line_number: Int, Problem) | no_samples | too_few_supports

pub ParseError is Shown {
  fn text(self) -> LogLine {
    match self {
      :bad_line(line_number, problem) => "line {line_number}: {problem.message}"
      :no_samples => "there are no samples"
      :too_few_supports => "a line needs at least two supports"
    }
  }
}

// Every line of the input that isn't blank, without the spaces around it.
internal spec fn lines_of(input: [u8]) -> [[u8]] {
  without_blanks((input.strip_prefix("\u{feff}") else input).parts('\n'))
}

spec fn without_blanks(lines: [[u8]]) -> [[u8]] {
  lines.map(line => line.trim()).filter(line => line.size > 0)
}

// A line that isn't blank, trimmed. Its number counts from 1, and counts the blank lines too.
internal data TextLine { number: Int, text: [u8] }

internal type TextLines { parts: ByteParts, last_number: Int = 0 }

// Spreadsheets begin a file with a byte order mark.
internal fn text_lines(input: [u8]) -> TextLines {
  claim result.remaining() == lines_of(input)

  TextLines { parts: (input.strip_prefix("\u{feff}") else input).split('\n') }
}

internal spec fn TextLines.remaining(self) -> [[u8]] { without_blanks(@parts.remaining()) }

pub TextLines is Iterator {
  fn next(edit self) -> TextLine? {
    claim match result {
      some(line) => (old self).remaining() == [line.text] + @remaining()
      none => (old self).remaining().size == 0
    }

    loop {
      invariant @remaining() == (old self).remaining()

      text = (try @parts.next()).trim()
      @last_number += 1
      if not text.is_empty() { return TextLine { number: @last_number, text } }
    }
  }
}

internal spec fn number_in(field: [u8]) -> Centimetres? {
  number = try parsed_int(field.trim())
  if -999_999_999_999_999_999 <= number <= 999_999_999_999_999_999 { number } else { none }
}

// `malformed` is the problem to report if the field isn't a whole number at all. This is inline
// because it runs for every field of a million lines.
internal inline fn parse_number(field: [u8], malformed: Problem) -> Centimetres fails Problem {
  claim if number_in(field) is some(number) { succeeds and result == number } else { fails }

  text = field.trim()
  digits = text.strip_prefix("-") else text.strip_prefix("+") else text
  if digits.is_empty() or not digits.all(byte => byte.is_digit()) { fail malformed }
  Centimetres.of(text.to_int() else fail Problem.too_large) else fail Problem.too_large
}
