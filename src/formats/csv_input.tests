fn numbered(input: Str) -> List<(Int, Text)> {
  text_lines(input).map(line => (line.number, line.text.utf8_lossy()))
}

test "blank lines are left out, but still counted" {
  expect numbered("\n a,b \r\n\r\n \t\nc") == [(2, "a,b"), (5, "c")]
  expect numbered(each("", "\n", " \r\n ")) == []
}

test "a byte order mark is only dropped at the very start" {
  expect numbered("\u{feff}a\n\u{feff}b\n") == [(1, "a"), (2, "\u{feff}b")]
}
