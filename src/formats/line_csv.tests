const header = "distance_cm,elevation_cm,sag_cm\n"

fn top(distance: Centimetres, elevation: Centimetres) -> Support {
  Support { distance, level: :elevation(elevation) }
}

test "each span has the sag of the row that starts it" {
  expect parse("{header}0,11600,800\n30000,11900,600\n60000,12000,0\n") == [
    Span { start: top(0, 11600), end: top(30000, 11900), sag: 800 },
    Span { start: top(30000, 11900), end: top(60000, 12000), sag: 600 },
  ]
}

test "a spreadsheet's mark, capitals, spaces and line endings are accepted" {
  expect parse("\u{feff}\r\nDistance_CM, Elevation_cm ,SAG_cm\r\n-5, +7,03\r\n\r\n 010 ,-2, -0")
    == [Span { start: top(-5, 7), end: top(10, -2), sag: 3 }]
}

test "the header has to be there, with these three names" {
  heading = each(
    "-1,0,0",
    "distance,elevation,sag",
    "distance_cm,elevation_cm",
    "distance_cm,sag_cm,elevation_cm",
    "distance_cm,elevation_cm,sag_cm,note",
  )
  expect parse("\n{heading}\n0,0,0\n1,0,0") fails LineError.bad_row(2, :no_header)
}

test "a row that isn't three whole numbers is refused" {
  row = each("5", "5,1", "5,1,", ",1,0", "5,1,0,0", "5,1,0.5", "5,\"1\",0", header)
  expect parse("{header}0,0,0\n\n{row}\n9,0,0") fails LineError.bad_row(4, :not_a_support)
}

test "a number may have 18 digits and no more" {
  far = 999_999_999_999_999_999
  expect parse("{header}{far - 1},{-far},{far}\n{far},{far},0")
    == [Span { start: top(far - 1, -far), end: top(far, far), sag: far }]
  row = each("{far + 1},0,0", "0,{-far - 1},0", "0,0,{far + 1}")
  expect parse("{header}{row}") fails LineError.bad_row(2, :too_large)
}

test "a span is from 1 to 100,000,000 cm long" {
  expect parse("{header}-1,0,0\n0,0,0\n100000000,0,0").size == 2
  expect parse("{header}-1,0,0\n100000000,0,0") fails LineError.bad_row(3, :too_long)
  expect parse("{header}0,0,0\n5,0,0\n{each(5, 4)},0,0") fails LineError.bad_row(4, :out_of_order)
}

test "no sag is negative, and the last is 0" {
  expect parse("{header}0,0,-1\n5,0,0") fails LineError.bad_row(2, :negative_sag)
  expect parse("{header}0,0,0\n5,0,1\n\n \n") fails LineError.bad_row(3, :last_sag)
}

test "there have to be two supports" {
  expect parse(each("", "\n \n", header, "{header}0,0,0\n")) fails LineError.too_few_supports
}
