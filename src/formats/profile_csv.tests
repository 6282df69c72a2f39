test "what's written reads back" (points: List<Point>) {
  var in_order = points.sorted_by(point => point.distance)
  in_order.dedup_by(point => point.distance)
  profile = Profile.of(in_order) else return
  expect parse(render(profile)).points == profile.points
}

test "a spreadsheet's mark, header, spaces and line endings are accepted" {
  expect render(parse("\u{feff}Distance, Elevation\r\n-5, +7\r\n\r\n 010 ,-2"))
    == "distance_cm,elevation_cm\n-5,7\n10,-2\n"
}

test "a line that isn't two whole numbers is refused" {
  line =
    each("5", "5,", ",5", "5,1,2", "5.0,1", "5,1e3", "5,-", "5 1", "5,--1", "distance,elevation")
  expect parse("0,0\n\n{line}\n") fails ParseError.bad_line(3, :not_a_sample)
}

test "a heading for other columns or units is refused" {
  heading = each(
    "elevation,distance",
    "distance_m,elevation_m",
    "distance_cm,elevation",
    "distance,elevation_cm",
    "distance",
    "distance,elevation,note",
  )
  expect parse("{heading}\n0,0") fails ParseError.bad_line(1, :not_a_sample)
}

test "a number may have 18 digits and no more" {
  expect parse("-999999999999999999,999999999999999999").first()
    == Point { distance: -999_999_999_999_999_999, elevation: 999_999_999_999_999_999 }
  number = each("1000000000000000000", "-1000000000000000000", "99999999999999999999999")
  expect parse("0,{number}") fails ParseError.bad_line(1, :too_large)
}

test "a distance may not repeat or go back" {
  expect parse("0,0\n5,1\n{each(5, 4)},1") fails ParseError.bad_line(3, :out_of_order)
}

test "there has to be a sample" {
  expect parse(each("", "\n \n", "distance_cm,elevation_cm\n")) fails ParseError.no_samples
}
