import clearance/line { at_elevation, at_height }

const header = "distance_cm,elevation_cm,sag_cm\n"
const height_header = "distance_cm,height_cm,sag_cm\n"

test "each span has the sag of the support that starts it" {
  expect parse("{header}0,11600,800\n30000,11900,600\n60000,12000,0\n") == [
    Span { start: at_elevation(0, 11600), end: at_elevation(30000, 11900), sag: 800 },
    Span { start: at_elevation(30000, 11900), end: at_elevation(60000, 12000), sag: 600 },
  ]
}

test "a spreadsheet's mark, capitals, spaces and line endings are accepted" {
  expect parse("\u{feff}\r\nDistance_CM, Elevation_cm ,SAG_cm\r\n-5, +7,03\r\n\r\n 010 ,-2, -0")
    == [Span { start: at_elevation(-5, 7), end: at_elevation(10, -2), sag: 3 }]
}

test "the header has to be there, with these three names" {
  heading = each(
    "-1,0,0",
    "distance,elevation,sag",
    "distance_cm,elevation_cm",
    "distance_cm,sag_cm,elevation_cm",
    "distance_cm,elevation_cm,sag_cm,note",
    "distance_cm,height,sag_cm",
    "distance_cm,height_cm",
    "distance_cm,height_cm,elevation_cm,sag_cm",
  )
  expect parse("\n{heading}\n0,0,0\n1,0,0") fails ParseError.bad_line(2, :no_header)
}

test "a support that isn't three whole numbers is refused" {
  text = each("5", "5,1", "5,1,", ",1,0", "5,1,0,0", "5,1,0.5", "5,\"1\",0", header)
  expect parse("{header}0,0,0\n\n{text}\n9,0,0") fails ParseError.bad_line(
    4,
    :not_a_support_by_elevation,
  )
}

test "a number may have 18 digits and no more" {
  far = 999_999_999_999_999_999
  expect parse("{header}{far - 1},{-far},{far}\n{far},{far},0")
    == [Span { start: at_elevation(far - 1, -far), end: at_elevation(far, far), sag: far }]
  text = each("{far + 1},0,0", "0,{-far - 1},0", "0,0,{far + 1}")
  expect parse("{header}{text}") fails ParseError.bad_line(2, :too_large)
}

test "a span is from 1 to 100,000,000 cm long" {
  expect parse("{header}-1,0,0\n0,0,0\n100000000,0,0").size == 2
  expect parse("{header}-1,0,0\n100000000,0,0") fails ParseError.bad_line(3, :too_long)
  expect parse("{header}0,0,0\n5,0,0\n{each(5, 4)},0,0") fails ParseError.bad_line(4, :out_of_order)
}

test "no sag is negative, and the last is 0" {
  expect parse("{header}0,0,-1\n5,0,0") fails ParseError.bad_line(2, :negative_sag)
  expect parse("{header}0,0,0\n5,0,1\n\n \n") fails ParseError.bad_line(3, :last_sag)
}

test "there have to be two supports" {
  expect parse(each("", "\n \n", header, "{header}0,0,0\n")) fails ParseError.too_few_supports
}

test "the header for heights makes every level a height" {
  heading = each(
    height_header,
    "\u{feff}\r\n Distance_CM, HEIGHT_cm ,SAG_cm\r\n",
    "{height_header}{height_header}",
  )
  expect parse("{heading}-5,1600,700\n25000,0,400\n45000,-0,0") == [
    Span { start: at_height(-5, 1600), end: at_height(25000, 0), sag: 700 },
    Span { start: at_height(25000, 0), end: at_height(45000, 0), sag: 400 },
  ]
}

test "a height isn't negative, and has at most 18 digits" {
  expect parse("{height_header}0,-1,0\n5,0,0") fails ParseError.bad_line(2, :negative_height)
  expect parse("{height_header}0,0,0\n\n5,-1,0") fails ParseError.bad_line(4, :negative_height)
  far = 999_999_999_999_999_999
  expect parse("{height_header}0,{far},0\n5,0,0")[0].start == at_height(0, far)
  expect parse("{height_header}0,{far + 1},0\n5,0,0") fails ParseError.bad_line(2, :too_large)
}

test "a support by height that isn't three whole numbers is refused in its own words" {
  text = each("5,1", "x,1,0", "5,1.5,0", "5,1,0,0", height_header)
  expect parse("{height_header}0,0,0\n{text}\n9,0,0") fails ParseError.bad_line(
    3,
    :not_a_support_by_height,
  )
}

test "a file with both headers is refused where the other one first appears" {
  (first, other) = each((header, height_header), (height_header, header))
  texts = ["\n", "0,0,7\n", "5,0,0\n"]
  count = each(0..=3)
  input = "{first}{texts[..count].join("")}{other.upper_ascii()}{texts[count..].join("")}{other}"
  expect parse(input) fails ParseError.bad_line(count + 2, :other_header)
}
