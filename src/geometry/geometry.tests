fn point(distance: Centimetres, elevation: Centimetres) -> Point { Point { distance, elevation } }

test "a profile needs a point, and distances that increase" {
  expect Profile.of([]) is none
  expect Profile.of([point(0, 1), point(0, 2)]) is none
  expect Profile.of([point(0, 1), point(5, 2), point(4, 2)]) is none
  expect Profile.of([point(-3, 1)]) is not none
}

test "a profile only grows at its far end" {
  var profile = Profile.starting_at(point(10, 1))
  expect not profile.extend_to(point(each(9, 10), 2))
  expect profile.extend_to(point(11, 3))
  expect profile.points == [point(10, 1), point(11, 3)]
}

test "interpolation rounds up, on either slope and below sea level" {
  expect interpolate(point(0, 0), point(3, 1), 1) == 1
  expect interpolate(point(0, 1), point(3, 0), 2) == 1
  expect interpolate(point(0, -10), point(4, -11), 3) == -10
  expect interpolate(point(0, -11), point(4, -10), 1) == -10
  expect interpolate(point(0, 0), point(4, 8), 3) == 6
}

test "interpolation is exact across the whole range" {
  start = point(-max_centimetres, max_centimetres)
  end = point(max_centimetres, -max_centimetres)
  expect interpolate(start, end, max_centimetres - 1) == 1 - max_centimetres
}

test "a profile has an elevation from its first point to its last" {
  profile = Profile.of([point(0, 5), point(2, 8), point(4, 0)]) else panic("it's in order")
  expect profile.elevation_at(each(-1, 5)) is none
  for distance, elevation in [5, 7, 8, 4, 0] { expect profile.elevation_at(distance) == elevation }
}
