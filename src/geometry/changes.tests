import ./geometry { Point }

// A survey of six places, each of which it may skip.
type Elevation = Int where 0 <= it <= 2
type Places = [Elevation?; 6] where it.any(sample => sample is not none)

fn survey_of(places: Places) -> Profile {
  var points = List<Point>()
  for distance, sample in places {
    if sample is some(elevation) { points.push(Point { distance, elevation }) }
  }

  Profile.of(points) else panic("it has a point, and is in order")
}

test "the changes are the places that differ, in order" (before: Places, after: Places) {
  var expected = List<Change>()
  for distance in 0..6 {
    if before[distance] != after[distance] {
      expected.push(Change { distance, before: before[distance], after: after[distance] })
    }
  }

  expect between(survey_of(before), survey_of(after)) == expected
}

test "a rise is measured wherever both surveys reach" {
  before = survey_of([0, none, none, none, 2, none])
  after = survey_of([none, 2, none, 0, 0, 1])
  for distance, rise in [none, some(1), some(0), some(-2), some(-2), none] {
    expect rise_at(distance, before, after) == rise
  }
}
