import ./line { at_elevation, at_height }
import ./model { Scene, Sketch }

fn point(distance: Centimetres, elevation: Centimetres) -> Point { Point { distance, elevation } }

fn profile(points: [Point]) -> Profile { Profile.of(points) else panic("they're in order") }

fn expect_clearance_as_model(scene: Scene, place: Centimetres) {
  Scene { span, radio, ground } = scene
  expected = model.clearance(span, radio, ground, place)
  stretch = stretch_from(span, radio, ground, place, span.end.distance)
  expect stretch.clearance(place) == expected
  expect stretch.clears(place, expected) and not stretch.clears(place, expected + 1)
}

test "the clearance at each place is the formula's, rounded down" (sketch: Sketch) {
  scene = sketch.scene()
  for place in scene.span.start.distance..=scene.span.end.distance {
    expect_clearance_as_model(scene, place)
  }
}

// The longest span over the longest incline, with each other number at either end of its range.
fn each_extreme_scene() -> Scene {
  far = max_centimetres
  (start, end) = if each(false, true) {
    (at_height(7, each(0, far)), at_height(7 + max_span, each(0, far)))
  } else {
    (at_elevation(7, each(-far, far)), at_elevation(7 + max_span, each(-far, far)))
  }

  Scene {
    span: Span { start, end, sag: each(0, far) },
    radio: if each(false, true) {
      Radio { megahertz: each(1, far), earth_radius_km: each(1, far) }
    } else {
      none
    },
    ground: profile([point(-far, each(-far, far)), point(far, each(-far, far - 1, far))]),
  }
}

test "the clearance is exact at the limits of every number" {
  scene = each_extreme_scene()
  for offset in [0, 1, max_span / 3, max_span / 2, max_span] {
    expect_clearance_as_model(scene, 7 + offset)
  }
}

test "a Fresnel zone that only touches the ground is clear" {
  span = Span { start: at_elevation(0, 1000), end: at_elevation(400_000, 1000), sag: 0 }
  radio = Radio { megahertz: 10_800 * 10, earth_radius_km: 1000 }
  ground = profile([point(0, 700), point(400_000, 700)])

  // At mid-span the bulge is 200, and the zone 100.
  expect stretch_from(span, radio, ground, 0, 400_000).clearance(200_000) == 0
}

test "a support stands on the unrounded ground" {
  slope = profile([point(0, 0), point(30, each(-10, 10))])
  height = each(0, 5)
  span = Span { start: at_height(1, height), end: at_height(29, height), sag: 0 }
  expect least_between(span, none, slope, 1, 29) == Least { place: 1, clearance: height }
  expect breaches_of(span, none, slope, height) == []
  expect breaches_of(span, none, slope, height + 1) == [Extent { from: 1, to: 29 }]
}

fn model_least(scene: Scene, from: Int, to: Int) -> Least {
  Scene { span, radio, ground } = scene
  place = model.lowest_place(span, radio, ground, from, to)
  Least { place, clearance: model.clearance(span, radio, ground, place) }
}

test "the least is what a look at every place finds" (sketch: Sketch, skipped: (u8, u8)) {
  scene = sketch.scene()
  Scene { span, radio, ground } = scene
  (start, end) = (span.start.distance, span.end.distance)
  expect least_between(span, radio, ground, start, end) == model_least(scene, start, end)

  from = start + skipped.0 % (end - start + 1)
  to = end - skipped.1 % (end - from + 1)
  expect least_between(span, radio, ground, from, to) == model_least(scene, from, to)
}

test "at the limits of every number, no place near the least is lower" {
  scene = each_extreme_scene()
  Scene { span, radio, ground } = scene
  (start, end) = (span.start.distance, span.end.distance)
  least = least_between(span, radio, ground, start, end)
  expect least == model_least(scene, max(start, least.place - 2), min(end, least.place + 2))
}

test "a tie goes to the first place, whether or not a sample lies between" {
  radio = each(none, some(Radio { megahertz: 7, earth_radius_km: 3 }))
  span = Span { start: at_elevation(0, 900), end: at_elevation(101, 900), sag: 50 }
  level = each(
    profile([point(0, 0), point(101, 0)]),
    profile([point(-9, 0), point(51, 0), point(120, 0)]),
  )
  expect least_between(span, radio, level, 0, 101).place == 50

  peaks = profile([point(0, 0), point(20, 300), point(33, 0), point(81, 300), point(101, 0)])
  expect least_between(span, radio, peaks, 0, 101).place == 20
  expect least_between(Span { ..span, sag: 0 }, none, level, 3, 101).place == 3
}

test "a difference of roots is compared exactly" {
  for first in 0..=12 {
    for second in 0..=12 {
      for gap in -13..=13 {
        (near, far) = (Integer.from_int(first * first), Integer.from_int(second * second))
        expect is_below_roots(Integer.from_int(gap), near, far) == (gap < first - second)
      }
    }
  }
}

fn model_breaches(scene: Scene, need: Need) -> List<Row> {
  Scene { span, radio, ground } = scene
  var rows = List<Row>(), from = span.start.distance
  for place in span.start.distance..=span.end.distance + 1 {
    if place <= span.end.distance and model.clearance(span, radio, ground, place) < need {
      continue
    }

    to = place - 1
    if from <= to {
      rows.push(Row { from, to, least: model_least(scene, from, to), is_short: true })
    }

    from = place + 1
  }

  rows
}

fn breach_rows(scene: Scene, need: Need) -> List<Row> {
  rows_for([scene.span], scene.ground, none, Query {
    radio: scene.radio,
    need,
    lists_breaches: true,
  })
}

test "the breaches are what a look at every place finds" (sketch: Sketch, need: model.Small) {
  scene = sketch.scene()
  expect breach_rows(scene, need.abs()) == model_breaches(scene, need.abs())
}

test "at the limits of every number, a breach ends where the places stop being short" {
  scene = each_extreme_scene()
  Scene { span, radio, ground } = scene
  need = each(0, max_centimetres)
  rows = breach_rows(scene, need)
  least = least_between(span, radio, ground, span.start.distance, span.end.distance)
  expect rows.map(row => row.least) == if least.clearance < need { [least] } else { [] }
  for row in rows {
    for place in [row.from - 1, row.from, row.to, row.to + 1] {
      if not (span.start.distance <= place <= span.end.distance) { continue }
      expect (model.clearance(span, radio, ground, place) < need) == (row.from <= place <= row.to)
    }
  }
}

test "an earlier survey adds its least to each row that it covers, and changes nothing else" (
  now: Sketch,
  before: Sketch,
  need: model.Small,
  lists_breaches: Bool,
) {
  Scene { span, radio, ground } = now.scene()
  earlier = before.scene().ground
  query = Query { radio, need: need.abs(), lists_breaches }
  expected = rows_for([span], ground, none, query).map(row => {
    (from, to) = if now.has_heights {
      (span.start.distance, span.end.distance)
    } else {
      (row.from, row.to)
    }

    if from < earlier.first().distance or to > earlier.last().distance { return row }
    Row {
      ..row,
      was: model_least(Scene { span, radio, ground: earlier }, row.from, row.to).clearance,
    }
  })

  expect rows_for([span], ground, earlier, query) == expected
}

test "moving the whole survey up or down changes no row of a line of heights" (
  sketch: Sketch,
  shift: i32,
  need: model.Small,
  lists_breaches: Bool,
) {
  Scene { span, radio, ground } = Sketch { ..sketch, has_heights: true, is_huge: false }.scene()
  moved = profile(ground.points.map(sample => point(sample.distance, sample.elevation + shift)))
  query = Query { radio, need: need.abs(), lists_breaches }
  expect rows_for([span], moved, ground, query) == rows_for([span], ground, moved, query)
}

type Position = Int where 1 <= it <= 40

test "a boundary is found wherever it was guessed to be" (actual: Position, guessed: Position) {
  // The clearance is the same as the distance.
  span = Span { start: at_elevation(0, 0), end: at_elevation(40, 40), sag: 0 }
  stretch = stretch_from(span, none, profile([point(0, 0), point(41, 0)]), 0, 40)
  expect stretch.boundary_near(guessed, 0, 40, :clear(actual)) == actual
}

test "the guesses are right at ordinary sizes, so that long spans are quick" {
  span = each(
    Span { start: at_elevation(45_000, 13_700), end: at_elevation(2_100_000, 12_700), sag: 300 },
    Span { start: at_height(45_000, 4_677), end: at_height(2_100_500, 2_650), sag: 900 },
  )
  radio = each(none, some(Radio { megahertz: 6000, earth_radius_km: 4247 }))
  ground = profile([point(0, 10_000), point(3_000_000, 11_500)])
  stretch = stretch_from(span, radio, ground, 45_000, 2_100_000)
  curve = stretch.curve()
  lowest = stretch.lowest()
  expect curve.is_rising(lowest.place + 1) and not curve.is_rising(lowest.place - 1)

  need = lowest.clearance + 5
  breach = stretch.breach(need) else panic("its lowest place is short")
  expect curve.clears(breach.from - 1, need) and not curve.clears(breach.from, need)
}
