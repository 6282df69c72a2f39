import ./line { max_span }
import ./model { Scene, Sketch }

fn point(distance: Centimetres, elevation: Centimetres) -> Point { Point { distance, elevation } }

fn profile(points: [Point]) -> Profile { Profile.of(points) else panic("they're in order") }

fn expect_clearance_as_model(scene: Scene, place: Centimetres) {
  Scene { span, radio, ground } = scene
  expected = model.clearance(span, radio, ground, place)
  stretch = stretch_from(span, radio, ground, place, span.end.distance)
  expect stretch.clearance(place) == expected
  expect stretch.clears(place, expected) and not stretch.clears(place, expected + 1)
}

test "the clearance at each place is the formula's, rounded down" (sketch: Sketch) {
  scene = sketch.scene()
  for place in scene.span.start.distance..=scene.span.end.distance {
    expect_clearance_as_model(scene, place)
  }
}

// The longest span over the longest incline, with each other number at either end of its range.
fn each_extreme_scene() -> Scene {
  far = max_centimetres
  Scene {
    span: Span {
      start: point(7, each(-far, far)),
      end: point(7 + max_span, each(-far, far)),
      sag: each(0, far),
    },
    radio: if each(false, true) {
      Radio { megahertz: each(1, far), earth_radius_km: each(1, far) }
    } else {
      none
    },
    ground: profile([point(-far, each(-far, far)), point(far, each(-far, far))]),
  }
}

test "the clearance is exact at the limits of every number" {
  scene = each_extreme_scene()
  for offset in [0, 1, max_span / 3, max_span / 2, max_span] {
    expect_clearance_as_model(scene, 7 + offset)
  }
}

test "a Fresnel zone that only touches the ground is clear" {
  span = Span { start: point(0, 1000), end: point(400_000, 1000), sag: 0 }
  radio = Radio { megahertz: 10_800 * 10, earth_radius_km: 1000 }
  ground = profile([point(0, 700), point(400_000, 700)])

  // At mid-span the bulge is 200, and the zone 100.
  expect stretch_from(span, radio, ground, 0, 400_000).clearance(200_000) == 0
}
