// Finds how close a span comes to the ground.
pub module

part stretch, lowest

import big { Integer }
import geometry { Centimetres, Point, Profile, max_centimetres }
import ./line { Radio, Span }

// A wire's elevation, less its sag and the ground, is within three times the range of one of them.
pub type Clearance = Int where -4 * max_centimetres <= it <= 4 * max_centimetres

// The place where the unrounded clearance is least, and the clearance there, rounded down.
pub data Least { place: Centimetres, clearance: Clearance }

// Looks at the places from `from` to `to`, and chooses the first on a tie.
fn least_between(
  span: Span,
  radio: Radio?,
  ground: Profile,
  from: Centimetres,
  to: Centimetres,
) -> Least {
  require span.start.distance <= from <= to <= span.end.distance, ground.reaches(from, to)

  var stretch = stretch_from(span, radio, ground, from, to)
  var lowest = stretch.lowest()
  while stretch.to < to {
    stretch = stretch_from(span, radio, ground, stretch.to + 1, to)
    lowest = lower(lowest, stretch.lowest())
  }

  Least { place: lowest.place, clearance: lowest.clearance }
}
