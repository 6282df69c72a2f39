// README.md's formula for clearance, worked out term by term at one place. It shares nothing with
// the code.
import big { Integer }
import geometry { Point, Profile, max_centimetres }
import ./line { Radio, Span, Support }

data Fraction { numerator: Integer, denominator: Integer }

fn product(factors: [Int]) -> Integer {
  var total = Integer.from_int(1)
  for factor in factors { total = total.mul_int(factor) }
  total
}

fn fraction(numerator: [Int], denominator: [Int]) -> Fraction {
  Fraction { numerator: product(numerator), denominator: product(denominator) }
}

fn Fraction.minus(self, other: Fraction) -> Fraction {
  Fraction {
    numerator: @numerator.mul(other.denominator).sub(other.numerator.mul(@denominator)),
    denominator: @denominator.mul(other.denominator),
  }
}

fn straight(start: Point, end: Point, place: Int) -> Fraction {
  fraction([start.elevation], []).minus(
    fraction(
      [start.elevation - end.elevation, place - start.distance],
      [end.distance - start.distance],
    )
  )
}

fn ground_at(ground: Profile, place: Int) -> Fraction {
  next = ground.points.find_where(point => point.distance >= place) else panic("it's covered")
  end = ground.points[next]
  if end.distance == place { return fraction([end.elevation], []) }
  straight(ground.points[next - 1], end, place)
}

fn Fraction.times(self, other: Fraction) -> Fraction {
  Fraction {
    numerator: @numerator.mul(other.numerator),
    denominator: @denominator.mul(other.denominator),
  }
}

fn top_of(support: Support, ground: Profile) -> Fraction {
  match support.level {
    :elevation(elevation) => fraction([elevation], [])
    :height(height) => ground_at(ground, support.distance).minus(fraction([-height], []))
  }
}

fn floor(numerator: Integer, denominator: Integer) -> Integer {
  (numerator.div_rem_floor(denominator) else panic("no divisor is 0")).quotient
}

const fine_bits = 256

// The clearance in units of 2^-256 cm, rounded down just once, so that a tie is still a tie.
pub fn fine_clearance(span: Span, radio: Radio?, ground: Profile, place: Int) -> Integer {
  (a, b) = (place - span.start.distance, span.end.distance - place)
  (start, end) = (top_of(span.start, ground), top_of(span.end, ground))
  wire = start
    .minus(start.minus(end).times(fraction([a], [a + b])))
    .minus(fraction([4, span.sag, a, b], [a + b, a + b]))
    .minus(ground_at(ground, place))
  link = radio else return floor(wire.numerator.shl(fine_bits), wire.denominator)

  rest = wire.minus(fraction([a, b], [200_000, link.earth_radius_km]))
  square = floor(
    product([-10_800, a, b]).mul(rest.denominator.shl(fine_bits).pow(2)),
    product([link.megahertz, a + b]),
  ).neg()
  root = square.magnitude.sqrt().to_integer()
  zone = if root.mul(root) == square { root } else { root.add_int(1) }
  floor(rest.numerator.shl(fine_bits).sub(zone), rest.denominator)
}

pub fn clearance(span: Span, radio: Radio?, ground: Profile, place: Int) -> Int {
  fine = fine_clearance(span, radio, ground, place)
  floor(fine, Integer.from_int(1).shl(fine_bits)).to_int() else panic("it fits")
}

// A short span, and ground that covers it.
pub data Scene { span: Span, radio: Radio?, ground: Profile }

// Scenes are drawn small, so that ties and places that just clear are common.
pub type Small = Int where -8 <= it <= 8
pub type Gap = Int where 1 <= it <= 12
pub type Survey = List<(Gap, Small)> where 1 <= it.size <= 6
pub type Link = wire | low_band | high_band | far_band | small_earth | flat_earth

pub data Sketch {
  survey: Survey,
  margins: (Gap, Gap),  // how far the survey goes beyond the supports, plus one
  supports: (Small, Small),
  has_heights: Bool,  // whether those are heights, with their signs dropped, or elevations
  sag: Small,
  link: Link,
  is_huge: Bool,  // whether it's blown up to numbers of 18 digits
}

pub fn Sketch.scene(self) -> Scene {
  unit = if @is_huge { max_centimetres / 8 } else { 1 }
  var points: List<Point> = [Point { distance: -5, elevation: 0 }]
  for (gap, elevation) in @survey {
    points.push(Point {
      distance: points[points.size - 1].distance + gap,
      elevation: elevation * unit,
    })
  }

  last = points.size - 1
  (from, to) = (points[0].distance, points[last].distance)
  reach = if @is_huge { max_centimetres / 12 } else { 1 }
  points[0].distance -= (@margins.0 - 1) * reach
  points[last].distance += (@margins.1 - 1) * reach
  Scene {
    span: Span {
      start: @support(from, @supports.0 * unit),
      end: @support(to, @supports.1 * unit),
      sag: @sag.abs() * unit,
    },
    radio: radio_for(@link),
    ground: Profile.of(points) else panic("the samples are in order"),
  }
}

fn Sketch.support(self, distance: Int, level: Int) -> Support {
  Support { distance, level: if @has_heights { :height(level.abs()) } else { :elevation(level) } }
}

fn radio_for(link: Link) -> Radio? {
  match link {
    :wire => none
    :low_band => Radio { megahertz: 1, earth_radius_km: 8495 }
    :high_band => Radio { megahertz: 10_800, earth_radius_km: 8495 }
    :far_band => Radio { megahertz: max_centimetres, earth_radius_km: 1 }
    :small_earth => Radio { megahertz: 2700, earth_radius_km: 1 }
    :flat_earth => Radio { megahertz: 300, earth_radius_km: max_centimetres }
  }
}

// The first place from `from` to `to` where the unrounded clearance is least.
pub fn lowest_place(span: Span, radio: Radio?, ground: Profile, from: Int, to: Int) -> Int {
  var lowest = from, least = fine_clearance(span, radio, ground, from)
  for place in from + 1..=to {
    here = fine_clearance(span, radio, ground, place)
    if here.compare(least) < 0 {
      lowest = place
      least = here
    }
  }

  lowest
}
