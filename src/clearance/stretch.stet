// Works out the clearance at one place, exactly. All of it but the Fresnel zone is a fraction, and
// the zone is a square root, so it's compared by squaring.
part of clearance

// The earth's bulge is a × b / its diameter, which in centimetres is this times its radius in km.
const bulge_factor = 2 * 100_000

// The first Fresnel zone is √(wavelength × a × b / L), where the wavelength in centimetres is taken
// as 30,000 / MHZ. A link has to clear 60% of the zone, and that's squared to go under the root.
const zone_factor = 30_000 * 60 * 60 / (100 * 100)

// The ground from a sample up to, but not including, the next.
data Incline { sample: Point, rise: Rise, run: Run }
type Rise = Int where -2 * max_centimetres <= it <= 2 * max_centimetres
type Run = Int where 1 <= it <= 2 * max_centimetres

fn incline_at(ground: Profile, distance: Centimetres) -> Incline {
  require ground.reaches(distance, distance)

  claim result.sample.distance <= distance < result.sample.distance + result.run
  claim every place in distance..result.sample.distance + result.run {
    ground_at(ground.points, place) == result.elevation_at(place)
  }

  index = ground.points.partition_point(point => point.distance <= distance)
  sample = ground.points[index - 1]

  // The last sample's incline is only used at that sample, so any rise would do.
  next = ground.points.get(index) else return Incline { sample, rise: 0, run: 1 }
  Incline { sample, rise: next.elevation - sample.elevation, run: next.distance - sample.distance }
}

// The ground's elevation at this place, times the run.
fn Incline.scaled_elevation(self, place: Centimetres) -> i128 {
  claim result == @elevation_at(place).numerator

  i128(@sample.elevation) * @run + i128(@rise) * (place - @sample.distance)
}

// The elevation of a support's top is whole + remainder / divisor. The ground under it is seldom at
// a whole centimetre, and rounding that either way would change which places are short.
data Top { whole: Elevation, remainder: Int, divisor: Run } where 0 <= remainder < divisor
type Elevation = Int where -max_centimetres <= it <= 2 * max_centimetres

fn top_of(support: Support, ground: Profile) -> Top {
  require can_stand(support, ground)

  claim result.elevation() == top_elevation(support, ground)

  match support.level {
    :elevation(elevation) => Top { whole: elevation, remainder: 0, divisor: 1 }
    :height(height) => {
      incline = incline_at(ground, support.distance)
      scaled = incline.scaled_elevation(support.distance)
      foot = Centimetres.of(scaled.floor_div(incline.run)) else panic("it's between two samples")
      remainder = Int(scaled.floor_mod(incline.run))
      Top { whole: foot + height, remainder, divisor: incline.run }
    }
  }
}

// Some of a span's places, over ground that's straight. Both ends are included.
data Stretch {
  span: Span,
  start: Top,
  end: Top,
  radio: Radio?,
  incline: Incline,
  from: Centimetres,
  to: Centimetres,
}
  where span.start.distance <= from <= to <= span.end.distance,
    incline.sample.distance <= from,
    to < incline.sample.distance + incline.run

// The longest stretch that starts at `from`, and doesn't go past `limit`.
fn stretch_from(
  span: Span,
  radio: Radio?,
  ground: Profile,
  from: Centimetres,
  limit: Centimetres,
) -> Stretch {
  require span.start.distance <= from <= limit <= span.end.distance
  require can_measure(span, ground, from, limit)

  claim result.span == span and result.radio == radio and result.from == from and result.to <= limit
  claim result.lies_on(ground)

  incline = incline_at(ground, from)
  to = min(limit, incline.sample.distance + incline.run - 1)
  (start, end) = (top_of(span.start, ground), top_of(span.end, ground))
  Stretch { span, start, end, radio, incline, from, to }
}

type Side = Int where 0 <= it <= max_span

// The distances from this place to the two supports.
fn Stretch.sides(self, place: Centimetres) -> (Side, Side) {
  require @from <= place <= @to

  (place - @span.start.distance, @span.end.distance - place)
}

// Before the Fresnel zone, both the clearance and its slope are a sum of this form:
//
//     (wire + start_weight × start's fraction + end_weight × end's fraction) / L²
//       - ground / run
//       - bulge / (bulge_factor × KM)
//
// A top's fraction is its remainder / divisor, and there's no bulge without a radio. This returns
// the sum times `scale`, which makes it a whole number.
fn Stretch.scaled_sum(
  self,
  wire: i128,
  start_weight: Int,
  end_weight: Int,
  ground: i128,
  bulge: Int,
) -> Integer {
  claim result.value() == @exact_sum(wire, start_weight, end_weight, ground, bulge)

  partial = @sum_without_fractions(wire, ground, bulge)
  if @has_whole_tops() { return partial }
  @times_top_divisors(partial).add(@sum_of_fractions(start_weight, end_weight))
}

// The product of all the divisors in `scaled_sum`, which is what a centimetre is in its units.
fn Stretch.scale(self) -> Integer {
  claim result.value() == @exact_scale()

  square = @span.length() * @span.length()
  partial = @times_bulge_divisor(Integer.from_i128(i128(square) * @incline.run))
  if @has_whole_tops() { partial } else { @times_top_divisors(partial) }
}

// Whole tops have no fractions to add, and divisors of 1. Every line of elevations has them, and
// large numbers are slow, so that work is skipped.
fn Stretch.has_whole_tops(self) -> Bool { @start.divisor == 1 and @end.divisor == 1 }

// The wire, the ground and the bulge, times every divisor but the tops'.
fn Stretch.sum_without_fractions(self, wire: i128, ground: i128, bulge: Int) -> Integer {
  claim result.value() == @exact_without_fractions(wire, ground, bulge)

  square = @span.length() * @span.length()
  flat =
    Integer.from_i128(wire).mul_int(@incline.run).sub(Integer.from_i128(ground).mul_int(square))
  if @radio is none { return flat }
  @times_bulge_divisor(flat).sub(Integer.from_i128(i128(square) * @incline.run).mul_int(bulge))
}

// The tops' weighted fractions, times every divisor.
fn Stretch.sum_of_fractions(self, start_weight: Int, end_weight: Int) -> Integer {
  claim result.value() == @exact_fractions(start_weight, end_weight)

  start = Integer.from_i128(i128(@start.remainder) * @end.divisor).mul_int(start_weight)
  end = Integer.from_i128(i128(@end.remainder) * @start.divisor).mul_int(end_weight)
  @times_bulge_divisor(start.add(end).mul_int(@incline.run))
}

fn Stretch.times_top_divisors(self, number: Integer) -> Integer {
  number.mul_int(@start.divisor).mul_int(@end.divisor)
}

fn Stretch.times_bulge_divisor(self, take number: Integer) -> Integer {
  radio = @radio else return number
  number.mul_int(radio.earth_radius_km).mul_int(bulge_factor)
}

// The wire's elevation less this threshold, times L², leaving out the tops' fractions.
fn Stretch.wire_above(self, a: Side, b: Side, threshold: Clearance) -> i128 {
  claim result
    == ((@start.whole - threshold) * b + (@end.whole - threshold) * a) * (a + b)
      - @span.sag * 4 * (a * b)

  i128(@start.whole - threshold) * (b * (a + b))
    + i128(@end.whole - threshold) * (a * (a + b))
    - i128(@span.sag * 4) * (a * b)
}

// How far the clearance exceeds this threshold, before the Fresnel zone, times `scale`.
fn Stretch.room(self, place: Centimetres, threshold: Clearance) -> Integer {
  require @from <= place <= @to

  claim result.value() == @exact_room(place, threshold)

  (a, b) = @sides(place)
  @scaled_sum(
    wire: @wire_above(a, b, threshold),
    start_weight: b * @span.length(),
    end_weight: a * @span.length(),
    ground: @incline.scaled_elevation(place),
    bulge: a * b,
  )
}

// Whether the unrounded clearance is at least this threshold.
fn Stretch.clears(self, place: Centimetres, threshold: Clearance) -> Bool {
  require @from <= place <= @to

  claim result == @is_clear(place, threshold)

  proof clear_by_room(self, place, threshold)
  room = @room(place, threshold)
  if is_negative(room) { return false }
  radio = @radio else return true
  (a, b) = @sides(place)
  scale = @scale()
  room_square = room.mul(room).mul_int(radio.megahertz).mul_int(@span.length())
  zone_square = scale.mul(scale).mul_int(zone_factor).mul_int(a * b)
  prove @zone_divisor() == radio.megahertz * @length() and @side_product(place) == a * b
  prove @zone_weight() == scale.value() * scale.value() * zone_factor
  prove room_square.value()
    == @exact_room(place, threshold) * @exact_room(place, threshold) * @zone_divisor()
  prove zone_square.value() == @zone_weight() * @side_product(place)
  room_square.compare(zone_square) >= 0
}

// The clearance, rounded down.
fn Stretch.clearance(self, place: Centimetres) -> Clearance {
  require @from <= place <= @to

  claim @is_clear(place, result) and not @is_clear(place, result + 1)

  division = @room(place, 0).div_rem_floor(@scale()) else panic("the scale is positive")
  whole = division.quotient.to_int() else panic("a clearance fits in an Int")
  proof room_by_threshold(self, place, whole)
  proof room_by_threshold(self, place, whole + 1)
  prove whole * @exact_scale() <= @exact_room(place, 0) < (whole + 1) * @exact_scale()
  proof clear_by_room(self, place, whole)
  proof clear_by_room(self, place, whole + 1)
  radio = @radio else return to_clearance(whole)

  // With both parts rounded down, their difference is right or a centimetre too high.
  (a, b) = @sides(place)
  zone = Int(i128(a * b) * zone_factor / (i128(radio.megahertz) * @span.length())).isqrt()
  proof estimate_is_close(self, place, whole, zone)
  estimate = to_clearance(i128(whole) - zone)
  if @clears(place, estimate) { estimate } else { to_clearance(estimate - 1) }
}

fn to_clearance(number: i128) -> Clearance {
  Clearance.of(number) else panic("a clearance is within four times the range of an elevation")
}

fn is_negative(number: Integer) -> Bool {
  claim result == (number.value() < 0)

  number.compare(Integer.from_int(0)) < 0
}
