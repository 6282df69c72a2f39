// Why a stretch's whole-number arithmetic gives the true clearance.
part of clearance

spec fn Incline.elevation_at(self, place: Int) -> Fraction {
  Fraction {
    numerator: @sample.elevation * @run + @rise * (place - @sample.distance),
    denominator: @run,
  }
}

spec fn Top.elevation(self) -> Fraction {
  Fraction { numerator: @whole * @divisor + @remainder, denominator: @divisor }
}

spec fn Stretch.elevations_at(self, place: Int) -> Elevations {
  Elevations {
    start: @start.elevation(),
    end: @end.elevation(),
    ground: @incline.elevation_at(place),
  }
}

spec fn Stretch.is_clear(self, place: Int, threshold: Int) -> Bool {
  clears_over(@span, @radio, @elevations_at(place), place, threshold)
}

spec fn Stretch.lies_on(self, ground: Profile) -> Bool {
  every place in @from..@to + 1 { elevations_at(@span, ground, place) == @elevations_at(place) }
}

spec fn Stretch.length(self) -> Int { @span.end.distance - @span.start.distance }

spec fn Stretch.side_product(self, place: Int) -> Int {
  (place - @span.start.distance) * (@span.end.distance - place)
}

spec fn Stretch.exact_without_fractions(self, wire: Int, ground: Int, bulge: Int) -> Int {
  square = @length() * @length()
  flat = wire * @incline.run - ground * square
  radio = @radio else return flat
  flat * radio.earth_radius_km * bulge_factor - square * @incline.run * bulge
}

spec fn Stretch.exact_fractions(self, start_weight: Int, end_weight: Int) -> Int {
  remainders =
    @start.remainder * @end.divisor * start_weight + @end.remainder * @start.divisor * end_weight
  @exact_without_fractions(remainders, 0, 0)
}

spec fn Stretch.exact_sum(
  self,
  wire: Int,
  start_weight: Int,
  end_weight: Int,
  ground: Int,
  bulge: Int,
) -> Int {
  @exact_without_fractions(wire, ground, bulge) * @start.divisor * @end.divisor
    + @exact_fractions(start_weight, end_weight)
}

// A wire of L², with no other term, stands for a centimetre.
spec fn Stretch.exact_scale(self) -> Int { @exact_sum(@length() * @length(), 0, 0, 0, 0) }

spec fn Stretch.exact_room(self, place: Int, threshold: Int) -> Int {
  (a, b) = (place - @span.start.distance, @span.end.distance - place)
  chord = (@start.whole - threshold) * b + (@end.whole - threshold) * a
  wire = chord * @length() - @span.sag * 4 * (a * b)
  @exact_sum(wire, b * @length(), a * @length(), @incline.elevation_at(place).numerator, a * b)
}

// Whether room ≥ √(square / divisor).
spec fn exceeds_root(room: Int, square: Int, divisor: Int) -> Bool {
  room >= 0 and room * room * divisor >= square
}

// The zone is √(zone_weight × a × b / zone_divisor), in the units of `scaled_sum`.
spec fn Stretch.zone_weight(self) -> Int {
  if @radio is none { 0 } else { @exact_scale() * @exact_scale() * zone_factor }
}

spec fn Stretch.zone_divisor(self) -> Int {
  if @radio is some(radio) { radio.megahertz * @length() } else { 1 }
}

proof fn clear_by_room(stretch: Stretch, place: Int, threshold: Int) {
  claim stretch.is_clear(place, threshold) == exceeds_root(
    stretch.exact_room(place, threshold),
    stretch.zone_weight() * stretch.side_product(place),
    stretch.zone_divisor(),
  )

  room = headroom(stretch.span, stretch.radio, stretch.elevations_at(place), place, threshold)
  zone = zone_squared(stretch.span, stretch.radio, place)
  prove room.numerator == stretch.exact_room(place, threshold) by { cases stretch.radio is none }
  prove room.denominator == stretch.exact_scale() by { cases stretch.radio is none }
  prove zone.denominator == stretch.zone_divisor()
  prove zone.numerator * room.denominator * room.denominator
    == stretch.zone_weight() * stretch.side_product(place)
  prove stretch.is_clear(place, threshold) == room.reaches_root(zone)
}

proof fn room_by_threshold(stretch: Stretch, place: Int, threshold: Int) {
  claim stretch.exact_scale() > 0
  claim stretch.exact_room(place, threshold)
    == stretch.exact_room(place, 0) - threshold * stretch.exact_scale()
}

proof fn more_room_exceeds(room: Int, more: Int, square: Int, divisor: Int) {
  require exceeds_root(room, square, divisor), room <= more, divisor > 0
  claim exceeds_root(more, square, divisor)
}

// With `zone` the root of square / divisor, rounded down, a room of zone + 1 is enough, and one
// that's less than `zone` isn't.
proof fn root_brackets(room: Int, scale: Int, zone: Int, square: Int, divisor: Int) {
  require scale > 0, zone >= 0, divisor > 0
  require zone * zone * divisor <= square < (zone + 1) * (zone + 1) * divisor
  claim if room >= (zone + 1) * scale { exceeds_root(room, scale * scale * square, divisor) }
  claim if room < zone * scale { not exceeds_root(room, scale * scale * square, divisor) }

  if room >= (zone + 1) * scale {
    mul_monotonic(square, (zone + 1) * (zone + 1) * divisor, scale * scale)
    more_room_exceeds((zone + 1) * scale, room, scale * scale * square, divisor)
  } else if 0 <= room < zone * scale {
    mul_monotonic(zone * zone * divisor, square, scale * scale)
    prove room * room < (zone * scale) * (zone * scale)
    prove room * room * divisor < (zone * scale) * (zone * scale) * divisor
  }
}

proof fn estimate_is_close(stretch: Stretch, place: Int, whole: Int, zone: Int) {
  require whole * stretch.exact_scale()
    <= stretch.exact_room(place, 0)
    < (whole + 1) * stretch.exact_scale()
  require stretch.radio is not none, zone >= 0
  require zone * zone * stretch.zone_divisor() <= stretch.side_product(place) * zone_factor
  require stretch.side_product(place) * zone_factor
    < (zone + 1) * (zone + 1) * stretch.zone_divisor()
  claim stretch.is_clear(place, whole - zone - 1)
  claim not stretch.is_clear(place, whole - zone + 1)

  (scale, square) = (stretch.exact_scale(), stretch.side_product(place) * zone_factor)
  (low, high) = (whole - zone - 1, whole - zone + 1)
  clear_by_room(stretch, place, low)
  room_by_threshold(stretch, place, low)
  root_brackets(stretch.exact_room(place, low), scale, zone, square, stretch.zone_divisor())
  clear_by_room(stretch, place, high)
  room_by_threshold(stretch, place, high)
  root_brackets(stretch.exact_room(place, high), scale, zone, square, stretch.zone_divisor())
}
