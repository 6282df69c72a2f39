// Bisects a stretch. Exact tests are slow, so floating point suggests where to try them first. A
// wrong suggestion only costs time.
part of clearance

// Given that `is_past` is false at `from` and true at `to`, returns a place where it becomes true.
// `seems_past` is a quick approximation of it.
inline fn boundary(
  from: Centimetres,
  to: Centimetres,
  seems_past: fn(Centimetres) -> Bool,
  is_past: fn(Centimetres) -> Bool,
) -> Centimetres {
  guess = bisect(from, to, seems_past)
  var before = from, after = to
  for place in [guess, guess - 1, guess + 1, guess - 2] {
    if not (before < place < after) { continue }
    if is_past(place) { after = place } else { before = place }
  }

  bisect(before, after, is_past)
}

inline fn bisect(
  from: Centimetres,
  to: Centimetres,
  is_past: fn(Centimetres) -> Bool,
) -> Centimetres {
  var before = from, after = to
  while after - before > 1 {
    middle = before + (after - before) / 2
    if is_past(middle) { after = middle } else { before = middle }
  }

  after
}

// A stretch's clearance is about height + tilt × a - bend × a × b - √(zone × a × b).
data Curve { start: Centimetres, length: F64, height: F64, tilt: F64, bend: F64, zone: F64 }

fn Stretch.curve(self) -> Curve {
  length = F64(@span.length())
  grade = F64(@incline.rise) / F64(@incline.run)
  (bulge, zone) = if @radio is some(radio) {
    (1.0 / (200_000.0 * F64(radio.earth_radius_km)), 10_800.0 / (F64(radio.megahertz) * length))
  } else {
    (0.0, 0.0)
  }

  Curve {
    start: @span.start.distance,
    length,
    height: F64(@span.start.elevation - @incline.sample.elevation)
      - grade * F64(@span.start.distance - @incline.sample.distance),
    tilt: F64(@span.end.elevation - @span.start.elevation) / length - grade,
    bend: 4.0 * F64(@span.sag) / (length * length) + bulge,
    zone,
  }
}

fn Curve.clears(self, place: Centimetres, height: Clearance) -> Bool {
  a = F64(place - @start)
  b = @length - a
  room = @height - F64(height) + (@tilt - @bend * b) * a
  room * room.abs() >= @zone * a * b
}

fn Curve.is_rising(self, place: Centimetres) -> Bool {
  a = F64(place - @start)
  b = @length - a
  slope = @tilt - @bend * (b - a)
  4.0 * a * b * slope * slope.abs() >= @zone * (b - a) * (b - a).abs()
}
