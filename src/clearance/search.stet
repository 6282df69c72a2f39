// Bisects a stretch. Exact tests are slow, so floating point suggests where to try them first. A
// wrong suggestion only costs time.
part of clearance

// What a place may be.
type Goal = rising | clear(Need) | short(Need)

spec fn Stretch.is_goal(self, place: Int, goal: Goal) -> Bool {
  match goal {
    :rising => @trend(place) >= 0
    :clear(need) => @is_clear(place, need)
    :short(need) => not @is_clear(place, need)
  }
}

fn Stretch.meets(self, place: Centimetres, goal: Goal) -> Bool {
  require @from <= place <= @to

  claim result == @is_goal(place, goal)

  match goal {
    :rising => @is_rising(place)
    :clear(need) => @clears(place, need)
    :short(need) => not @clears(place, need)
  }
}

// Returns a place that meets the goal, just after one that doesn't.
fn Stretch.boundary(self, from: Centimetres, to: Centimetres, goal: Goal) -> Centimetres {
  require @from <= from < to <= @to
  proved require not @is_goal(from, goal), @is_goal(to, goal)

  claim from < result <= to and not @is_goal(result - 1, goal) and @is_goal(result, goal)

  @boundary_near(@curve().boundary(from, to, goal), from, to, goal)
}

fn Stretch.boundary_near(
  self,
  guess: Centimetres,
  from: Centimetres,
  to: Centimetres,
  goal: Goal,
) -> Centimetres {
  require @from <= from < to <= @to
  proved require not @is_goal(from, goal), @is_goal(to, goal)

  claim from < result <= to and not @is_goal(result - 1, goal) and @is_goal(result, goal)

  var before = from, after = to
  for place in [guess, guess - 1, guess + 1, guess - 2] {
    invariant from <= before < after <= to and not @is_goal(before, goal) and @is_goal(after, goal)

    if not (before < place < after) { continue }
    if @meets(place, goal) { after = place } else { before = place }
  }

  while after - before > 1 {
    invariant from <= before < after <= to and not @is_goal(before, goal) and @is_goal(after, goal)

    middle = before + (after - before) / 2
    if @meets(middle, goal) { after = middle } else { before = middle }
  }

  after
}

// A stretch's clearance is about base + tilt × a - bend × a × b - √(zone × a × b).
data Curve { start: Centimetres, length: F64, base: F64, tilt: F64, bend: F64, zone: F64 }

fn Top.fraction(self) -> F64 { F64(@remainder) / F64(@divisor) }

fn Stretch.curve(self) -> Curve {
  length = F64(@span.length())
  grade = F64(@incline.rise) / F64(@incline.run)
  (bulge, zone) = if @radio is some(radio) {
    (
      1.0 / (F64(bulge_factor) * F64(radio.earth_radius_km)),
      F64(zone_factor) / (F64(radio.megahertz) * length),
    )
  } else {
    (0.0, 0.0)
  }

  Curve {
    start: @span.start.distance,
    length,
    base: F64(@start.whole - @incline.sample.elevation)
      + @start.fraction()
      - grade * F64(@span.start.distance - @incline.sample.distance),
    tilt: (F64(@end.whole - @start.whole) + @end.fraction() - @start.fraction()) / length - grade,
    bend: 4.0 * F64(@span.sag) / (length * length) + bulge,
    zone,
  }
}

fn Curve.boundary(self, from: Centimetres, to: Centimetres, goal: Goal) -> Centimetres {
  var before = from, after = to
  while after - before > 1 {
    middle = before + (after - before) / 2
    is_met = match goal {
      :rising => @is_rising(middle)
      :clear(need) => @clears(middle, need)
      :short(need) => not @clears(middle, need)
    }

    if is_met { after = middle } else { before = middle }
  }

  after
}

fn Curve.clears(self, place: Centimetres, threshold: Clearance) -> Bool {
  a = F64(place - @start)
  b = @length - a
  room = @base - F64(threshold) + (@tilt - @bend * b) * a
  room * room.abs() >= @zone * a * b
}

fn Curve.is_rising(self, place: Centimetres) -> Bool {
  a = F64(place - @start)
  b = @length - a
  slope = @tilt - @bend * (b - a)
  4.0 * a * b * slope * slope.abs() >= @zone * (b - a) * (b - a).abs()
}
