// Finds the lowest place on a stretch. The sag, the bulge and the Fresnel zone all curve the same
// way, so along a stretch the clearance can only fall and then rise, and bisection finds the turn.
part of clearance

data Spot { stretch: Stretch, place: Centimetres, clearance: Clearance }
  where stretch.from <= place <= stretch.to

// Whether the place clears every threshold up to this clearance, and none above it.
spec fn Spot.is_exact(self) -> Bool {
  every threshold: Int {
    @stretch.is_clear(@place, threshold) == (threshold <= @clearance)
  }
}

fn Stretch.spot(self, place: Centimetres) -> Spot {
  require @from <= place <= @to

  claim result.stretch == self and result.place == place
  claim result.is_exact()

  clearance = @clearance(place)
  spec given = @elevations_at(place)
  prove every threshold: Int { @is_clear(place, threshold) == (threshold <= clearance) } by {
    if threshold <= clearance {
      clears_lower_threshold(@span, @radio, given, place, clearance, threshold)
    } else if @is_clear(place, threshold) {
      clears_lower_threshold(@span, @radio, given, place, threshold, clearance + 1)
    }
  }

  Spot { stretch: self, place, clearance }
}

// The first place on a tie.
fn Stretch.lowest(self) -> Spot {
  claim result.stretch == self and result.is_exact()
  claim every threshold: Int {
    if threshold <= result.clearance { @is_clear_between(@from, @to, threshold) }
  }

  rises_throughout = @is_rising(@from)
  if rises_throughout or not @is_rising(@to) {
    end = @spot(if rises_throughout { @from } else { @to })
    prove every threshold: Int {
      if threshold <= end.clearance { @is_clear_between(@from, @to, threshold) }
    } by {
      all_clear_uphill(self, end.place, threshold)
    }

    return end
  }

  turn = @boundary(@from, @to, :rising)
  (before, after) = (@spot(turn - 1), @spot(turn))
  prove every threshold: Int {
    if threshold <= min(before.clearance, after.clearance) {
      @is_clear_between(@from, @to, threshold)
    }
  } by {
    all_clear_uphill(self, before.place, threshold)
    all_clear_uphill(self, after.place, threshold)
  }

  lower(before, after)
}

// Whether the derivative of the clearance is 0 or more.
fn Stretch.is_rising(self, place: Centimetres) -> Bool {
  require @from <= place <= @to

  claim result == (@trend(place) >= 0)

  (a, b) = @sides(place)
  climb = i128(@end.whole - @start.whole) * @span.length()
  slope = @scaled_sum(
    wire: climb - i128(@span.sag) * 4 * (b - a),
    start_weight: -@span.length(),
    end_weight: @span.length(),
    ground: @incline.rise,
    bulge: b - a,
  )
  prove slope.value() == @room_slope(place)
  radio = @radio else return not is_negative(slope)

  // The zone's derivative is (b - a) × √(zone_factor / (4 × a × b × MHZ × L)).
  growth = signed_square(slope).mul_int(4 * a * b).mul_int(radio.megahertz).mul_int(@span.length())
  zone_growth = signed_square(@scale().mul_int(b - a)).mul_int(zone_factor)
  proof room_by_threshold(self, place, 0)
  prove @side_slope(place) == b - a and @side_product(place) == a * b
  prove growth.value()
    == 4 * signed_squared(@room_slope(place)) * @side_product(place) * @zone_divisor()
  prove zone_growth.value() == @zone_weight() * signed_squared(b - a)
  prove @trend(place) == growth.value() - zone_growth.value()
  growth.compare(zone_growth) >= 0
}

// Unlike a square, this keeps any two numbers in their order.
fn signed_square(number: Integer) -> Integer {
  claim result.value() == signed_squared(number.value())

  number.mul(number.abs())
}

// Returns the first, unless the second's unrounded clearance is less.
fn lower(first: Spot, second: Spot) -> Spot {
  claim result == first or result == second
  claim result.clearance == min(first.clearance, second.clearance)

  if first.clearance != second.clearance {
    return if second.clearance < first.clearance { second } else { first }
  }

  if second.is_below(first) { second } else { first }
}

// Compares the unrounded clearances of two places on one span.
fn Spot.is_below(self, other: Spot) -> Bool {
  (scale, other_scale) = (@stretch.scale(), other.stretch.scale())
  gap = @room().mul(other_scale).sub(other.room().mul(scale))
  radio = @stretch.radio else return is_negative(gap)

  // Multiplying by MHZ × L as well leaves whole numbers under the zones' roots.
  divisor = Integer.from_int(radio.megahertz).mul_int(@stretch.span.length())
  scales = scale.mul(other_scale)
  weight = scales.mul(scales).mul(divisor).mul_int(zone_factor)
  is_below_roots(
    gap.mul(divisor),
    weight.mul_int(@side_product()),
    weight.mul_int(other.side_product()),
  )
}

fn Spot.room(self) -> Integer { @stretch.room(@place, 0) }

fn Spot.side_product(self) -> Int {
  (a, b) = @stretch.sides(@place)
  a * b
}

// Whether gap < √first - √second.
fn is_below_roots(gap: Integer, first: Integer, second: Integer) -> Bool {
  // Move the gap to the side where it's positive, and square both sides. That leaves one root.
  square = gap.mul(gap)
  excess = first.sub(second)
  if is_negative(gap) {
    square.mul(first).mul_int(-4).compare(signed_square(excess.add(square))) < 0
  } else {
    square.mul(second).mul_int(4).compare(signed_square(excess.sub(square))) < 0
  }
}
