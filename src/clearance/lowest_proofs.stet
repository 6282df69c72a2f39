// Why no place on a stretch is lower, in the direction in which the clearance is rising.
part of clearance

// The derivatives of `side_product` and `exact_room`.
spec fn Stretch.side_slope(self, place: Int) -> Int {
  (@span.end.distance - place) - (place - @span.start.distance)
}

spec fn Stretch.room_slope(self, place: Int) -> Int {
  climb = (@end.whole - @start.whole) * @length()
  wire = climb - @span.sag * 4 * @side_slope(place)
  @exact_sum(wire, -@length(), @length(), @incline.rise, @side_slope(place))
}

spec fn signed_squared(number: Int) -> Int {
  if number < 0 { -(number * number) } else { number * number }
}

// Not negative if a room with this slope grows as fast as √(weight × sides / divisor).
spec fn lead(slope: Int, sides: Int, side_slope: Int, weight: Int, divisor: Int) -> Int {
  4 * signed_squared(slope) * sides * divisor - weight * signed_squared(side_slope)
}

// This has the sign of the clearance's derivative.
spec fn Stretch.trend(self, place: Int) -> Int {
  opaque

  if @radio is none { return @room_slope(place) }
  lead(
    @room_slope(place),
    @side_product(place),
    @side_slope(place),
    @zone_weight(),
    @zone_divisor(),
  )
}

// The room is never below its tangent, and a × b is never above its own.
proof fn tangents(stretch: Stretch, place: Int, other: Int, threshold: Int) {
  claim stretch.exact_room(other, threshold)
    >= stretch.exact_room(place, threshold) + stretch.room_slope(place) * (other - place)
  claim stretch.side_product(other)
    <= stretch.side_product(place) + stretch.side_slope(place) * (other - place)

  step = other - place
  bend = stretch.exact_sum(4 * stretch.span.sag, 0, 0, 0, -1)
  prove bend >= 0
  prove stretch.exact_room(other, threshold)
      == stretch.exact_room(place, threshold)
        + stretch.room_slope(place) * step
        + bend * (step * step) by {
    cases stretch.radio is none
  }

  mul_nonnegative(bend, step * step)
}

proof fn root_order(small: Int, large: Int) {
  require small * small <= large * large, large >= 0
  claim small <= large
}

proof fn cancel(small: Int, large: Int, factor: Int) {
  require small * factor <= large * factor, factor > 0
  claim small <= large
}

// In these two, the room changes by `gain` or `loss`, and the square under the root by `change`.
proof fn gain_keeps_up(room: Int, square: Int, divisor: Int, gain: Int, change: Int) {
  require exceeds_root(room, square, divisor), divisor > 0, gain >= 0
  require change <= 0 or change * change <= 4 * gain * gain * square * divisor
  claim exceeds_root(room + gain, square + change, divisor)

  cross = 2 * room * gain * divisor
  prove cross >= 0
  if change > 0 {
    mul_monotonic(square, room * room * divisor, 4 * gain * gain * divisor)
    root_order(change, cross)
  }

  prove (room + gain) * (room + gain) * divisor >= room * room * divisor + cross
}

proof fn loss_keeps_up(room: Int, square: Int, divisor: Int, loss: Int, change: Int) {
  require exceeds_root(room, square, divisor), divisor > 0, loss > 0, 0 < change <= square
  require change * change >= 4 * loss * loss * square * divisor
  claim exceeds_root(room - loss, square - change, divisor)

  unit = loss * loss * divisor
  prove unit > 0
  mul_monotonic(change, square, change)
  cancel(4 * unit, change, square)
  cancel((2 * loss) * (2 * loss), room * room, divisor)
  root_order(2 * loss, room)

  cross = 2 * room * loss * divisor
  left = (room - loss) * (room - loss) * divisor
  prove left == room * room * divisor - cross + unit
  if change < cross {
    (small, large) = (change - 2 * unit, cross - 2 * unit)
    prove small * small <= large * large
    prove large * large == left * (4 * unit)
    prove (square - change) * (4 * unit) <= small * small
    cancel(square - change, left, 4 * unit)
  }
}

// A room that exceeds the root, and grows as fast, still exceeds it a step along both tangents.
proof fn lead_keeps_up(
  room: Int,
  slope: Int,
  sides: Int,
  side_slope: Int,
  weight: Int,
  divisor: Int,
  step: Int,
) {
  require exceeds_root(room, weight * sides, divisor), weight > 0, divisor > 0, step > 0
  require sides > 0, sides + side_slope * step >= 0
  require lead(slope, sides, side_slope, weight, divisor) >= 0
  claim exceeds_root(room + slope * step, weight * (sides + side_slope * step), divisor)

  (gain, change, square) = (slope * step, weight * side_slope * step, weight * sides)
  (ours, theirs) = (4 * slope * slope * sides * divisor, weight * side_slope * side_slope)
  factor = weight * step * step
  prove factor > 0
  prove ours * factor == 4 * gain * gain * square * divisor and theirs * factor == change * change
  prove square + change == weight * (sides + side_slope * step) and square + change >= 0
  if slope >= 0 {
    if side_slope > 0 { mul_monotonic(theirs, ours, factor) } else { prove change <= 0 }
    gain_keeps_up(room, square, divisor, gain, change)
  } else {
    prove ours > 0
    prove side_slope < 0 and ours <= theirs
    prove change < 0 and gain < 0
    mul_monotonic(ours, theirs, factor)
    loss_keeps_up(room, square, divisor, -gain, -change)
  }
}

proof fn clears_uphill(stretch: Stretch, place: Int, other: Int, threshold: Int) {
  require stretch.from <= place <= stretch.to, stretch.from <= other <= stretch.to
  require if stretch.trend(place) >= 0 { place < other } else { other < place }
  require stretch.is_clear(place, threshold)
  claim stretch.is_clear(other, threshold)

  clear_by_room(stretch, place, threshold)
  clear_by_room(stretch, other, threshold)
  tangents(stretch, place, other, threshold)
  (room, slope) = (stretch.exact_room(place, threshold), stretch.room_slope(place))
  (sides, side_slope) = (stretch.side_product(place), stretch.side_slope(place))
  (weight, divisor) = (stretch.zone_weight(), stretch.zone_divisor())
  (other_room, other_sides) = (stretch.exact_room(other, threshold), stretch.side_product(other))
  prove divisor > 0
  if stretch.radio is none {
    prove stretch.trend(place) == slope
    prove slope * (other - place) >= 0
    prove weight == 0
    more_room_exceeds(room, other_room, 0, divisor)
  } else {
    room_by_threshold(stretch, place, threshold)
    prove weight > 0
    prove sides >= 0 and other_sides >= 0
    prove sides > 0 or side_slope != 0
    prove stretch.trend(place) == lead(slope, sides, side_slope, weight, divisor)
    exceeds_uphill(
      room,
      slope,
      sides,
      side_slope,
      weight,
      divisor,
      other - place,
      other_room,
      other_sides,
    )
  }
}

proof fn exceeds_uphill(
  room: Int,
  slope: Int,
  sides: Int,
  side_slope: Int,
  weight: Int,
  divisor: Int,
  step: Int,
  other_room: Int,
  other_sides: Int,
) {
  require exceeds_root(room, weight * sides, divisor), weight > 0, divisor > 0
  require sides >= 0, sides > 0 or side_slope != 0
  require if lead(slope, sides, side_slope, weight, divisor) >= 0 { step > 0 } else { step < 0 }
  require other_room >= room + slope * step, 0 <= other_sides <= sides + side_slope * step
  claim exceeds_root(other_room, weight * other_sides, divisor)

  // At a support, the way uphill leads off the span.
  prove sides > 0 by { cases side_slope > 0 }

  if step > 0 {
    lead_keeps_up(room, slope, sides, side_slope, weight, divisor, step)
  } else {
    prove lead(-slope, sides, -side_slope, weight, divisor)
      == -lead(slope, sides, side_slope, weight, divisor)
    lead_keeps_up(room, -slope, sides, -side_slope, weight, divisor, -step)
  }

  mul_monotonic(other_sides, sides + side_slope * step, weight)
  more_room_exceeds(room + slope * step, other_room, weight * other_sides, divisor)
}

spec fn Stretch.is_clear_between(self, from: Int, to: Int, threshold: Int) -> Bool {
  every place in from..to + 1 { @is_clear(place, threshold) }
}

// A place that clears a threshold vouches for all those uphill from it.
proof fn all_clear_uphill(stretch: Stretch, place: Int, threshold: Int) {
  require stretch.from <= place <= stretch.to, stretch.is_clear(place, threshold)
  claim if stretch.trend(place) >= 0 {
    stretch.is_clear_between(place, stretch.to, threshold)
  } else {
    stretch.is_clear_between(stretch.from, place, threshold)
  }

  if stretch.trend(place) >= 0 {
    prove every other in place + 1..stretch.to + 1 { stretch.is_clear(other, threshold) } by {
      clears_uphill(stretch, place, other, threshold)
    }
  } else {
    prove every other in stretch.from..place { stretch.is_clear(other, threshold) } by {
      clears_uphill(stretch, place, other, threshold)
    }
  }
}

// A clear place has only clear ones on one side of it, so it can't lie between two that are short.
proof fn only_breach(stretch: Stretch, from: Int, to: Int, need: Int) {
  require stretch.from <= from <= to <= stretch.to
  require not stretch.is_clear(from, need), not stretch.is_clear(to, need)
  require from == stretch.from or stretch.is_clear(from - 1, need)
  require to == stretch.to or stretch.is_clear(to + 1, need)
  claim every place in stretch.from..stretch.to + 1 {
    stretch.is_clear(place, need) != (from <= place <= to)
  }

  if from > stretch.from { all_clear_uphill(stretch, from - 1, need) }
  if to < stretch.to { all_clear_uphill(stretch, to + 1, need) }
  prove every place in from..to + 1 { not stretch.is_clear(place, need) } by {
    if stretch.is_clear(place, need) { all_clear_uphill(stretch, place, need) }
  }
}
