// What follows from the rules, for the people who give their supports by height.
part of clearance

// A height is never taken for an elevation: wherever the support stands, and however high the
// ground is there, the clearance at the support is just its height.
pub proof fn clears_own_height(
  span: Span,
  radio: Radio?,
  ground: Profile,
  support: Support,
  height: Height,
  need: Int,
) {
  require support == span.start or support == span.end, support.level == :height(height)
  claim is_clear(span, radio, ground, support.distance, need) == (need <= height)

  given = elevations_at(span, ground, support.distance)
  headroom_by_threshold(span, radio, given, support.distance, height, need)
  headroom_at_support(span, radio, given, support.distance, height)
}

proof fn headroom_at_support(
  span: Span,
  radio: Radio?,
  given: Elevations,
  place: Int,
  height: Int,
) {
  require place == span.start.distance or place == span.end.distance
  require (if place == span.start.distance { given.start } else { given.end }) == Fraction {
    ..given.ground,
    numerator: given.ground.numerator + height * given.ground.denominator,
  }

  claim headroom(span, radio, given, place, height).numerator == 0 by {
    cases place == span.start.distance
  }
}

// A span's `was` is the least that its row has when the earlier survey is the one that's checked.
pub proof fn was_is_earlier_least(
  span: Span,
  query: Query,
  ground: Profile,
  earlier: Profile,
  since: Profile?,
  row: Row,
  earlier_row: Row,
) {
  require not query.lists_breaches, covers(earlier, [span])
  require is_row_of(row, span, ground, earlier, query)
  require is_row_of(earlier_row, span, earlier, since, query)
  claim row.was == earlier_row.least.clearance

  Least { place, clearance } = earlier_row.least
  if row.was is some(was) {
    if was > clearance {
      given = elevations_at(span, earlier, place)
      clears_lower_threshold(span, query.radio, given, place, was, clearance + 1)
    }

    prove every other in row.from..row.to + 1 {
      if was < clearance { is_clear(span, query.radio, earlier, other, was + 1) }
    } by {
      given = elevations_at(span, earlier, other)
      clears_lower_threshold(span, query.radio, given, other, clearance, was + 1)
    }
  }
}

proof fn headroom_by_threshold(
  span: Span,
  radio: Radio?,
  given: Elevations,
  place: Int,
  threshold: Int,
  other: Int,
) {
  require given.start.denominator > 0, given.end.denominator > 0, given.ground.denominator > 0
  claim {
    room = headroom(span, radio, given, place, threshold)
    room.denominator > 0
      and headroom(span, radio, given, place, other) == Fraction {
        numerator: room.numerator + (threshold - other) * room.denominator,
        denominator: room.denominator,
      }
  } by {
    cases radio is none
  }
}

// A place that clears a threshold clears any lower one.
proof fn clears_lower_threshold(
  span: Span,
  radio: Radio?,
  given: Elevations,
  place: Int,
  threshold: Int,
  lower: Int,
) {
  require given.start.denominator > 0, given.end.denominator > 0, given.ground.denominator > 0
  require clears_over(span, radio, given, place, threshold), lower <= threshold
  claim clears_over(span, radio, given, place, lower)

  headroom_by_threshold(span, radio, given, place, threshold, lower)
  (room, zone) = (headroom(span, radio, given, place, threshold), zone_squared(span, radio, place))
  more = headroom(span, radio, given, place, lower)
  more_room_exceeds(
    room.numerator,
    more.numerator,
    zone.numerator * room.denominator * room.denominator,
    zone.denominator,
  )
}
