// What clearance means, for the claims. These share no arithmetic with the code, and so spell out
// their own constants.
part of clearance

// The denominator is always positive.
spec data Fraction { numerator: Int, denominator: Int }

spec fn Fraction.minus(self, other: Fraction) -> Fraction {
  Fraction {
    numerator: @numerator * other.denominator - other.numerator * @denominator,
    denominator: @denominator * other.denominator,
  }
}

// Whether it's at least the square root of `square`.
spec fn Fraction.reaches_root(self, square: Fraction) -> Bool {
  @numerator >= 0
    and @numerator * @numerator * square.denominator
      >= square.numerator * @denominator * @denominator
}

// The unrounded elevation of the ground, which runs straight between its samples.
spec fn ground_at(samples: [Point], place: Int) -> Fraction {
  index = samples.find_last_where(sample => sample.distance <= place) else 0
  before = samples.get(index) else return Fraction { numerator: 0, denominator: 1 }
  after = samples.get(index + 1)
    else return Fraction { numerator: before.elevation, denominator: 1 }
  Fraction {
    numerator: before.elevation * (after.distance - place)
      + after.elevation * (place - before.distance),
    denominator: after.distance - before.distance,
  }
}

// The unrounded elevation of the wire or antenna at a support.
spec fn top_elevation(support: Support, ground: Profile) -> Fraction {
  foot = ground_at(ground.points, support.distance)
  match support.level {
    :elevation(elevation) => Fraction { numerator: elevation, denominator: 1 }
    :height(height) => Fraction {
      numerator: foot.numerator + height * foot.denominator,
      denominator: foot.denominator,
    }
  }
}

// The elevations that a place's clearance depends on: the two supports' tops, and the ground there.
spec data Elevations { start: Fraction, end: Fraction, ground: Fraction }

spec fn elevations_at(span: Span, ground: Profile, place: Int) -> Elevations {
  Elevations {
    start: top_elevation(span.start, ground),
    end: top_elevation(span.end, ground),
    ground: ground_at(ground.points, place),
  }
}

// The straight line between the supports, less the sag, the ground, any bulge and this threshold.
spec fn headroom(
  span: Span,
  radio: Radio?,
  given: Elevations,
  place: Int,
  threshold: Int,
) -> Fraction {
  opaque

  (a, b) = (place - span.start.distance, span.end.distance - place)
  Elevations { start, end, ground } = given
  (square, denominators) = ((a + b) * (a + b), start.denominator * end.denominator)
  chord = start.numerator * end.denominator * b + end.numerator * start.denominator * a
  wire = chord * (a + b) - 4 * span.sag * a * b * denominators
  rest = Fraction {
    numerator: wire - threshold * square * denominators,
    denominator: square * denominators,
  }.minus(ground)

  link = radio else return rest
  rest.minus(Fraction { numerator: a * b, denominator: 200_000 * link.earth_radius_km })
}

// The square of 60% of the first Fresnel zone.
spec fn zone_squared(span: Span, radio: Radio?, place: Int) -> Fraction {
  (a, b) = (place - span.start.distance, span.end.distance - place)
  link = radio else return Fraction { numerator: 0, denominator: 1 }
  Fraction { numerator: 10_800 * a * b, denominator: link.megahertz * (a + b) }
}

// Whether the true clearance at this place, with these elevations, is at least `threshold`.
spec fn clears_over(
  span: Span,
  radio: Radio?,
  given: Elevations,
  place: Int,
  threshold: Int,
) -> Bool {
  opaque

  headroom(span, radio, given, place, threshold).reaches_root(zone_squared(span, radio, place))
}

// Whether the true clearance at this place is at least `threshold`. If that's the need, and this is
// false, the place is short.
pub spec fn is_clear(
  span: Span,
  radio: Radio?,
  ground: Profile,
  place: Int,
  threshold: Int,
) -> Bool {
  clears_over(span, radio, elevations_at(span, ground, place), place, threshold)
}

pub spec fn is_clear_between(
  span: Span,
  radio: Radio?,
  ground: Profile,
  from: Int,
  to: Int,
  threshold: Int,
) -> Bool {
  every place in from..to + 1 { is_clear(span, radio, ground, place, threshold) }
}

// Whether no place from `from` to `to` has less clearance than this, and the one that it names has
// less than a centimetre more.
pub spec fn is_least(
  least: Least,
  span: Span,
  radio: Radio?,
  ground: Profile,
  from: Int,
  to: Int,
) -> Bool {
  is_clear_between(span, radio, ground, from, to, least.clearance)
    and from <= least.place <= to
    and not is_clear(span, radio, ground, least.place, least.clearance + 1)
}

// Whether every place from `from` to `to` is short, and the span has no short place next to them.
pub spec fn is_breach(
  span: Span,
  radio: Radio?,
  ground: Profile,
  from: Int,
  to: Int,
  need: Int,
) -> Bool {
  span.start.distance <= from <= to <= span.end.distance
    and (every place in from..to + 1 { not is_clear(span, radio, ground, place, need) })
    and (from == span.start.distance or is_clear(span, radio, ground, from - 1, need))
    and (to == span.end.distance or is_clear(span, radio, ground, to + 1, need))
}

// Whether all that this row says about the span is true.
pub spec fn is_row_of(
  row: Row,
  span: Span,
  ground: Profile,
  earlier: Profile?,
  query: Query,
) -> Bool {
  Row { from, to, least, is_short, was } = row
  is_extent = if query.lists_breaches {
    is_breach(span, query.radio, ground, from, to, query.need)
  } else {
    from == span.start.distance and to == span.end.distance
  }

  is_extent
    and is_least(least, span, query.radio, ground, from, to)
    and is_short == not is_clear_between(span, query.radio, ground, from, to, query.need)
    and is_former_least(was, span, query.radio, earlier, from, to)
}

// Whether `was` is the least clearance over the earlier survey, rounded down, or is none because no
// such survey covers these places and each support that's given by its height.
pub spec fn is_former_least(
  was: Clearance?,
  span: Span,
  radio: Radio?,
  earlier: Profile?,
  from: Int,
  to: Int,
) -> Bool {
  first = if span.start.level is :height(_) { span.start.distance } else { from }
  last = if span.end.level is :height(_) { span.end.distance } else { to }
  if earlier is some(survey)
      and survey.first().distance <= first
      and last <= survey.last().distance {
    was is some(least)
      and is_clear_between(span, radio, survey, from, to, least)
      and not is_clear_between(span, radio, survey, from, to, least + 1)
  } else {
    was is none
  }
}

// Whether each of the span's short places is in a row that says so.
pub spec fn reports_all(rows: [Row], span: Span, ground: Profile, query: Query) -> Bool {
  every place in span.start.distance..span.end.distance + 1 {
    is_clear(span, query.radio, ground, place, query.need)
      or any row in rows { row.is_short and row.from <= place <= row.to }
  }
}
