// Finds how close a span comes to the ground.
pub module

part rules, rules_proofs, stretch, stretch_proofs, search, lowest, lowest_proofs, breaches

import big { Integer }
import geometry { Centimetres, Point, Profile, max_centimetres }
import ./line { Height, Radio, Span, Support, max_span }

// An elevation, a height and a sag each have 18 digits at most, and the bulge and the zone far
// fewer.
pub type Clearance = Int where -4 * max_centimetres <= it <= 4 * max_centimetres

// The place where the unrounded clearance is least, and the clearance there, rounded down.
pub data Least { place: Centimetres, clearance: Clearance }

// Whether the survey covers these places, and the foot of each support that's given by its height.
fn can_measure(span: Span, ground: Profile, from: Centimetres, to: Centimetres) -> Bool {
  ground.reaches(from, to) and can_stand(span.start, ground) and can_stand(span.end, ground)
}

fn can_stand(support: Support, ground: Profile) -> Bool {
  support.level is :elevation(_) or ground.reaches(support.distance, support.distance)
}

// Looks at the places from `from` to `to`, and chooses the first on a tie.
fn least_between(
  span: Span,
  radio: Radio?,
  ground: Profile,
  from: Centimetres,
  to: Centimetres,
) -> Least {
  require span.start.distance <= from <= to <= span.end.distance,
    can_measure(span, ground, from, to)

  claim is_least(result, span, radio, ground, from, to)
  claim every threshold: Clearance {
    is_clear_between(span, radio, ground, from, to, threshold) == (threshold <= result.clearance)
  }

  var stretch = stretch_from(span, radio, ground, from, to)
  var lowest = stretch.lowest()
  while stretch.to < to {
    invariant from <= lowest.place <= stretch.to <= to
    invariant lowest.stretch.span == span
      and lowest.stretch.radio == radio
      and lowest.stretch.lies_on(ground)
    invariant lowest.is_exact()
    invariant every threshold: Clearance {
      if threshold <= lowest.clearance {
        is_clear_between(span, radio, ground, from, stretch.to, threshold)
      }
    }

    stretch = stretch_from(span, radio, ground, stretch.to + 1, to)
    candidate = stretch.lowest()
    lowest = lower(lowest, candidate)
  }

  Least { place: lowest.place, clearance: lowest.clearance }
}

pub type Need = Int where 0 <= it <= max_centimetres

// Some places on one span, including both ends, and whether any of them is short.
pub data Row {
  from: Centimetres,
  to: Centimetres,
  least: Least,
  is_short: Bool,
  // the least over the earlier survey, if there's one that reaches far enough
  was: Clearance? = none,
}

pub fn covers(ground: Profile, spans: [Span]) -> Bool {
  spans.all(span => ground.reaches(span.start.distance, span.end.distance))
}

// What a line is measured against, and whether its rows are breaches or whole spans.
pub data Query { radio: Radio?, need: Need, lists_breaches: Bool }

pub fn rows_for(spans: [Span], ground: Profile, earlier: Profile?, query: Query) -> List<Row> {
  require covers(ground, spans)

  claim every row in result {
    any span in spans { is_row_of(row, span, ground, earlier, query) }
  }

  claim every span in spans { reports_all(result, span, ground, query) }
  claim query.lists_breaches or result.size == spans.size

  var rows = List<Row>()
  for at, span in spans {
    invariant every row in rows {
      any done in spans { is_row_of(row, done, ground, earlier, query) }
    }

    invariant every done in spans[..at] { reports_all(rows, done, ground, query) }
    invariant query.lists_breaches or rows.size == at

    rows.append(span_rows(span, ground, earlier, query))
  }

  rows
}

fn span_rows(span: Span, ground: Profile, earlier: Profile?, query: Query) -> List<Row> {
  require ground.reaches(span.start.distance, span.end.distance)

  claim every row in result { is_row_of(row, span, ground, earlier, query) }
  claim reports_all(result, span, ground, query)
  claim query.lists_breaches or result.size == 1

  extents: List<Extent> = if query.lists_breaches {
    breaches_of(span, query.radio, ground, query.need)
  } else {
    [Extent { from: span.start.distance, to: span.end.distance }]
  }

  extents.map(extent => row_for(extent, span, ground, earlier, query))
}

fn row_for(extent: Extent, span: Span, ground: Profile, earlier: Profile?, query: Query) -> Row {
  require span.start.distance <= extent.from <= extent.to <= span.end.distance
  require ground.reaches(span.start.distance, span.end.distance)

  claim result.from == extent.from and result.to == extent.to
  claim is_least(result.least, span, query.radio, ground, extent.from, extent.to)
  claim result.is_short
    == not is_clear_between(span, query.radio, ground, extent.from, extent.to, query.need)
  claim is_former_least(result.was, span, query.radio, earlier, extent.from, extent.to)

  Extent { from, to } = extent
  least = least_between(span, query.radio, ground, from, to)
  was: Clearance? = if earlier is some(survey) and can_measure(span, survey, from, to) {
    least_between(span, query.radio, survey, from, to).clearance
  } else {
    none
  }

  Row { from, to, least, is_short: least.clearance < query.need, was }
}
