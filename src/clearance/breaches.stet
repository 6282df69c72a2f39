// Finds the unbroken runs of short places.
part of clearance

// Neighbouring places on one span, including both ends.
data Extent { from: Centimetres, to: Centimetres }

fn breaches_of(span: Span, radio: Radio?, ground: Profile, need: Need) -> List<Extent> {
  require ground.reaches(span.start.distance, span.end.distance)

  claim every breach in result { is_breach(span, radio, ground, breach.from, breach.to, need) }
  claim every place in span.start.distance..span.end.distance + 1 {
    is_clear(span, radio, ground, place, need) or is_in_any(place, result)
  }

  var breaches = List<Extent>(), next: Int = span.start.distance
  while next <= span.end.distance {
    invariant span.start.distance <= next <= span.end.distance + 1
    invariant are_apart(breaches, span.start.distance, next)
    invariant every place in span.start.distance..next {
      is_clear(span, radio, ground, place, need) != is_in_any(place, breaches)
    }

    stretch = stretch_from(span, radio, ground, next, span.end.distance)
    if stretch.breach(need) is some(breach) { add_joined(edit breaches, breach) }
    next = stretch.to + 1
  }

  breaches
}

spec fn is_in_any(place: Int, extents: [Extent]) -> Bool {
  any extent in extents { extent.from <= place <= extent.to }
}

// Whether they're in order with gaps between them, from `start` up to but not including `end`.
spec fn are_apart(extents: [Extent], start: Int, end: Int) -> Bool {
  (every extent in extents { start <= extent.from <= extent.to < end })
    and every later in 0..extents.size {
      every earlier in 0..later { extents[earlier].to + 1 < extents[later].from }
    }
}

// A breach goes on across a sample.
fn add_joined(edit breaches: List<Extent>, breach: Extent) {
  proved require breach.from <= breach.to, are_apart(breaches, -max_centimetres, breach.from)

  claim are_apart(breaches, -max_centimetres, breach.to + 1)
  claim every place: Int {
    is_in_any(place, breaches)
      == (is_in_any(place, old breaches) or breach.from <= place <= breach.to)
  }

  if breaches.last() is some(last) and last.to + 1 == breach.from {
    breaches[breaches.size - 1].to = breach.to
  } else {
    breaches.push(breach)
  }
}

// The clearance only falls and then rises, so a stretch's short places are all in one run.
fn Stretch.breach(self, need: Need) -> Extent? {
  claim if result is some(breach) { @from <= breach.from <= breach.to <= @to }
  claim every place in @from..@to + 1 {
    @is_clear(place, need) != (result is some(breach) and breach.from <= place <= breach.to)
  }

  starts_short = not @clears(@from, need)
  ends_short = not @clears(@to, need)
  inside = if starts_short { @from } else if ends_short { @to } else { try @short_dip(need) }
  from = if starts_short { @from } else { @boundary(@from, inside, :short(need)) }
  to = if ends_short { @to } else { @boundary(inside, @to, :clear(need)) - 1 }
  proof only_breach(self, from, to, need)
  Extent { from, to }
}

// The lowest place, if it's short.
fn Stretch.short_dip(self, need: Need) -> Centimetres? {
  claim if result is some(place) { @from <= place <= @to and not @is_clear(place, need) }
  claim result is not none or @is_clear_between(@from, @to, need)

  lowest = @lowest()
  if lowest.clearance < need { lowest.place } else { none }
}
