// Finds the unbroken runs of short places.
part of clearance

// Neighbouring places on one span, including both ends.
data Extent { from: Centimetres, to: Centimetres }

fn breaches_of(span: Span, radio: Radio?, ground: Profile, need: Need) -> List<Extent> {
  require ground.reaches(span.start.distance, span.end.distance)

  var breaches = List<Extent>(), next: Int = span.start.distance
  while next <= span.end.distance {
    stretch = stretch_from(span, radio, ground, next, span.end.distance)
    if stretch.breach(need) is some(breach) { add_joined(edit breaches, breach) }
    next = stretch.to + 1
  }

  breaches
}

// A breach goes on across a sample.
fn add_joined(edit breaches: List<Extent>, breach: Extent) {
  if breaches.last() is some(last) and last.to + 1 == breach.from {
    breaches[breaches.size - 1].to = breach.to
  } else {
    breaches.push(breach)
  }
}

// The clearance only falls and then rises, so a stretch's short places are all in one run.
fn Stretch.breach(self, need: Need) -> Extent? {
  starts_short = not @clears(@from, need)
  ends_short = not @clears(@to, need)
  inside = if starts_short { @from } else if ends_short { @to } else { try @short_dip(need) }
  Extent {
    from: if starts_short { @from } else { @boundary(@from, inside, :short(need)) },
    to: if ends_short { @to } else { @boundary(inside, @to, :clear(need)) - 1 },
  }
}

// The lowest place, if it's short.
fn Stretch.short_dip(self, need: Need) -> Centimetres? {
  claim if result is some(place) { @from <= place <= @to and not @is_clear(place, need) }

  lowest = @lowest()
  proof if lowest.clearance < need and @is_clear(lowest.place, need) {
    clears_lower(self, lowest.place, need, lowest.clearance + 1)
  }

  if lowest.clearance < need { lowest.place } else { none }
}
