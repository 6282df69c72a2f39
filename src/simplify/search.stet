// Searches for a route with few vertices, one more line in each round.
//
// Always taking the longest line would be simpler, but on rough ground that line tends to end where
// the next can't get far, and it takes up to five times the vertices.
part of simplify

// How many samples each round goes on from. With 16, routes on simulated terrain were about 1%
// longer than the shortest. Changing it changes what old revisions return when they're simplified.
const search_width = 16

// A vertex that the search has reached, and the position of the stop that it came from.
data Stop { vertex: Vertex, previous: Size }

// The lowest and the highest ways that a round has found to reach one sample.
data Arrival { lowest: Stop, highest: Stop }

fn Arrival.at(stop: Stop) -> Arrival { Arrival { lowest: stop, highest: stop } }

fn Arrival.including(self, stop: Stop) -> Arrival {
  elevation = stop.vertex.point.elevation
  Arrival {
    lowest: if elevation < @lowest.vertex.point.elevation { stop } else { @lowest },
    highest: if elevation > @highest.vertex.point.elevation { stop } else { @highest },
  }
}

// The last sample has to be kept exactly.
fn is_raised_end(vertex: Vertex, samples: [Point]) -> Bool {
  vertex.index == samples.size - 1 and vertex.point != samples[vertex.index]
}

// Whether this stop is one line on from one of `stops`.
spec fn Stop.follows(self, stops: [Stop], samples: [Point], tolerance: Int) -> Bool {
  @previous < stops.size
    and reaches(stops[@previous].vertex, @vertex, samples, tolerance)
    and (@vertex.index < samples.size - 1 or @vertex.point == samples[samples.size - 1])
}

spec fn Stop.advances(self, stops: [Stop], samples: [Point], tolerance: Int) -> Bool {
  @follows(stops, samples, tolerance) and @vertex.index > stops[stops.size - 1].vertex.index
}

// Whether every stop leads back to the first, which is the first sample.
spec fn is_search_tree(stops: [Stop], samples: [Point], tolerance: Int) -> Bool {
  stops.size > 0
    and samples.size > 0
    and stops[0].vertex == Vertex { index: 0, point: samples[0] }
    and every at in 1..stops.size {
      stops[at].previous < at and stops[at].follows(stops, samples, tolerance)
    }
}

// Draws one more line from each of `stops[round_start..]`, and returns the arrivals at the samples
// that no earlier round reached, nearest first. The last stop is the farthest so far.
fn next_arrivals(
  stops: [Stop],
  round_start: Size,
  samples: [Point],
  tolerance: Tolerance,
) -> List<Arrival> {
  proved require is_in_order(samples), is_search_tree(stops, samples, tolerance)
  proved require round_start <= stops.size, stops[stops.size - 1].vertex.index < samples.size - 1

  claim result.size > 0
  claim every arrival in result {
    arrival.lowest.advances(stops, samples, tolerance)
      and arrival.highest.advances(stops, samples, tolerance)
  }

  first_index = stops[stops.size - 1].vertex.index + 1
  var arrivals = List<Arrival?>()

  // The first line to reach a point keeps it, so the least raised stops go first.
  var starts = List.filled_by(stops.size - round_start, i => Size(round_start + i))
  starts.sort_by(at => stops[at].vertex.raise(samples))
  for previous in starts {
    invariant are_sound(arrivals, stops, samples, tolerance)

    for vertex in reachable_from(stops[previous].vertex, first_index, samples, tolerance) {
      invariant are_sound(arrivals, stops, samples, tolerance)

      if is_raised_end(vertex, samples) { continue }
      add_arrival(edit arrivals, vertex.index - first_index, Stop { vertex, previous })
    }
  }

  // A line straight to the next sample always works, so every round gets farther.
  next_sample = Vertex { index: first_index, point: samples[first_index] }
  short_step = Stop { vertex: next_sample, previous: stops.size - 1 }
  prove short_step.advances(stops, samples, tolerance)
  add_arrival(edit arrivals, 0, short_step)
  prove are_sound(arrivals, stops, samples, tolerance)
  arrivals.filter_map(arrival => arrival)
}

fn add_arrival(edit arrivals: List<Arrival?>, offset: Size, stop: Stop) {
  arrivals.grow_to(offset + 1, none)
  arrivals[offset] = (arrivals[offset] else Arrival.at(stop)).including(stop)
}

spec fn are_sound(arrivals: [Arrival?], stops: [Stop], samples: [Point], tolerance: Int) -> Bool {
  every slot in arrivals {
    if slot is some(arrival) {
      arrival.lowest.advances(stops, samples, tolerance)
        and arrival.highest.advances(stops, samples, tolerance)
    }
  }
}

// Chooses the stops to go on from, at evenly spread arrivals that end with the farthest.
fn spread_stops(arrivals: [Arrival]) -> List<Stop> {
  require arrivals.size > 0

  claim result.size > 0
  claim every stop in result {
    any arrival in arrivals { stop == arrival.lowest or stop == arrival.highest }
  }

  stride = arrivals.size.ceil_div(search_width)
  var stops = List<Stop>()
  for at, arrival in arrivals {
    if (arrivals.size - 1 - at) % stride != 0 { continue }
    if arrival.highest != arrival.lowest { stops.push(arrival.highest) }
    stops.push(arrival.lowest)
  }

  stops
}

// Follows the last stop back to the first.
fn route_to_last(
  stops: [Stop],
  samples: ProofOnly<[Point]>,
  tolerance: ProofOnly<Int>,
) -> List<Vertex> {
  proved require is_search_tree(stops, samples, tolerance)
  proved require stops[stops.size - 1].vertex.point == samples[samples.size - 1]

  claim is_route(result, samples, tolerance)

  var at = stops.size - 1
  var route: List<Vertex> = [stops[at].vertex]
  while at > 0 {
    invariant 0 <= at < stops.size and route.size > 0
    invariant route[0] == stops[stops.size - 1].vertex and route[route.size - 1] == stops[at].vertex
    invariant every i in 1..route.size { reaches(route[i], route[i - 1], samples, tolerance) }
    decreases at

    at = stops[at].previous
    route.push(stops[at].vertex)
  }

  route.reverse()
  route
}

fn find_route(samples: [Point], tolerance: Tolerance) -> List<Vertex> {
  proved require samples.size > 0, is_in_order(samples)

  claim is_route(result, samples, tolerance)
  claim terminates

  var stops: List<Stop> = [Stop { vertex: Vertex { index: 0, point: samples[0] }, previous: 0 }]
  var round_start = 0
  while stops[stops.size - 1].vertex.index < samples.size - 1 {
    invariant is_search_tree(stops, samples, tolerance)
    decreases samples.size - stops[stops.size - 1].vertex.index

    round = spread_stops(next_arrivals(stops, round_start, samples, tolerance))
    round_start = stops.size
    stops.append(round)
  }

  route_to_last(stops, proof_only(samples), proof_only(tolerance))
}
