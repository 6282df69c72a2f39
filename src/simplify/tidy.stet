// Takes out of a route what it doesn't need: spare vertices, and spare height.
part of simplify

// Whether the line between two vertices clears every sample along it.
fn can_join(start: Vertex, end: Vertex, samples: [Point], tolerance: Tolerance) -> Bool {
  proved require is_in_order(samples), start.index < end.index
  proved require is_placed(start, samples), is_placed(end, samples)

  claim result == covers(start.point, end.point, samples, tolerance)

  samples[start.index..=end.index].all(sample => {
    elevation = interpolate(start.point, end.point, sample.distance)
    sample.elevation <= elevation <= sample.elevation + tolerance
  })
}

// Returns `vertex`, lowered as far as the lines to its two neighbours allow.
fn lowered(
  before: Vertex,
  vertex: Vertex,
  after: Vertex,
  samples: [Point],
  tolerance: Tolerance,
) -> Vertex {
  proved require is_in_order(samples), stands_on(before, samples, tolerance)
  proved require reaches(before, vertex, samples, tolerance)
  proved require reaches(vertex, after, samples, tolerance)

  claim reaches(before, result, samples, tolerance) and reaches(result, after, samples, tolerance)
  claim result.index == vertex.index and result.point.elevation <= vertex.point.elevation
  claim not can_pass_through(
    before.point,
    result.point.distance,
    result.point.elevation - 1,
    after.point,
    samples,
    tolerance,
  )

  // This is a binary search, in which `too_low` never works and `lowest` always does.
  var too_low = samples[vertex.index].elevation - 1, lowest = vertex
  while lowest.point.elevation - too_low > 1 {
    invariant lowest.index == vertex.index and too_low < lowest.point.elevation
    invariant lowest.point.elevation <= vertex.point.elevation
    invariant too_low >= samples[vertex.index].elevation - 1
    invariant reaches(before, lowest, samples, tolerance)
      and reaches(lowest, after, samples, tolerance)
    invariant not can_pass_through(
      before.point, vertex.point.distance, too_low, after.point, samples, tolerance,
    )

    elevation = too_low + (lowest.point.elevation - too_low) / 2
    trial = Vertex { ..vertex, point: Point { ..vertex.point, elevation } }
    if can_join(before, trial, samples, tolerance) and can_join(trial, after, samples, tolerance) {
      lowest = trial
    } else {
      too_low = elevation
    }
  }

  lowest
}

// The search overshoots a sharp corner, and then needs a raised vertex. This returns the corner
// instead, if it will do as well. That's the sample farthest from the line between the neighbours.
fn moved_to_corner(
  before: Vertex,
  vertex: Vertex,
  after: Vertex,
  samples: [Point],
  tolerance: Tolerance,
) -> Vertex {
  proved require is_in_order(samples), stands_on(before, samples, tolerance)
  proved require reaches(before, vertex, samples, tolerance)
  proved require reaches(vertex, after, samples, tolerance)

  claim reaches(before, result, samples, tolerance) and reaches(result, after, samples, tolerance)
  claim result == vertex or result.raise(samples) < vertex.raise(samples)

  if vertex.raise(samples) == 0 { return vertex }
  offset = samples[before.index + 1..after.index].find_max_by(sample => {
    (sample.elevation - interpolate(before.point, after.point, sample.distance)).abs()
  }) else panic("`vertex` is between its neighbours")

  index = before.index + 1 + offset
  corner = Vertex { index, point: samples[index] }
  if can_join(before, corner, samples, tolerance) and can_join(corner, after, samples, tolerance) {
    corner
  } else {
    vertex
  }
}

// Tidying always makes this smaller, as it counts both the vertices and how far they're raised.
spec fn bulk(route: [Vertex], samples: [Point]) -> Int {
  claim result >= 0

  route.sum(vertex => bulk_of(vertex, samples))
}

spec fn bulk_of(vertex: Vertex, samples: [Point]) -> Int {
  claim result >= 1

  if vertex.index < samples.size {
    1 + (vertex.point.elevation - samples[vertex.index].elevation).abs()
  } else {
    1
  }
}

// Goes along the route once, and leaves out or lowers each vertex if it can.
fn tidied_once(route: [Vertex], samples: [Point], tolerance: Tolerance) -> List<Vertex> {
  proved require is_in_order(samples), is_route(route, samples, tolerance)

  claim is_route(result, samples, tolerance)
  claim result.size <= route.size
  claim if result == route { is_tidy(route, samples, tolerance) }
  claim result == route or bulk(result, samples) < bulk(route, samples)

  if route.size == 1 { return copy route }

  var kept: List<Vertex> = [route[0]]
  for i in 1..route.size - 1 {
    invariant 1 <= kept.size <= i and kept[0] == route[0]
    invariant every k in 1..kept.size { reaches(kept[k - 1], kept[k], samples, tolerance) }
    invariant reaches(kept[kept.size - 1], route[i], samples, tolerance)
    invariant kept == route[..i] or bulk(kept, samples) < bulk(route[..i], samples)
    invariant if kept.size == i {
      every k in 1..i {
        is_needed(kept[k - 1].point, kept[k].point, route[k + 1].point, samples, tolerance)
      }
    }

    before = kept[kept.size - 1]
    after = route[i + 1]
    if can_join(before, after, samples, tolerance) { continue }
    vertex = moved_to_corner(before, route[i], after, samples, tolerance)
    kept.push(lowered(before, vertex, after, samples, tolerance))
  }

  kept.push(route[route.size - 1])
  kept
}

spec fn is_tidy(route: [Vertex], samples: [Point], tolerance: Int) -> Bool {
  every i in 1..route.size - 1 {
    is_needed(route[i - 1].point, route[i].point, route[i + 1].point, samples, tolerance)
  }
}

// Lowering one vertex can make its neighbour spare, so this repeats until nothing changes.
fn tidied(take route: List<Vertex>, samples: [Point], tolerance: Tolerance) -> List<Vertex> {
  proved require is_in_order(samples), is_route(route, samples, tolerance)

  claim is_route(result, samples, tolerance) and is_tidy(result, samples, tolerance)
  claim terminates

  loop {
    invariant is_route(route, samples, tolerance)
    decreases bulk(route, samples)

    next = tidied_once(route, samples, tolerance)
    if next == route { return route }
    route = next
  }
}
