// Takes out of a route what it doesn't need: spare vertices, and spare height.
part of simplify

// Whether the line between two vertices clears every sample along it.
fn can_join(start: Vertex, end: Vertex, samples: [Point], tolerance: Tolerance) -> Bool {
  proved require is_in_order(samples), start.index < end.index
  proved require is_placed(start, samples), is_placed(end, samples)

  claim result == covers(start.point, end.point, samples, tolerance)

  samples[start.index..=end.index].all(sample => {
    elevation = interpolate(start.point, end.point, sample.distance)
    sample.elevation <= elevation <= sample.elevation + tolerance
  })
}

// Returns `vertex`, lowered as far as the lines to its two neighbours allow.
fn lowered(
  before: Vertex,
  vertex: Vertex,
  after: Vertex,
  samples: [Point],
  tolerance: Tolerance,
) -> Vertex {
  proved require is_in_order(samples), stands_on(before, samples, tolerance)
  proved require reaches(before, vertex, samples, tolerance)
  proved require reaches(vertex, after, samples, tolerance)

  claim reaches(before, result, samples, tolerance) and reaches(result, after, samples, tolerance)
  claim result.index == vertex.index and result.point.elevation <= vertex.point.elevation
  claim not can_pass_through(
    before.point,
    result.point.distance,
    result.point.elevation - 1,
    after.point,
    samples,
    tolerance,
  )

  // This is a binary search, in which `too_low` never works and `lowest` always does.
  var too_low = samples[vertex.index].elevation - 1, lowest = vertex
  while lowest.point.elevation - too_low > 1 {
    invariant lowest.index == vertex.index and too_low < lowest.point.elevation
    invariant lowest.point.elevation <= vertex.point.elevation
    invariant too_low >= samples[vertex.index].elevation - 1
    invariant reaches(before, lowest, samples, tolerance)
      and reaches(lowest, after, samples, tolerance)
    invariant not can_pass_through(
      before.point, vertex.point.distance, too_low, after.point, samples, tolerance,
    )

    elevation = too_low + (lowest.point.elevation - too_low) / 2
    trial = Vertex { ..vertex, point: Point { ..vertex.point, elevation } }
    if can_join(before, trial, samples, tolerance) and can_join(trial, after, samples, tolerance) {
      lowest = trial
    } else {
      too_low = elevation
    }
  }

  lowest
}

// The search overshoots a sharp corner, and then needs a raised vertex. This returns the corner
// instead, if it will do as well. That's the sample farthest from the line between the neighbours.
fn moved_to_corner(
  before: Vertex,
  vertex: Vertex,
  after: Vertex,
  samples: [Point],
  tolerance: Tolerance,
) -> Vertex {
  proved require is_in_order(samples), stands_on(before, samples, tolerance)
  proved require reaches(before, vertex, samples, tolerance)
  proved require reaches(vertex, after, samples, tolerance)

  claim reaches(before, result, samples, tolerance) and reaches(result, after, samples, tolerance)
  claim result == vertex or result.raise(samples) < vertex.raise(samples)

  if vertex.raise(samples) == 0 { return vertex }
  offset = samples[before.index + 1..after.index].find_max_by(sample => {
    (sample.elevation - interpolate(before.point, after.point, sample.distance)).abs()
  }) else panic("`vertex` is between its neighbours")

  index = before.index + 1 + offset
  corner = Vertex { index, point: samples[index] }
  if can_join(before, corner, samples, tolerance) and can_join(corner, after, samples, tolerance) {
    corner
  } else {
    vertex
  }
}

// Returns what to put in place of `vertex`, or none if its neighbours can do without it.
fn tidied_vertex(
  before: Vertex,
  vertex: Vertex,
  after: Vertex,
  samples: [Point],
  tolerance: Tolerance,
) -> Vertex? {
  proved require is_in_order(samples), stands_on(before, samples, tolerance)
  proved require reaches(before, vertex, samples, tolerance)
  proved require reaches(vertex, after, samples, tolerance)

  claim match result {
    none => reaches(before, after, samples, tolerance)
    some(kept) => reaches(before, kept, samples, tolerance)
      and reaches(kept, after, samples, tolerance)
      and is_needed(before.point, kept.point, after.point, samples, tolerance)
      and (kept == vertex or kept.raise(samples) < vertex.raise(samples))
  }

  if can_join(before, after, samples, tolerance) { return none }
  moved = moved_to_corner(before, vertex, after, samples, tolerance)
  lowered(before, moved, after, samples, tolerance)
}

// A vertex of a route that's being tidied, and the positions of its neighbours. One that's left out
// keeps its place in the list, so that the others needn't move.
data Link { vertex: Vertex, previous: Int, next: Int, is_kept: Bool }

// Whether the kept links lead from the first sample to the last, and clear all that are between.
spec fn is_chain(links: [Link], samples: [Point], tolerance: Int) -> Bool {
  links.size > 0
    and samples.size > 0
    and links[0].is_kept
    and links[0].vertex == Vertex { index: 0, point: samples[0] }
    and links[links.size - 1].is_kept
    and links[links.size - 1].vertex.point == samples[samples.size - 1]
    and every at, link in links {
      if link.is_kept {
        stands_on(link.vertex, samples, tolerance)
          and (at == 0 or are_joined(links, link.previous, at, samples, tolerance))
          and (at == links.size - 1 or are_joined(links, at, link.next, samples, tolerance))
      }
    }
}

spec fn are_joined(links: [Link], from: Int, to: Int, samples: [Point], tolerance: Int) -> Bool {
  0 <= from < to < links.size
    and links[from].is_kept
    and links[to].is_kept
    and links[from].next == to
    and links[to].previous == from
    and reaches(links[from].vertex, links[to].vertex, samples, tolerance)
}

// Whether this link has nothing to tidy, so long as its neighbours stay as they are.
spec fn is_settled(links: [Link], at: Int, samples: [Point], tolerance: Int) -> Bool {
  if 0 < at < links.size - 1 and links[at].is_kept {
    Link { vertex, previous, next, .. } = links[at]
    0 <= previous < next < links.size
      and is_needed(
        links[previous].vertex.point,
        vertex.point,
        links[next].vertex.point,
        samples,
        tolerance,
      )
  }
}

// Tidying always makes this smaller, as it counts both the vertices and how far they're raised.
spec fn bulk(links: [Link], samples: [Point]) -> Int {
  claim result >= 0

  links.sum(link => bulk_of(link, samples))
}

spec fn bulk_of(link: Link, samples: [Point]) -> Int {
  claim result >= 0

  if link.is_kept and link.vertex.index < samples.size {
    1 + (link.vertex.point.elevation - samples[link.vertex.index].elevation).abs()
  } else {
    0
  }
}

// Leaves out or lowers the vertex at this position if it can, and returns whether it did.
fn tidy_link(edit links: List<Link>, at: Size, samples: [Point], tolerance: Tolerance) -> Bool {
  proved require is_in_order(samples), is_chain(links, samples, tolerance)

  claim links.size == (old links).size and is_chain(links, samples, tolerance)
  claim is_settled(links, at, samples, tolerance)
  claim if result {
    at < links.size
      and 0 <= links[at].previous < links[at].next < links.size
      and bulk(links, samples) < bulk(old links, samples)
  } else {
    links == old links
  }

  // A change can only unsettle the two neighbours.
  claim every other in 0..links.size {
    if result and other != links[at].previous and other != links[at].next {
      if is_settled(old links, other, samples, tolerance) {
        is_settled(links, other, samples, tolerance)
      }
    }
  }

  if not (0 < at < links.size - 1 and links[at].is_kept) { return false }
  Link { vertex, previous, next, .. } = links[at]
  match tidied_vertex(links[previous].vertex, vertex, links[next].vertex, samples, tolerance) {
    some(kept) if kept == vertex => return false
    some(kept) => links[at].vertex = kept
    none => {
      links[at].is_kept = false
      links[previous].next = next
      links[next].previous = previous
    }
  }

  true
}

spec fn is_tidy(route: [Vertex], samples: [Point], tolerance: Int) -> Bool {
  every i in 1..route.size - 1 {
    is_needed(route[i - 1].point, route[i].point, route[i + 1].point, samples, tolerance)
  }
}

fn kept_route(
  links: [Link],
  samples: ProofOnly<[Point]>,
  tolerance: ProofOnly<Int>,
) -> List<Vertex> {
  proved require is_chain(links, samples, tolerance)
  proved require every at in 0..links.size { is_settled(links, at, samples, tolerance) }

  claim is_route(result, samples, tolerance) and is_tidy(result, samples, tolerance)

  var at = 0
  var route: List<Vertex> = [links[at].vertex]
  while at < links.size - 1 {
    invariant 0 <= at < links.size and links[at].is_kept and route.size > 0
    invariant route[0] == links[0].vertex and route[route.size - 1] == links[at].vertex
    invariant if route.size > 1 {
      at > 0 and route[route.size - 2] == links[links[at].previous].vertex
    }

    invariant every i in 1..route.size { reaches(route[i - 1], route[i], samples, tolerance) }
    invariant is_tidy(route, samples, tolerance)
    decreases links.size - at

    at = links[at].next
    route.push(links[at].vertex)
  }

  route
}

// Changing one vertex can let a neighbour change, so this goes along the route until nothing does.
// On ground that repeats, that can take a pass for every vertex. So after the first, a pass only
// visits the neighbours of those that changed.
//
// The order of the visits decides the vertices, and changing it changes what old revisions return.
fn tidied(route: [Vertex], samples: [Point], tolerance: Tolerance) -> List<Vertex> {
  proved require is_in_order(samples), is_route(route, samples, tolerance)

  claim is_route(result, samples, tolerance) and is_tidy(result, samples, tolerance)
  claim terminates

  var links = List.filled_by(route.size, at => Link {
    vertex: route[at],
    previous: at - 1,
    next: at + 1,
    is_kept: true,
  })

  // This has the rest of this pass, and then the next pass, each in order and with no repeats.
  var pending = Deque.of(List.filled_by(links.size, at => Size(at)))
  while pending.pop_front() is some(at) {
    invariant is_chain(links, samples, tolerance)
    invariant every other in 0..links.size {
      pending.has(other) or is_settled(links, other, samples, tolerance)
    }

    decreases 2 * bulk(links, samples) + pending.size

    if not tidy_link(edit links, at, samples, tolerance) { continue }
    Link { previous, next, .. } = links[at]
    if pending.first() != next { pending.push_front(next) }
    if pending.last() != previous { pending.push_back(previous) }
  }

  kept_route(links, proof_only(samples), proof_only(tolerance))
}
