// Simplifies a profile from above: the result never dips below a sample.
pub module

part reach, search

import geometry { Centimetres, Point, Profile, interpolate, is_in_order, max_centimetres }

pub type Tolerance = Int where 0 <= it <= max_centimetres

// Whether a line at this elevation is on or above the sample, and within the tolerance of it.
pub spec fn clears(elevation: Int, sample: Point, tolerance: Int) -> Bool {
  sample.elevation <= elevation <= sample.elevation + tolerance
}

// Whether the line from `start` to `end` clears every sample along it, including those at its ends.
pub spec fn covers(start: Point, end: Point, samples: [Point], tolerance: Int) -> Bool {
  start.distance < end.distance and every sample in samples {
    if start.distance <= sample.distance <= end.distance {
      clears(interpolate(start, end, sample.distance), sample, tolerance)
    }
  }
}

// Returns a profile with few vertices that's never below the survey, nor above it by more than the
// tolerance. Each vertex is at a surveyed distance.
pub fn simplify(survey: Profile, tolerance: Tolerance) -> Profile {
  claim result.first() == survey.first() and result.last() == survey.last()
  claim every sample in survey.points {
    result.elevation_at(sample.distance) is some(elevation) and clears(elevation, sample, tolerance)
  }

  route = find_route(survey.points, tolerance)
  Profile.of(route.map(vertex => vertex.point)) else panic("a route's distances increase")
}

// A point of a simplified profile. It stands at the distance of the sample with this index.
data Vertex { index: Size, point: Point }

spec fn stands_on(vertex: Vertex, samples: [Point], tolerance: Int) -> Bool {
  vertex.index < samples.size
    and vertex.point.distance == samples[vertex.index].distance
    and clears(vertex.point.elevation, samples[vertex.index], tolerance)
}

// Whether `end` may be the next vertex after `start`.
spec fn reaches(start: Vertex, end: Vertex, samples: [Point], tolerance: Int) -> Bool {
  stands_on(end, samples, tolerance) and covers(start.point, end.point, samples, tolerance)
}

// Whether these vertices lead from the first sample to the last, and clear all that are between.
spec fn is_route(route: [Vertex], samples: [Point], tolerance: Int) -> Bool {
  route.size > 0
    and samples.size > 0
    and route[0] == Vertex { index: 0, point: samples[0] }
    and route[route.size - 1].point == samples[samples.size - 1]
    and every i in 1..route.size { reaches(route[i - 1], route[i], samples, tolerance) }
}
