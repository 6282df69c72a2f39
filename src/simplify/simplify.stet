// Simplifies a profile from above: the result never dips below a sample.
pub module

part reach, search, tidy

import geometry { Centimetres, Point, Profile, interpolate, is_in_order, max_centimetres }

pub type Tolerance = Int where 0 <= it <= max_centimetres

// Whether a line at this elevation is on or above the sample, and within the tolerance of it.
pub spec fn clears(elevation: Int, sample: Point, tolerance: Int) -> Bool {
  sample.elevation <= elevation <= sample.elevation + tolerance
}

// Whether the line from `start` to `end` clears every sample along it, including those at its ends.
pub spec fn covers(start: Point, end: Point, samples: [Point], tolerance: Int) -> Bool {
  start.distance < end.distance and every sample in samples {
    if start.distance <= sample.distance <= end.distance {
      clears(interpolate(start, end, sample.distance), sample, tolerance)
    }
  }
}

// Whether two lines that meet at this distance and elevation would cover from `before` to `after`.
pub spec fn can_pass_through(
  before: Point,
  distance: Centimetres,
  elevation: Int,
  after: Point,
  samples: [Point],
  tolerance: Int,
) -> Bool {
  -max_centimetres <= elevation <= max_centimetres
    and covers(before, Point { distance, elevation }, samples, tolerance)
    and covers(Point { distance, elevation }, after, samples, tolerance)
}

// Whether `vertex` can be neither left out nor lowered by a centimetre, given its neighbours.
pub spec fn is_needed(
  before: Point,
  vertex: Point,
  after: Point,
  samples: [Point],
  tolerance: Int,
) -> Bool {
  not covers(before, after, samples, tolerance)
    and not can_pass_through(
      before,
      vertex.distance,
      vertex.elevation - 1,
      after,
      samples,
      tolerance,
    )
}

// Returns a profile with few vertices that's never below the survey, nor above it by more than the
// tolerance.
pub fn simplify(survey: Profile, tolerance: Tolerance) -> Profile {
  claim never panics
  claim terminates
  claim result.first() == survey.first() and result.last() == survey.last()
  claim every sample in survey.points {
    result.elevation_at(sample.distance) is some(elevation) and clears(elevation, sample, tolerance)
  }

  claim every vertex in result.points {
    any sample in survey.points { sample.distance == vertex.distance }
  }

  claim every i in 1..result.points.size - 1 {
    is_needed(
      result.points[i - 1],
      result.points[i],
      result.points[i + 1],
      survey.points,
      tolerance,
    )
  }

  route = tidied(find_route(survey.points, tolerance), survey.points, tolerance)
  Profile.of(route.map(vertex => vertex.point)) else panic("a route's distances increase")
}

// A point of a simplified profile. It stands at the distance of the sample with this index.
data Vertex { index: Size, point: Point }

// How far the vertex is above the ground.
fn Vertex.raise(self, samples: [Point]) -> Int { @point.elevation - samples[@index].elevation }

spec fn is_placed(vertex: Vertex, samples: [Point]) -> Bool {
  vertex.index < samples.size and vertex.point.distance == samples[vertex.index].distance
}

spec fn stands_on(vertex: Vertex, samples: [Point], tolerance: Int) -> Bool {
  is_placed(vertex, samples) and clears(vertex.point.elevation, samples[vertex.index], tolerance)
}

// Whether `end` may be the next vertex after `start`.
spec fn reaches(start: Vertex, end: Vertex, samples: [Point], tolerance: Int) -> Bool {
  stands_on(end, samples, tolerance) and covers(start.point, end.point, samples, tolerance)
}

// Whether these vertices lead from the first sample to the last, and clear all that are between.
spec fn is_route(route: [Vertex], samples: [Point], tolerance: Int) -> Bool {
  route.size > 0
    and samples.size > 0
    and route[0] == Vertex { index: 0, point: samples[0] }
    and route[route.size - 1].point == samples[samples.size - 1]
    and every i in 1..route.size { reaches(route[i - 1], route[i], samples, tolerance) }
}
