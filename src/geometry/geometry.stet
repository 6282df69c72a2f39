// Points and profiles, in whole centimetres, and the straight lines between their points.
pub module

// This is far beyond any survey, and keeps the product of two differences within an i128.
pub const max_centimetres = 999_999_999_999_999_999

pub type Centimetres = Int where -max_centimetres <= it <= max_centimetres

pub data Point { distance: Centimetres, elevation: Centimetres }

pub spec fn is_in_order(points: [Point]) -> Bool {
  every later in 0..points.size {
    every earlier in 0..later { points[earlier].distance < points[later].distance }
  }
}

// The samples of a survey, or the vertices of a simplified one.
pub type Profile { pub readonly points: List<Point> }
  claim @points.size > 0
  claim is_in_order(@points)

pub fn Profile.starting_at(first: Point) -> Profile {
  claim result.points == [first]

  Profile { points: [first] }
}

// Returns none unless there's at least one point, and each is farther along than the one before.
pub fn Profile.of(take points: List<Point>) -> Profile? {
  claim (result is not none) == (old points.size > 0 and is_in_order(old points))
  claim if result is some(profile) { profile.points == old points }

  if points.is_empty() { return none }
  for i in 1..points.size {
    invariant is_in_order(points[..i])

    if points[i - 1].distance >= points[i].distance { return none }
  }

  Profile { points }
}

pub fn Profile.first(self) -> Point { @points[0] }

pub fn Profile.last(self) -> Point { @points[@points.size - 1] }

// Whether the profile has an elevation all the way from one distance to the other.
pub fn Profile.reaches(self, from: Centimetres, to: Centimetres) -> Bool {
  @first().distance <= from and to <= @last().distance
}

// Adds a point at the end. Returns false, and adds nothing, unless it's beyond the last one.
pub fn Profile.extend_to(edit self, point: Point) -> Bool {
  claim result == (point.distance > (old self).last().distance)
  claim @points == if result { old @points + [point] } else { old @points }

  if point.distance <= @last().distance { return false }
  @points.push(point)
  true
}

// The elevation of the straight line from `start` to `end` at this distance, rounded up.
pub fn interpolate(start: Point, end: Point, distance: Centimetres) -> Centimetres {
  require start.distance < end.distance, start.distance <= distance <= end.distance

  // It's the least whole elevation that isn't below the line.
  claim {
    run = end.distance - start.distance
    scaled_gain = (end.elevation - start.elevation) * (distance - start.distance)
    (result - 1 - start.elevation) * run < scaled_gain <= (result - start.elevation) * run
  }

  run = end.distance - start.distance
  scaled_drop = i128(start.elevation - end.elevation) * (distance - start.distance)
  Int(start.elevation - scaled_drop.floor_div(run))
}

// The profile's elevation at this distance, rounded up, or none if that's beyond either end.
pub fn Profile.elevation_at(self, distance: Centimetres) -> Centimetres? {
  claim (result is not none) == (@first().distance <= distance <= @last().distance)
  claim every point in @points {
    if point.distance == distance { result == point.elevation }
  }

  claim every i in 1..@points.size {
    if @points[i - 1].distance < distance < @points[i].distance {
      result == interpolate(@points[i - 1], @points[i], distance)
    }
  }

  next = @points.partition_point(point => point.distance < distance)
  end = try @points.get(next)
  if end.distance == distance { return end.elevation }
  interpolate(try @points.get(next - 1), end, distance)
}

// The elevation of the point at exactly this distance, if there is one.
pub fn Profile.sample_at(self, distance: Centimetres) -> Centimetres? {
  claim every point in @points {
    if point.distance == distance { result == point.elevation }
  }

  claim if result is some(elevation) { @points.has(Point { distance, elevation }) }

  next = try @points.get(@points.partition_point(point => point.distance < distance))
  if next.distance == distance { next.elevation } else { none }
}
