// Finds where a straight line from one vertex can end.
part of simplify

data Slope { rise: Rise, run: Run }
type Rise = Int where -4 * max_centimetres <= it <= 4 * max_centimetres
type Run = Int where 1 <= it <= 2 * max_centimetres

fn Slope.is_below(self, other: Slope) -> Bool { i128(@rise) * other.run < i128(other.rise) * @run }

// The slopes that a line from some vertex may have: above `floor`, and no higher than `ceiling`.
data Cone { floor: Slope, ceiling: Slope }

spec fn Cone.admits(self, slope: Slope) -> Bool {
  @floor.is_below(slope) and not @ceiling.is_below(slope)
}

fn slope_between(start: Point, end: Point) -> Slope {
  require start.distance < end.distance

  Slope { rise: end.elevation - start.elevation, run: end.distance - start.distance }
}

// The slopes of the lines from `start` that clear this sample. Elevations round up, so a line may
// pass below the sample by anything less than a centimetre.
fn Cone.clearing(start: Point, sample: Point, tolerance: Tolerance) -> Cone {
  require start.distance < sample.distance

  Slope { rise, run } = slope_between(start, sample)
  Cone { floor: Slope { rise: rise - 1, run }, ceiling: Slope { rise: rise + tolerance, run } }
}

fn Cone.intersection(self, other: Cone) -> Cone {
  claim every slope: Slope {
    if result.admits(slope) { @admits(slope) and other.admits(slope) }
  }

  Cone {
    floor: if @floor.is_below(other.floor) { other.floor } else { @floor },
    ceiling: if other.ceiling.is_below(@ceiling) { other.ceiling } else { @ceiling },
  }
}

fn Cone.is_empty(self) -> Bool { not @floor.is_below(@ceiling) }

// The lowest and the highest points at which a line can end, at one distance.
data Landing { lowest: Point, highest: Point }

// Returns none if the cone has no whole elevation at this distance.
fn Cone.landing(self, start: Point, distance: Centimetres) -> Landing? {
  require start.distance < distance

  claim if result is some(landing) {
    every end in [landing.lowest, landing.highest] {
      end.distance == distance and @admits(slope_between(start, end))
    }
  }

  run = distance - start.distance
  lowest = start.elevation + (i128(@floor.rise) * run).floor_div(@floor.run) + 1
  highest = start.elevation + (i128(@ceiling.rise) * run).floor_div(@ceiling.run)

  // A vertex is a point like any other, so it has to stay in the range of elevations.
  low = max(lowest, -max_centimetres)
  high = min(highest, max_centimetres)
  if low > high { return none }
  Landing {
    lowest: Point { distance, elevation: Int(low) },
    highest: Point { distance, elevation: Int(high) },
  }
}

// Returns the lowest and the highest vertex that one line from `start` can reach, at each sample
// from `first_index` on. The cone narrows with each sample, and the scan ends when it closes.
fn reachable_from(
  start: Vertex,
  first_index: Size,
  samples: [Point],
  tolerance: Tolerance,
) -> List<Vertex> {
  proved require is_in_order(samples), stands_on(start, samples, tolerance)

  claim every end in result {
    first_index <= end.index and reaches(start, end, samples, tolerance)
  }

  var ends = List<Vertex>()
  next = samples.get(start.index + 1) else return ends
  var cone = Cone.clearing(start.point, next, tolerance)
  for index in start.index + 1..samples.size {
    invariant every end in ends {
      first_index <= end.index and reaches(start, end, samples, tolerance)
    }

    invariant cone.only_clears(start, index, samples, tolerance)

    cone = cone.intersection(Cone.clearing(start.point, samples[index], tolerance))
    if cone.is_empty() { break }
    if index < first_index { continue }

    landing = cone.landing(start.point, samples[index].distance) else continue
    lowest = Vertex { index, point: landing.lowest }
    highest = Vertex { index, point: landing.highest }
    proof admitted_line_reaches(cone, start, lowest, samples, tolerance)
    proof admitted_line_reaches(cone, start, highest, samples, tolerance)
    ends.push(lowest)
    ends.push(highest)
  }

  ends
}

// Whether each line that the cone admits clears the samples after `start` and before `end_index`.
spec fn Cone.only_clears(
  self,
  start: Vertex,
  end_index: Int,
  samples: [Point],
  tolerance: Tolerance,
) -> Bool {
  every slope: Slope {
    every index, sample in samples {
      if @admits(slope) and index < end_index and start.point.distance < sample.distance {
        Cone.clearing(start.point, sample, tolerance).admits(slope)
      }
    }
  }
}

proof fn admitted_line_clears(start: Point, end: Point, sample: Point, tolerance: Tolerance) {
  require start.distance < sample.distance <= end.distance
  require Cone.clearing(start, sample, tolerance).admits(slope_between(start, end))
  claim clears(interpolate(start, end, sample.distance), sample, tolerance)
}

proof fn admitted_line_reaches(
  cone: Cone,
  start: Vertex,
  end: Vertex,
  samples: [Point],
  tolerance: Tolerance,
) {
  require is_in_order(samples), stands_on(start, samples, tolerance)
  require start.index < end.index < samples.size, end.point.distance == samples[end.index].distance
  require cone.only_clears(start, end.index + 1, samples, tolerance)
  require cone.admits(slope_between(start.point, end.point))
  claim reaches(start, end, samples, tolerance)

  prove every index in start.index + 1..end.index + 1 {
    clears(interpolate(start.point, end.point, samples[index].distance), samples[index], tolerance)
  } by {
    admitted_line_clears(start.point, end.point, samples[index], tolerance)
  }
}
