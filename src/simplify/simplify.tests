// Surveys are drawn small, so that ties and lines that just touch a sample are common.
type Gap = Int where 1 <= it <= 4
type Height = Int where -6 <= it <= 6
type SmallTolerance = Int where 0 <= it <= 5
type Survey = List<(Gap, Height)> where 1 <= it.size <= 24

fn samples_of(survey: Survey) -> List<Point> {
  var samples = List<Point>(), distance = -5
  for (gap, elevation) in survey {
    distance += gap
    samples.push(Point { distance, elevation })
  }

  samples
}

// The spec's rule for one line, in plain arithmetic that shares nothing with the code.
fn model_covers(start: Point, end: Point, samples: [Point], tolerance: Int) -> Bool {
  samples.all(sample => {
    if not (start.distance <= sample.distance <= end.distance) { return true }
    gain = (end.elevation - start.elevation) * (sample.distance - start.distance)
    elevation = start.elevation + gain.ceil_div(end.distance - start.distance)
    sample.elevation <= elevation <= sample.elevation + tolerance
  })
}

// Every point that's on this sample or above it by at most the tolerance, lowest first.
fn model_candidates(sample: Point, tolerance: Int) -> List<Point> {
  List.filled_by(tolerance + 1, raise => Point { ..sample, elevation: sample.elevation + raise })
}

test "a scan finds the lowest and the highest end at every sample that a line can reach" (
  survey: Survey,
  tolerance: SmallTolerance,
) {
  samples = samples_of(survey)
  for start in model_candidates(samples[0], tolerance) {
    var expected = List<Vertex>()
    for index in 1..samples.size {
      ends = model_candidates(samples[index], tolerance)
        .filter(end => model_covers(start, end, samples, tolerance))
      if ends.is_empty() { continue }
      expected.push(Vertex { index, point: ends[0] })
      expected.push(Vertex { index, point: ends[ends.size - 1] })
    }

    for first_index in [1, 3] {
      expect reachable_from(Vertex { index: 0, point: start }, first_index, samples, tolerance)
        == expected.filter(end => end.index >= first_index)
    }
  }
}
