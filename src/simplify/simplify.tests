import random
import xxh

// Surveys are drawn small, so that ties and lines that just touch a sample are common.
type Gap = Int where 1 <= it <= 4
type Elevation = Int where -6 <= it <= 6
type SmallTolerance = Int where 0 <= it <= 5
type Survey = List<(Gap, Elevation)> where 1 <= it.size <= 24

fn samples_of(survey: Survey) -> List<Point> {
  var samples = List<Point>(), distance = -5
  for (gap, elevation) in survey {
    distance += gap
    samples.push(Point { distance, elevation })
  }

  samples
}

// The line's elevation at the sample's distance, rounded up.
fn model_line(start: Point, end: Point, sample: Point) -> Int {
  gain = (end.elevation - start.elevation) * (sample.distance - start.distance)
  start.elevation + gain.ceil_div(end.distance - start.distance)
}

// The spec's rule for one line, in plain arithmetic that shares nothing with the code.
fn model_covers(start: Point, end: Point, samples: [Point], tolerance: Int) -> Bool {
  samples.all(sample => {
    if not (start.distance <= sample.distance <= end.distance) { return true }
    sample.elevation <= model_line(start, end, sample) <= sample.elevation + tolerance
  })
}

// Every point that's on this sample or above it by at most the tolerance, lowest first.
fn model_candidates(sample: Point, tolerance: Int) -> List<Point> {
  List.filled_by(tolerance + 1, raise => Point { ..sample, elevation: sample.elevation + raise })
}

test "a scan finds the lowest and the highest end at every sample that a line can reach" (
  survey: Survey,
  tolerance: SmallTolerance,
) {
  samples = samples_of(survey)
  for start in model_candidates(samples[0], tolerance) {
    var expected = List<Vertex>()
    for index in 1..samples.size {
      ends = model_candidates(samples[index], tolerance)
        .filter(end => model_covers(start, end, samples, tolerance))
      if ends.is_empty() { continue }
      expected.push(Vertex { index, point: ends[0] })
      expected.push(Vertex { index, point: ends[ends.size - 1] })
    }

    for first_index in [1, 3] {
      expect reachable_from(Vertex { index: 0, point: start }, first_index, samples, tolerance)
        == expected.filter(end => end.index >= first_index)
    }
  }
}

fn simplified(samples: [Point], tolerance: Tolerance) -> List<Point> {
  survey = Profile.of(samples) else panic("the samples are in order")
  simplify(survey, tolerance).points
}

fn points(pairs: [(Centimetres, Centimetres)]) -> List<Point> {
  pairs.map(((distance, elevation)) => Point { distance, elevation })
}

fn expect_envelope(vertices: [Point], samples: [Point], tolerance: Int) {
  expect vertices.first() == samples.first() and vertices.last() == samples.last()
  for i in 1..vertices.size {
    expect vertices[i - 1].distance < vertices[i].distance
    expect model_covers(vertices[i - 1], vertices[i], samples, tolerance)
  }
}

test "a simplified profile stays on top, within the tolerance, and keeps its ends" (
  survey: Survey,
  tolerance: SmallTolerance,
) {
  samples = samples_of(survey)
  expect_envelope(simplified(samples, tolerance), samples, tolerance)
}

test "no vertex can be left out, or lowered by any amount" (
  survey: Survey,
  tolerance: SmallTolerance,
) {
  samples = samples_of(survey)
  vertices = simplified(samples, tolerance)
  for i in 1..vertices.size - 1 {
    (before, vertex, after) = (vertices[i - 1], vertices[i], vertices[i + 1])
    expect not model_covers(before, after, samples, tolerance)
    for drop in 1..=tolerance {
      lower = Point { ..vertex, elevation: vertex.elevation - drop }
      expect not (model_covers(before, lower, samples, tolerance)
        and model_covers(lower, after, samples, tolerance))
    }
  }
}

// Where tidying leaves a vertex that has these neighbours, or none if it leaves it out.
fn model_tidied_vertex(
  before: Point,
  vertex: Point,
  after: Point,
  samples: [Point],
  tolerance: Int,
) -> Point? {
  if model_covers(before, after, samples, tolerance) { return none }
  between = samples.filter(sample => before.distance < sample.distance < after.distance)
  if between.has(vertex) { return vertex }

  corner = between.max_by(sample => (sample.elevation - model_line(before, after, sample)).abs())
    else panic("the vertex is between its neighbours")
  ground = between.first_where(sample => sample.distance == vertex.distance)
    else panic("the vertex is at a surveyed distance")
  for candidate in [corner] + model_candidates(ground, tolerance) {
    if model_covers(before, candidate, samples, tolerance)
        and model_covers(candidate, after, samples, tolerance) {
      return candidate
    }
  }

  panic("the vertex is one of the candidates")
}

// Goes along the whole route, again and again, until nothing changes. The order decides which
// vertices are left, and they have to be the same in every version.
fn model_tidied(take route: List<Point>, samples: [Point], tolerance: Int) -> List<Point> {
  loop {
    var next = copy route, at = 1
    while at < next.size - 1 {
      match model_tidied_vertex(next[at - 1], next[at], next[at + 1], samples, tolerance) {
        some(vertex) => {
          next[at] = vertex
          at += 1
        }
        none => next.remove(at)
      }
    }

    if next == route { return route }
    route = next
  }
}

fn expect_tidied_as_model(route: [Vertex], samples: [Point], tolerance: Tolerance) {
  expect tidied(route, samples, tolerance).map(vertex => vertex.point)
    == model_tidied(route.map(vertex => vertex.point), samples, tolerance)
}

// A route with a vertex at every sample has far more to tidy than any that the search finds.
test "tidying gives what whole passes would, however much is spare" (
  seed: u64,
  tolerance: SmallTolerance,
) {
  var rng = random.new(seed)
  for _ in 0..10 {
    samples = rough_ground(u64(rng.below(1_000_000)), 40, 6)
    var route = List<Vertex>()
    for index, sample in samples {
      raise = if index == 0 or index == samples.size - 1 { 0 } else { rng.below(tolerance + 1) }
      route.push(Vertex { index, point: Point { ..sample, elevation: sample.elevation + raise } })
    }

    expect_tidied_as_model(route, samples, tolerance)
  }
}

// Ground that gains `rise` at each of `up` samples, and then loses `fall` at each of `down`.
fn regular_ground(up: Size, rise: Int, down: Size, fall: Int, count: Size) -> List<Point> {
  var samples = List<Point>(), elevation = 0
  for i in 0..count {
    samples.push(Point { distance: i * 100, elevation })
    elevation += if i % (up + down) < up { rise } else { -fall }
  }

  samples
}

// Here a change at the far end leads to another, one vertex nearer in each pass.
test "tidying gives what whole passes would, on ridges and terraces that end anywhere" {
  (up, rise, down, fall, tolerance) = each((20, 8, 10, 16, 100), (5, 0, 20, -7, 20))
  samples = regular_ground(up, rise, down, fall, each(120..150))
  expect_tidied_as_model(find_route(samples, tolerance), samples, tolerance)
}

test "a corner isn't raised if it needn't be" {
  ridge = points([(0, 0), (10, 50), (20, 100), (30, 50), (40, 0)])
  expect simplified(ridge, each(0, 10, 500)) == points([(0, 0), (20, 100), (40, 0)])
}

test "a densely surveyed embankment needs four vertices, all on the ground" {
  samples = List.filled_by(3001, distance => Point {
    distance,
    elevation: min(min(distance, 3000 - distance), 1000),
  })

  vertices = simplified(samples, each(0, 5, 50))
  expect vertices.size == 4 and vertices.all(vertex => samples.has(vertex))
}

test "a generous tolerance isn't used up without need" {
  hill = List.filled_by(101, distance => Point { distance, elevation: distance * (100 - distance) })
  vertices = simplified(hill, 1_000_000)

  // The lowest tent reaches about 5,000.
  expect vertices.size == 3 and vertices[1].elevation < 5500
}

test "a vertex is raised to carry its lines over a rounded hill" {
  hill = points([(0, 0), (10, 30), (20, 40), (30, 30), (40, 0)])
  expect simplified(hill, 20) == points([(0, 0), (20, 59), (40, 0)])
}

test "one or two samples are kept as they are" {
  for samples in [points([(7, -2)]), points([(7, -2), (8, 90)])] {
    expect simplified(samples, each(0, 1000)) == samples
  }
}

test "samples on a line that's rounded up need only its ends" {
  expect simplified(points([(0, 0), (1, 1), (2, 1), (3, 1), (4, 2), (6, 2)]), 0)
    == points([(0, 0), (6, 2)])
}

test "a dip is bridged only if it's within the tolerance, and a bump is never cut" {
  dip = points([(0, 0), (10, -5), (20, 0)])
  expect simplified(dip, 5) == points([(0, 0), (20, 0)])
  expect simplified(dip, 4).size == 3
  expect simplified(points([(0, 0), (10, 1), (20, 0)]), 1000).size == 3
}

test "the largest numbers don't overflow" {
  far = max_centimetres
  samples = points([(-far, -far), (1 - far, far), (0, -far), (1, far), (far - 1, far), (far, -far)])
  vertices = simplified(samples, each(0, 1, far))
  expect vertices.first() == samples.first() and vertices.last() == samples.last()
}

// Hills with up to `noise` centimetres of roughness on them.
fn rough_ground(seed: u64, count: Size, noise: Size) -> List<Point> {
  var rng = random.new(seed), samples = List<Point>(), slope = 0, elevation = 0
  for distance in 0..count {
    slope += rng.below(3) - 1
    elevation += slope
    samples.push(Point { distance, elevation: elevation / 4 + rng.below(noise + 1) })
  }

  samples
}

// The fewest vertices that any route has, found by trying every line between two candidates.
fn model_fewest_vertices(samples: [Point], tolerance: Int) -> Int {
  var fewest: List<(Size, Point, Int)> = [(0, samples[0], 1)]
  for index in 1..samples.size {
    for end in model_candidates(
      samples[index],
      if index == samples.size - 1 { 0 } else { tolerance },
    ) {
      var best = samples.size
      for (start_index, start, count) in fewest {
        if start_index == index or count + 1 >= best { continue }
        if model_covers(start, end, samples[start_index..=index], tolerance) { best = count + 1 }
      }

      fewest.push((index, end, best))
    }
  }

  fewest[fewest.size - 1].2
}

test "on rough ground, a route has within a tenth of the fewest vertices" {
  samples = rough_ground(each(1, 2, 3), 150, each(0, 4, 8))
  vertices = simplified(samples, 8)
  expect_envelope(vertices, samples, 8)
  fewest = model_fewest_vertices(samples, 8)
  expect fewest <= vertices.size <= fewest + fewest.ceil_div(10)
}

// Users keep what a revision simplified to, so the same samples and tolerance have to give the same
// vertices in every version. The answers from here on are the first version's. If they change, it's
// the code that needs mending, even if the new vertices are as good.
test "a survey of 3,000 samples simplifies to the vertices that it always has" {
  expect simplified(rough_ground(1, 3000, 20), 100) == points([
    (0, 10),
    (45, 110),
    (196, -118),
    (344, -645),
    (491, -1585),
    (971, -6043),
    (1119, -7164),
    (1500, -11131),
    (1594, -12327),
    (1754, -14478),
    (1987, -17544),
    (2245, -20537),
    (2492, -23976),
    (2708, -26505),
    (2834, -28396),
    (2885, -29265),
    (2995, -30863),
    (2999, -30925),
  ])
}

// Samples at uneven distances, on ground with level stretches, which give ties, and with cliffs.
fn terraced_ground(seed: u64, count: Size) -> List<Point> {
  var rng = random.new(seed), samples = List<Point>(), distance = -50_000, elevation = 0, slope = 0
  for _ in 0..count {
    if rng.below(30) == 0 { slope = rng.below(5) - 2 }
    if rng.below(200) == 0 { elevation += rng.below(1001) - 500 }
    gap = 10 * (1 + rng.below(4))
    distance += gap
    elevation += slope * gap / 10
    samples.push(Point { distance, elevation })
  }

  samples
}

type Ground = smooth | rough | terraced

fn Ground.samples(self) -> List<Point> {
  match self {
    :smooth => rough_ground(2, 3000, 0)
    :rough => rough_ground(3, 3000, 40)
    :terraced => terraced_ground(4, 3000)
  }
}

// The number of vertices, and a hash of them.
fn fingerprint(ground: Ground, tolerance: Tolerance) -> (Size, Text) {
  vertices = simplified(ground.samples(), tolerance)
  lines = vertices.map(vertex => "{vertex.distance},{vertex.elevation}\n").join("")
  (vertices.size, xxh.xxh64(lines).hex(16))
}

test fingerprint {
  :smooth, 0      => (633, "474471a2742c443f")
  :smooth, 3      => (128, "109fb8c869bbf238")
  :smooth, 25     => (34, "5d3db11ae0c57a28")
  :smooth, 100    => (14, "3e6a7ded9c2a2122")
  :smooth, 1000   => (5, "b6a28aea2dc96fa6")
  :rough, 0       => (2921, "f99ee32de43eb9fd")
  :rough, 3       => (2515, "434ea05cc8eeae99")
  :rough, 25      => (904, "46a65fd49fccbdd5")
  :rough, 100     => (20, "4aa48db9a2d7a1b6")
  :rough, 1000    => (4, "634e54ba0ce27fb0")
  :terraced, 0    => (107, "7403e06118f600a6")
  :terraced, 3    => (104, "22f30718e0ac6011")
  :terraced, 25   => (77, "dccbf0b417431fb6")
  :terraced, 100  => (44, "3d3b63e147c8e2d2")
  :terraced, 1000 => (6, "7b2690358cafd22e")
}
