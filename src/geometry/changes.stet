// Compares two surveys of one path.
pub module

import ./geometry { Centimetres, Profile }

// A distance at which two surveys differ. An elevation is none if that survey has no sample there.
pub data Change { distance: Centimetres, before: Centimetres?, after: Centimetres? }

pub fn between(before: Profile, after: Profile) -> List<Change> {
  // Every change that's listed is real.
  claim every change in result {
    change.before != change.after
      and change.before == before.sample_at(change.distance)
      and change.after == after.sample_at(change.distance)
  }

  // Every sample that's in only one of the surveys is listed.
  claim every point in before.points + after.points {
    (before.points.has(point) and after.points.has(point))
      or any change in result { change.distance == point.distance }
  }

  // They're listed nearest first, and each only once.
  claim every later in 0..result.size {
    every earlier in 0..later { result[earlier].distance < result[later].distance }
  }

  var distances = Set.of((before.points + after.points).map(point => point.distance)).keys()
  prove distances.all_distinct(distance => distance)
  distances.sort()
  prove distances.all_distinct(distance => distance)
  prove every later in 0..distances.size {
    every earlier in 0..later { distances[earlier] < distances[later] }
  }

  distances
    .map(distance => Change {
      distance,
      before: before.sample_at(distance),
      after: after.sample_at(distance),
    })
    .filter(change => change.before != change.after)
}

// How far the ground rose at this distance, or none if that's beyond the end of either survey.
// Resurveys seldom sample at the same distances, so this interpolates where one has no sample.
pub fn rise_at(distance: Centimetres, before: Profile, after: Profile) -> Int? {
  claim (result is not none)
    == (before.first().distance <= distance <= before.last().distance
      and after.first().distance <= distance <= after.last().distance)
  claim if before.elevation_at(distance) is some(was)
      and after.elevation_at(distance) is some(now) {
    result is some(rise) and was + rise == now
  }

  // Where both surveys measured the ground, no rounding can hide or shrink a rise.
  claim every was in before.points {
    every now in after.points {
      if was.distance == distance and now.distance == distance {
        result is some(rise) and was.elevation + rise == now.elevation
      }
    }
  }

  (try after.elevation_at(distance)) - (try before.elevation_at(distance))
}
