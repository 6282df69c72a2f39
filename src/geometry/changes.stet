// Compares two surveys of one path.
pub module

import ./geometry { Centimetres, Profile }

// A distance at which two surveys differ. An elevation is none if that survey has no sample there.
pub data Change { distance: Centimetres, before: Centimetres?, after: Centimetres? }

pub fn between(before: Profile, after: Profile) -> List<Change> {
  // Every change that's listed is real.
  claim every change in result {
    change.before != change.after
      and change.before == before.sample_at(change.distance)
      and change.after == after.sample_at(change.distance)
  }

  // Every sample that's in only one of the surveys is listed.
  claim every point in before.points + after.points {
    (before.points.has(point) and after.points.has(point))
      or any change in result { change.distance == point.distance }
  }

  var distances = Set.of((before.points + after.points).map(point => point.distance)).keys()
  distances.sort()
  distances
    .map(distance => Change {
      distance,
      before: before.sample_at(distance),
      after: after.sample_at(distance),
    })
    .filter(change => change.before != change.after)
}

// How far the ground rose at this distance, or none if that's beyond the end of either survey.
// Resurveys seldom sample at the same distances, so this interpolates where one has no sample.
pub fn rise_at(distance: Centimetres, before: Profile, after: Profile) -> Int? {
  (try after.elevation_at(distance)) - (try before.elevation_at(distance))
}
