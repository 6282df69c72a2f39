// The file that holds one revision's samples. Its checksum is kept in the catalog, so a file that
// was swapped for another is caught as well as one that was damaged.
pub module

import bytes { Bytes }
import geometry { Centimetres, Point, Profile }
import xxh
import ./catalog { Entry }

data Contents { distances: List<Centimetres>, elevations: List<Centimetres> }

Contents is Bytes { is_saved = true }

pub table Damage | message: LogLine {
  wrong_checksum | "its samples don't match their checksum"
  malformed      | "its samples aren't the profile that the catalog describes"
}

pub fn encode(profile: Profile) -> List<u8> {
  bytes.encode(Contents {
    distances: profile.points.map(point => point.distance),
    elevations: profile.points.map(point => point.elevation),
  })
}

fn decode(saved: [u8]) -> Profile? {
  Contents { distances, elevations } = try bytes.try_decode<Contents>(saved)
  if distances.size != elevations.size { return none }
  Profile.of(List.filled_by(distances.size, i => Point {
    distance: distances[i],
    elevation: elevations[i],
  }))
}

pub fn checksum(saved: [u8]) -> u64 { xxh.xxh64(saved) }

// Returns the samples in these bytes, if they're the ones that the entry describes.
pub fn verify(saved: [u8], entry: Entry) -> Profile fails Damage {
  claim if succeeds { checksum(saved) == entry.checksum }

  if checksum(saved) != entry.checksum { fail Damage.wrong_checksum }
  profile = decode(saved) else fail Damage.malformed
  if profile.points.size != entry.sample_count { fail Damage.malformed }
  profile
}

pub proof fn samples_read_back(profile: Profile, entry: Entry) {
  require entry.checksum == checksum(encode(profile)), entry.sample_count == profile.points.size
  claim (verify(encode(profile), entry).points == profile.points) catch _ { false }
}
