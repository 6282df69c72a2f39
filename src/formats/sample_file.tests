import ./catalog { Catalog }

fn example() -> Profile {
  Profile.of([Point { distance: -1, elevation: 70_000 }, Point { distance: 250, elevation: -3 }])
    else panic("it's in order")
}

fn entry_for(saved: [u8], sample_count: Size) -> Entry {
  Catalog.new().next_entry("ridge", sample_count, checksum(saved))
}

test "samples read back" {
  saved = encode(example())
  expect verify(saved, entry_for(saved, 2)).points == example().points
}

test "any flipped bit or lost end is caught" {
  saved = encode(example())
  entry = entry_for(saved, 2)
  for at in 0..saved.size {
    expect verify(saved[..at], entry) fails Damage.wrong_checksum
    for bit in 0..8 {
      var damaged = copy saved
      damaged[at] ^= 1 << bit
      expect verify(damaged, entry) fails Damage.wrong_checksum
    }
  }
}

test "a file with the right checksum still has to hold the profile that's described" {
  for saved in [
    bytes.encode(Contents { distances: [0, 1], elevations: [0] }),
    bytes.encode(Contents { distances: [1, 0], elevations: [0, 0] }),
    bytes.encode(Contents { distances: [0], elevations: [0] }),
    copy "0,0\n1,0\n".bytes,
  ] {
    expect verify(saved, entry_for(saved, 2)) fails Damage.malformed
  }
}
