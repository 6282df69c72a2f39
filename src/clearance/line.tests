// Short ways for a test to write a support.
pub fn at_elevation(distance: Centimetres, elevation: Centimetres) -> Support {
  Support { distance, level: :elevation(elevation) }
}

pub fn at_height(distance: Centimetres, height: Height) -> Support {
  Support { distance, level: :height(height) }
}
