// The spans of an overhead line or a radio link.
pub module

import geometry { Centimetres, max_centimetres }

pub const max_span = 100_000_000

pub type Sag = Int where 0 <= it <= max_centimetres

pub type Height = Int where 0 <= it <= max_centimetres

// How high the wire or antenna is: at a fixed elevation, or at a height above whichever ground it's
// checked against.
pub type Level = elevation(Centimetres) | height(Height)

pub data Support { distance: Centimetres, level: Level }

// A wire or a radio path from one support to the next. The sag is measured at mid-span.
pub data Span { start: Support, end: Support, sag: Sag }
  where start.distance < end.distance, end.distance - start.distance <= max_span

pub type Length = Int where 1 <= it <= max_span

pub fn Span.length(self) -> Length { @end.distance - @start.distance }

pub type Positive = Int where 1 <= it <= 999_999_999_999_999_999

// A radio link also has to clear the earth's bulge, and 60% of its first Fresnel zone.
pub data Radio { megahertz: Positive, earth_radius_km: Positive }
