// The spans of an overhead line or a radio link.
pub module

import geometry { Point, max_centimetres }

pub const max_span = 100_000_000

pub type Sag = Int where 0 <= it <= max_centimetres

// A wire or a radio path from one support to the next. The sag is measured at mid-span.
pub data Span { start: Point, end: Point, sag: Sag }
  where start.distance < end.distance, end.distance - start.distance <= max_span
