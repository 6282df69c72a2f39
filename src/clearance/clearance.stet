// Finds how close a span comes to the ground.
pub module

part stretch

import big { Integer }
import geometry { Centimetres, Point, Profile, max_centimetres }
import ./line { Radio, Span }

// A wire's elevation, less its sag and the ground, is within three times the range of one of them.
pub type Clearance = Int where -4 * max_centimetres <= it <= 4 * max_centimetres
