// How near to paint a tap has to be. Only solid paint counts, and distances are in the paper's
// units.
//
// Every tap, by mouse, pen, finger or key, catches him if it `touches` him, and otherwise names any
// copy that it touches. A finger that touches neither still catches him if it `reaches` him.
// World.accuse tries those, and hand.stet works out a finger's reach from its 12 pixels.
import shading { Vec2 }
import ./strokes { Stroke }

// Any tap may be this far from the middle rung of a stroke.
const allowance: F32 = 9

pub fn touches(at: Vec2, drawn: [Stroke]) -> Bool {
  drawn.any(stroke => stroke.is_solid() and stroke.distance_to_middle_rung(at) < allowance)
}

// Only a finger has a reach. Any other tap's is 0, which reaches nothing.
pub fn reaches(at: Vec2, reach: F32, drawn: [Stroke]) -> Bool {
  drawn.any(stroke => stroke.is_solid() and stroke.distance_to_nearest_part(at) < reach)
}
