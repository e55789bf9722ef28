// The sheet of paper, and the part of it that the window shows.
import shading { Camera2d, Vec2, vec2 }

pub const size = vec2(1760, 940)

// This much of the mount shows around the paper.
const margin: F32 = 14

// Fits the whole sheet into a window of this many pixels.
pub fn camera(window: Vec2) -> Camera2d {
  seen = window * ((size + 2 * margin) / window).max_abs_component()
  Camera2d { top_left: (size - seen) / 2, size: seen }
}

// How far a point is outside the paper. It's negative inside.
pub fn distance_outside(point: Vec2) -> F32 {
  beyond = (point - size / 2).abs() - size / 2
  max(beyond.x, beyond.y)
}
