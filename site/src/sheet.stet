// The sheet of paper, and the part of it that the window shows.
import shading { Camera2d, Vec2, vec2 }

pub const size = vec2(1760, 940)

// The sheet with a margin of its mount.
const mounted = size + 28
const most_zoom: F32 = 5

// How far a point is outside the paper. It's negative inside.
pub fn distance_outside(point: Vec2) -> F32 {
  beyond = (point - size / 2).abs() - size / 2
  max(beyond.x, beyond.y)
}

// At a zoom of 1, the whole sheet fits the window. Below, `window` is that window's size in pixels.
pub data View { center: Vec2 = size / 2, zoom: F32 = 1 }

// It stops at the sheet's edges, so the painting can't be lost.
pub fn View.camera(self, window: Vec2) -> Camera2d {
  seen = window * ((mounted / window).max_abs_component() / @zoom)
  slack = ((mounted - seen) / 2).max(Vec2.zero())
  center = @center.max(size / 2 - slack).min(size / 2 + slack)
  Camera2d { top_left: center - seen / 2, size: seen }
}

pub fn View.point_under(self, window: Vec2, pixel: Vec2) -> Vec2 {
  camera = @camera(window)
  camera.top_left + pixel / window * camera.size
}

// Zooms by `scale`, and moves what was under the pixel `from` to `to`.
pub fn View.pinched(self, window: Vec2, from: Vec2, to: Vec2, scale: F32) -> View {
  zoom = (@zoom * scale).clamp(1, most_zoom)
  seen = View { zoom }.camera(window).size
  View { center: @point_under(window, from) - (to / window - 0.5) * seen, zoom }
}

// The point that the keys act on. The camera follows it as far as the sheet's edges let it.
pub fn View.aim(self) -> Vec2 { @center.max(Vec2.zero()).min(size) }

pub fn View.steered(self, offset: Vec2, scale: F32) -> View {
  View { center: @aim() + offset, zoom: (@zoom * scale).clamp(1, most_zoom) }
}
