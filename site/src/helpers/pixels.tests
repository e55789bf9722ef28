// Helpers for the page's tests, which read the picture that the GPU has drawn.
import shading { Rgb, Vec2, rgb, vec2 }
import test_tabs { BrowserTab, css, wait }
import ./eye { difference, points_near }
import ./tabs { on_screen }
import ../likeness { Likeness }
import ../pigments

// These are just off the paper, so they have the dark of the mount unless the view is zoomed in.
pub const left_mount = vec2(-9, 400)
pub const right_mount = vec2(1769, 400)

// Draws two frames. Paint that dried while drawing was off never reached the easel, so this also
// changes the window's width, which makes the easel start again.
pub fn look(tab: BrowserTab) {
  tab.set_gpu_drawing(true)
  tab.resize(if tab.bounding_box(css("canvas")).width == 1200.0 { 1201 } else { 1200 }, 720)
  wait(400ms)
}

// The color at a point of the paper.
pub fn color_at(tab: BrowserTab, point: Vec2) -> Rgb {
  (x, y) = on_screen(tab, point)
  color = tab.color_at(css("canvas"), x, y)
  rgb(F32(color.r), F32(color.g), F32(color.b)) / 255
}

pub fn shows(tab: BrowserTab, point: Vec2, color: Rgb) -> Bool {
  difference(color_at(tab, point), color) < 0.2
}

pub fn colors_near(tab: BrowserTab, center: Vec2, radius: F32) -> List<Rgb> {
  points_near(center, radius).map(point => color_at(tab, point))
}

pub fn count_near(tab: BrowserTab, center: Vec2, radius: F32, color: Rgb) -> Int {
  colors_near(tab, center, radius).count(seen => difference(seen, color) < 0.2)
}

pub fn count_changes(before: [Rgb], after: [Rgb]) -> Int {
  List.filled_by(before.size, k => difference(before[k], after[k])).count(change => change > 0.12)
}

pub fn flank(thing: Likeness) -> Vec2 { thing.rump.at.mix(thing.belly.center, 0.25) }

pub fn has_tail(tab: BrowserTab, thing: Likeness) -> Bool {
  shows(tab, thing.rump.place(vec2(32, -14)), pigments.sumi)
}

pub fn shows_whole_sheet(tab: BrowserTab) -> Bool {
  [left_mount, right_mount].all(point => color_at(tab, point).r < 0.3)
}

// Looks for a ring's red straight above a point, from `nearest` to `farthest` units away.
pub fn shows_ring_above(
  tab: BrowserTab,
  point: Vec2,
  nearest: F32,
  farthest: F32,
  stride: F32 = 4,
) -> Bool {
  count = ((farthest - nearest) / stride).round().to_int_clamped(0, 999) + 1
  above = List.filled_by(count, k => point - vec2(0, nearest + F32(k) * stride))
  above.any(at => shows(tab, at, pigments.vermilion))
}
