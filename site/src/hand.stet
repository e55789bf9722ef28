// What the person's fingers, mouse or keys are doing to the painting. It has no vars, so that a
// plain test can use the right button, which a page test can't drag.
import shading { Vec2, vec2 }
import extra/gestures { Motion, Pointers }
import ./sheet { View }

// In the paper's units. It's too short to step over the smallest shape.
const arrow_stride: F32 = 20

// In pixels. A finger hides what's under it, so it may miss him by this much.
const finger_reach: F32 = 12

// `held` is where one finger or the mouse is held down, shedding pollen. `window` is the canvas's
// size, in the units of pointer events.
pub type Hand {
  pub viewpoint: View = View {},
  pub readonly held: Vec2? = none,
  pub readonly has_pollen: Bool = true,
  pointers: Pointers = Pointers(),
  window: Vec2 = vec2(1, 1),
}

pub fn Hand.new() -> Hand { Hand {} }

pub fn Hand.resize(edit self, size: Vec2) { @window = size.max(vec2(1, 1)) }

// Without pollen, every drag moves the view, even one that has already begun.
pub fn Hand.set_pollen(edit self, has_pollen: Bool) { (@has_pollen, @held) = (has_pollen, none) }

pub fn Hand.press(edit self, event: PointerEvent) {
  @pointers.press(event)
  is_shedding = @has_pollen and @pointers.count() == 1 and event.button == 0
  @held = if is_shedding { @on_paper(event) } else { none }
}

// A drag that isn't shedding pollen moves the view.
pub fn Hand.move(edit self, event: PointerEvent) {
  if @held is not none { @held = @on_paper(event) }
  if @pointers.move(event) is some(motion) and @held is none { @look(motion) }
}

// Returns the point of the paper that was tapped, if this ends a tap.
pub fn Hand.lift(edit self, event: PointerEvent) -> Vec2? {
  @held = none
  if @pointers.lift(event) and event.button == 0 { @on_paper(event) } else { none }
}

// How far from his paint this pointer's tap can catch him, in the paper's units.
pub fn Hand.reach_of(self, event: PointerEvent) -> F32 {
  if event.touch { finger_reach * @viewpoint.camera(@window).size.x / @window.x } else { 0 }
}

pub fn Hand.cancel(edit self, event: PointerEvent) {
  @held = none
  @pointers.cancel(event)
}

// A hidden page may never hear that a finger or a button has been lifted.
pub fn Hand.let_go(edit self) { (@held, @pointers) = (none, Pointers()) }

// Returns the point of the paper that was tapped, if this key taps.
pub fn Hand.press_key(edit self, event: KeyEvent) -> Vec2? {
  if event.key is "Enter" | " " and not event.repeat { return @viewpoint.aim() }

  // A motion is the paper's, so the aim goes the other way.
  motion = try gestures.key(event, F64(@window.x), F64(@window.y))
  way = vec2(F32(-motion.dx), F32(-motion.dy)).normalize_or_zero()
  @viewpoint = @viewpoint.steered(way * arrow_stride, F32(motion.scale))
  none
}

// Where the keys would tap, as a percentage of the way across and down the canvas.
pub fn Hand.aim_in_window(self) -> Vec2 {
  camera = @viewpoint.camera(@window)
  (@viewpoint.aim() - camera.top_left) / camera.size * 100
}

pub fn Hand.look(edit self, motion: Motion) {
  (to, moved) = (vec2(F32(motion.x), F32(motion.y)), vec2(F32(motion.dx), F32(motion.dy)))
  @viewpoint = @viewpoint.pinched(@window, to - moved, to, F32(motion.scale))
}

fn Hand.on_paper(self, event: PointerEvent) -> Vec2 {
  @viewpoint.point_under(@window, vec2(F32(event.x), F32(event.y)))
}
