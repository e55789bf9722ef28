// What the person is asking for. The handlers note it here, and the frame loop collects it.
import shading { Vec2, vec2 }
import extra/gestures { Motion, Pointers }
import ./sheet { View }

// Places are in the paper's units.
pub type Request = tap(Vec2) | breeze | hint

pub var viewpoint = View {}

// Where one finger or the mouse is held down, shedding pollen.
pub var held: Vec2? = none

var requests: List<Request> = []
var pointers = Pointers()
var window = vec2(1, 1)

// The canvas's size, in the units of pointer events.
pub fn resize(size: Vec2) { @window = size.max(vec2(1, 1)) }

pub fn show_whole_sheet() { @viewpoint = View {} }

pub fn ask(request: Request) { @requests.push(request) }

pub fn take_requests() -> List<Request> { replace(edit @requests, []) }

pub fn press(event: PointerEvent) {
  @pointers.press(event)
  @held = if @pointers.count() == 1 and event.button == 0 { on_paper(event) } else { none }
}

// A drag that isn't shedding pollen moves the view.
pub fn move(event: PointerEvent) {
  if @held is not none { @held = on_paper(event) }
  if @pointers.move(event) is some(motion) and @held is none { look(motion) }
}

pub fn lift(event: PointerEvent) {
  @held = none
  if @pointers.lift(event) { ask(:tap(on_paper(event))) }
}

pub fn cancel(event: PointerEvent) {
  @held = none
  @pointers.cancel(event)
}

pub fn press_key(event: KeyEvent) {
  if gestures.key(event, F64(@window.x), F64(@window.y)) is some(motion) { look(motion) }
}

pub fn look(motion: Motion) {
  (to, moved) = (vec2(F32(motion.x), F32(motion.y)), vec2(F32(motion.dx), F32(motion.dy)))
  @viewpoint = @viewpoint.pinched(@window, to - moved, to, F32(motion.scale))
}

fn on_paper(event: PointerEvent) -> Vec2 {
  @viewpoint.point_under(@window, vec2(F32(event.x), F32(event.y)))
}
