// What the person is asking for. The handlers note it here, and the frame loop collects it.
import shading { Vec2 }
import extra/gestures { Motion }
import ./hand { Hand }
import ./sheet { View }

// Places are in the paper's units.
pub type Request = tap(Vec2) | breeze | hint

pub var hand = Hand()

var requests: List<Request> = []

pub fn resize(size: Vec2) { @hand.resize(size) }

pub fn show_whole_sheet() { @hand.viewpoint = View {} }

pub fn ask(request: Request) { @requests.push(request) }

pub fn take_requests() -> List<Request> { replace(edit @requests, []) }

pub fn press(event: PointerEvent) { @hand.press(event) }

pub fn move(event: PointerEvent) { @hand.move(event) }

pub fn lift(event: PointerEvent) {
  if @hand.lift(event) is some(at) { ask(:tap(at)) }
}

pub fn cancel(event: PointerEvent) { @hand.cancel(event) }

pub fn press_key(event: KeyEvent) {
  if @hand.press_key(event) is some(at) { ask(:tap(at)) }
}

pub fn look(motion: Motion) { @hand.look(motion) }
