// What the person is asking for. The handlers note it here, and the frame loop collects it.
import shading { Vec2 }
import tab
import extra/gestures { Motion }
import ./hand { Hand }
import ./sheet { View }

// Places and distances are in the paper's units.
pub type Request =
  | tap(at: Vec2, reach: F32)
  | breeze
  | hint
  | start_game
  | stop_game
  | catch_up(absence: Duration)

pub var hand = Hand()

var requests: List<Request> = []

// A page that's opened in the background waits to be seen. An absence is timed by the wall clock,
// since the others may stop while a phone sleeps.
task notice_absences {
  await until tab.visible
  loop {
    await until not tab.visible
    @hand.let_go()
    hidden_at = Clock.now()
    await until tab.visible
    ask(:catch_up(Clock.now() - hidden_at))
  }
}

pub fn resize(size: Vec2) { @hand.resize(size) }

// Any requests that are waiting were meant for the last inn.
pub fn reset_for_new_inn() { (@hand.viewpoint, @requests) = (View {}, []) }

// Shows the whole sheet, and leaves the keys' cross where it is on the paper.
pub fn zoom_out() { @hand.viewpoint.zoom = 1 }

pub fn allow_pollen(is_allowed: Bool) {
  if is_allowed != @hand.has_pollen { @hand.set_pollen(is_allowed) }
}

pub fn ask(request: Request) { @requests.push(request) }

// The oldest that's waiting.
pub fn take_request() -> Request? {
  if @requests.is_empty() { none } else { @requests.remove(0) }
}

pub fn press(event: PointerEvent) { @hand.press(event) }

pub fn move(event: PointerEvent) { @hand.move(event) }

pub fn lift(event: PointerEvent) {
  if @hand.lift(event) is some(at) { ask(:tap(at, @hand.reach_of(event))) }
}

pub fn cancel(event: PointerEvent) { @hand.cancel(event) }

pub fn press_key(event: KeyEvent) {
  if @hand.press_key(event) is some(at) { ask(:tap(at, 0)) }
}

pub fn look(motion: Motion) { @hand.look(motion) }
