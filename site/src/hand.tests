const left_button = 0
const right_button = 2

// A browser names no button in a move.
fn mouse(x: F64, y: F64, button: Int = -1) -> PointerEvent {
  PointerEvent { x, y, client_x: x, client_y: y, button }
}

// A pixel is half a unit of paper, and the window's top left corner is at (433, 228).
fn zoomed_in() -> Hand {
  var hand = Hand { viewpoint: View { zoom: 2 } }
  hand.resize(vec2(1788, 968))
  hand
}

fn is_at(point: Vec2?, x: F32, y: F32) -> Bool {
  point is some(at) and (at - vec2(x, y)).length() < 0.01
}

test "the paper follows a drag with the right button, which sheds no pollen" {
  var hand = zoomed_in()
  hand.press(mouse(500.0, 500.0, button: right_button))
  hand.move(mouse(560.0, 450.0))
  hand.move(mouse(600.0, 540.0))
  expect hand.held is none
  expect hand.lift(mouse(600.0, 540.0, button: right_button)) is none

  // Once it's let go, it stays where it was put.
  hand.move(mouse(900.0, 900.0))
  expect is_at(hand.viewpoint.center, 830, 450) and hand.viewpoint.zoom == 2
}

test "a drag with the left button sheds pollen until it ends, and the paper stays still" {
  var hand = zoomed_in()
  hand.press(mouse(500.0, 500.0, button: left_button))
  hand.move(mouse(600.0, 540.0))
  expect is_at(hand.held, 733, 498) and hand.viewpoint == zoomed_in().viewpoint

  end = mouse(600.0, 540.0, button: left_button)
  if each(true, false) { hand.cancel(end) } else { expect hand.lift(end) is none }
  expect hand.held is none
}

test "a click of the left button is a tap, and a pan that goes nowhere isn't" {
  var hand = zoomed_in()
  hand.press(mouse(600.0, 540.0, button: left_button))
  expect is_at(hand.lift(mouse(600.0, 540.0, button: left_button)), 733, 498)
  hand.press(mouse(600.0, 540.0, button: right_button))
  expect hand.lift(mouse(600.0, 540.0, button: right_button)) is none
}
