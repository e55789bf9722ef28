import ./helpers/ruler { is_at }

const left_button = 0
const right_button = 2

// A browser names no button in a move.
fn mouse(x: F64, y: F64, button: Int = -1) -> PointerEvent {
  PointerEvent { x, y, client_x: x, client_y: y, button }
}

// A pixel is half a unit of paper, and the window's top left corner is at (433, 228).
fn zoomed_in() -> Hand {
  var hand = Hand { viewpoint: View { zoom: 2 } }
  hand.resize(vec2(1788, 968))
  hand
}

test "the paper follows a drag with the right button, which sheds no pollen" {
  var hand = zoomed_in()
  hand.press(mouse(500.0, 500.0, button: right_button))
  hand.move(mouse(560.0, 450.0))
  hand.move(mouse(600.0, 540.0))
  expect hand.held is none
  expect hand.lift(mouse(600.0, 540.0, button: right_button)) is none

  // Once it's let go, it stays where it was put.
  hand.move(mouse(900.0, 900.0))
  expect is_at(hand.viewpoint.center, 830, 450) and hand.viewpoint.zoom == 2
}

test "a drag with the left button sheds pollen until it ends, and the paper stays still" {
  var hand = zoomed_in()
  hand.press(mouse(500.0, 500.0, button: left_button))
  hand.move(mouse(600.0, 540.0))
  expect is_at(hand.held, 733, 498) and hand.viewpoint == zoomed_in().viewpoint

  end = mouse(600.0, 540.0, button: left_button)
  if each(true, false) { hand.cancel(end) } else { expect hand.lift(end) is none }
  expect hand.held is none
}

test "without pollen, the paper follows a drag with the left button, and a click still taps" {
  var hand = zoomed_in()
  is_under_way = each(true, false)
  if not is_under_way { hand.set_pollen(false) }
  hand.press(mouse(500.0, 500.0, button: left_button))
  if is_under_way { hand.set_pollen(false) }
  hand.move(mouse(600.0, 540.0))
  expect hand.held is none and is_at(hand.viewpoint.center, 830, 450)
  expect hand.lift(mouse(600.0, 540.0, button: left_button)) is none

  hand.press(mouse(600.0, 540.0, button: left_button))
  expect is_at(hand.lift(mouse(600.0, 540.0, button: left_button)), 683, 478)
}

test "a click of the left button is a tap, and a pan that goes nowhere isn't" {
  var hand = zoomed_in()
  hand.press(mouse(600.0, 540.0, button: left_button))
  expect is_at(hand.lift(mouse(600.0, 540.0, button: left_button)), 733, 498)
  hand.press(mouse(600.0, 540.0, button: right_button))
  expect hand.lift(mouse(600.0, 540.0, button: right_button)) is none
}

fn key_named(name: Str) -> KeyEvent { KeyEvent { key: name, target_is_self: true } }

fn tap_by_key(edit hand: Hand) -> Vec2 {
  hand.press_key(key_named("Enter")) else panic("Enter didn't tap")
}

fn arrow_toward(way: Vec2) -> KeyEvent {
  if way.x.abs() > way.y.abs() {
    key_named(if way.x > 0 { "ArrowRight" } else { "ArrowLeft" })
  } else {
    key_named(if way.y > 0 { "ArrowDown" } else { "ArrowUp" })
  }
}

// The smallest shape is 32 units across.
test "at any zoom, the keys can tap within 10 units of any point, and keep it in sight" (
  across: u8,
  down: u8,
  zoom_presses: u8,
  is_phone: Bool,
) {
  goal = vec2(F32(across), F32(down)) / 255 * sheet.size
  window = if is_phone { vec2(390, 650) } else { vec2(2500, 900) }
  var hand = Hand()
  hand.resize(window)
  for _ in 0..zoom_presses % 4 { expect hand.press_key(key_named("+")) is none }
  for _ in 0..100 {
    at = tap_by_key(edit hand)
    seen = hand.viewpoint.camera(window)
    expect at.max(seen.top_left).min(seen.top_left + seen.size) == at
    if (goal - at).max_abs_component() <= 10 { break }
    expect hand.press_key(arrow_toward(goal - at)) is none
  }

  expect (goal - tap_by_key(edit hand)).max_abs_component() <= 10
}

test "a key that's held down taps only once" {
  var hand = zoomed_in()
  expect hand.press_key(key_named(" ")) == sheet.size / 2
  expect hand.press_key(KeyEvent { ..key_named(" "), repeat: true }) is none
}
