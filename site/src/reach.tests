// How near a tap has to be. These go from a pixel of the screen to what the visit says.
import shading { Vec2, vec2 }
import ./helpers/eye
import ./hand { Hand }
import ./helpers/ruler { Ruler }
import ./helpers/visits { run_to_phase, visit_just_opened }
import ./helpers/worlds { his_belly }
import ./sheet { View }
import ./visit { Event, Visit }
import ./world { News }

// Returns what the tap found.
fn tap_pixel(edit visit: Visit, edit hand: Hand, pixel: Vec2, is_finger: Bool) -> News? {
  event = PointerEvent { x: F64(pixel.x), y: F64(pixel.y), touch: is_finger }
  hand.press(event)
  at = hand.lift(event) else panic("that wasn't a tap")
  match try visit.tap(at, reach: hand.reach_of(event)) {
    :tale(news) => news
    :round_over(outcome) => outcome.tap
    else => panic("a tap can't do that")
  }
}

fn after_sneezes(seed: Int, sneezes: Int, is_in_game: Bool) -> Visit {
  var visit = visit_just_opened(seed)
  while visit.inn.tale.shed.size < sneezes or visit.inn.tanuki.is_flying() { _ = visit.step() }

  if is_in_game {
    _ = visit.start_game()
    run_to_phase(edit visit, :seeking)
  }

  visit
}

test "on any screen at any zoom, a finger that would miss catches him from within 12 pixels" (
  seed: Int,
  sneezes: u8,
  is_in_game: Bool,
  width: u8,
  height: u8,
  zoom: u8,
) {
  set_time_limit(5m)
  visit = after_sneezes(seed, sneezes % 24, is_in_game)
  (him, story) = (visit.inn.tanuki, visit.inn.tale)
  ruler = Ruler(him.strokes())

  window = vec2(320 + 6 * F32(width), 80 + 4 * F32(height))
  var hand = Hand()
  hand.resize(window)
  hand.viewpoint = View { center: him.belly().center, zoom: 1 + F32(zoom % 5) }
  camera = hand.viewpoint.camera(window)
  units_in_pixel = camera.size.x / window.x
  radius = visit.inn.plan.place_of(story.disguise).radius() + 24 * units_in_pixel
  for point in eye.points_near(him.belly().center, radius, count: 24) {
    pixel = (point - camera.top_left) / units_in_pixel
    at = hand.viewpoint.point_under(window, pixel)
    var clicked = copy visit, touched = copy visit
    (by_mouse, by_finger) = (
      tap_pixel(edit clicked, edit hand, pixel, false),
      tap_pixel(edit touched, edit hand, pixel, true),
    )

    // The mouse finds what's under it. So does a finger, if anything is.
    under: News? = if him.is_touched(at) {
      :caught(story.disguise.shape)
    } else {
      visit.inn.plan.thing_at(at, story.copies()).map(thing => News.only_a_copy(thing.shape))
    }

    expect by_mouse == under
    distance = ruler.distance_to(at)
    if under is not none or distance > 12 * units_in_pixel + 0.51 {
      expect by_finger == under and touched.game == clicked.game
    } else if distance < 12 * units_in_pixel - 0.01 {
      expect by_finger == :caught(story.disguise.shape) and touched.inn.learning.finds == 1
      expect not is_in_game or touched.game?.total() == 40
    }
  }
}

test "on a phone, a tap on a copy costs 5 seconds, even within 12 pixels of him" {
  set_time_limit(3m)
  var visit = after_sneezes(7, 41, true), hand = Hand()
  (window, inn) = (vec2(390, 454), copy visit.inn)
  hand.resize(window)
  camera = hand.viewpoint.camera(window)
  units_in_pixel = camera.size.x / window.x
  ruler = Ruler(inn.tanuki.strokes())
  on_copy = eye.points_near(his_belly(inn), 120, count: 200).first_where(point => {
    inn.plan.thing_at(point, inn.tale.copies()) is not none
      and 3 < ruler.distance_to(point) / units_in_pixel < 11
  }) else panic("no copy is near him")

  pixel = (on_copy - camera.top_left) / units_in_pixel
  expect tap_pixel(edit visit, edit hand, pixel, true) is some(:only_a_copy(_))
  expect visit.game?.seconds_left() == 35 and visit.inn.learning.finds == 0
}

test "however far a tap reaches, he can't be caught before he's painted, or in the air" {
  var visit = Visit(7)
  expect visit.tap(his_belly(visit.inn), reach: 2000) is none
  while not visit.inn.tanuki.is_flying() { _ = visit.step() }
  expect visit.tap(his_belly(visit.inn), reach: 2000) is none
}
