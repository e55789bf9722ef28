// Pinching, and how near to him a finger has to be.
// helpers/tabs.tests says why the tests set time limits.
import shading { Vec2, vec2 }
import test_tabs { BrowserTab, css, wait }
import ../helpers/eye { points_near }
import ../helpers/pixels { colors_near, count_changes, flank, look, shows, shows_whole_sheet }
import ../helpers/rounds { board, wait_for_round }
import ../helpers/ruler { Ruler }
import ../helpers/tabs {
  click_at, lift_fingers, likeness_at, on_screen, open_inn, open_on_touch_screen, touch_at,
  wait_for,
}
import ../helpers/visits { in_first_round }
import ../helpers/worlds { his_belly, kettle_copy_belly }
import ../pigments
import ../world { World }

with test_tabs

// At 390 by 700, a pixel is this many of the paper's units.
const phone_pixel: F32 = 1788.0 / 390

// A point that's this many of a phone's pixels from his paint, and touches no copy.
fn clear_of_copies(inn: World, pixels: F32) -> Vec2 {
  ruler = Ruler(inn.tanuki.strokes())
  points_near(his_belly(inn), 250, count: 400).first_where(point => {
    (ruler.distance_to(point) / phone_pixel - pixels).abs() < 0.5
      and inn.plan.thing_at(point, inn.tale.copies()) is none
  }) else panic("there's no such point")
}

// Leaves both fingers down, since a test's browser undoes its own zoom when they lift.
fn spread_fingers(tab: BrowserTab, target: Str, from: Vec2, to: Vec2) {
  tab.finger_down(target, F64(from.x), F64(from.y))
  tab.finger_down(target, F64(to.x), F64(to.y), finger: 2)
  box = tab.bounding_box(target)
  beyond = from.mix(to, 3).max(vec2(1, 1)).min(vec2(F32(box.width), F32(box.height)) - 1)
  tab.finger_move(target, F64(beyond.x), F64(beyond.y), finger: 2)
}

test "a pinch enlarges what's between the fingers, and taps follow it" {
  set_time_limit(12m)
  (tab, kettle) = (open_inn(), likeness_at(0))
  wait_for(tab, "Everyone has a spring cold, and the kettle has a tail.")
  (x, y) = on_screen(tab, kettle.belly.center)
  tab.finger_down(css("canvas"), x, y - 20.0)
  tab.finger_down(css("canvas"), x, y + 20.0, finger: 2)
  tab.finger_move(css("canvas"), x, y - 60.0)
  tab.finger_move(css("canvas"), x, y + 60.0, finger: 2)
  lift_fingers(tab)
  look(tab)

  three_times_as_far = kettle.belly.center.mix(flank(kettle), 3)
  expect shows(tab, three_times_as_far, pigments.iron)
  click_at(tab, three_times_as_far)
  wait_for(tab, "Found him! He insists that he's a kettle.")
}

test "a pinch on the words and a flick down leave the sheet, the caption and the buttons in sight" {
  set_time_limit(12m)
  (tab, words) = (open_on_touch_screen(390, 700), css(".words"))
  wait(1s)
  before = tab.bounding_boxes(css("canvas, [role=status], button"))
  spread_fingers(tab, words, vec2(100, 40), vec2(160, 40))
  tab.finger_move(words, 100.0, 200.0)
  tab.finger_move(words, 280.0, 200.0, finger: 2)
  expect tab.bounding_boxes(css("canvas, [role=status], button")) == before
  lift_fingers(tab)

  tab.set_gpu_drawing(true)
  wait(400ms)
  expect shows_whole_sheet(tab)
  spread_fingers(tab, css("canvas"), vec2(165, 220), vec2(205, 220))
  lift_fingers(tab)
  wait(400ms)
  expect not shows_whole_sheet(tab)
}

// The painting keeps every gesture that begins on it, so an enlarged page could be lost behind it.
test "wherever two fingers are spread, on any screen, the page stays as large as it was" {
  set_time_limit(12m)
  (width, height) = each((390, 700), (667, 331), (1024, 768))
  (tab, page) = (open_on_touch_screen(width, height), css("main"))
  wait(1s)
  before = tab.bounding_box(page)
  parts = tab.bounding_boxes(css("canvas, p, small, dl, button"))
  middles = parts.map(part => vec2(F32(part.x + part.width / 2), F32(part.y + part.height / 2)))
  margins = [vec2(3, F32(height - 3)), vec2(F32(width / 2), F32(height - 3))]
  for from in middles + margins {
    for to in [from + vec2(30, 0), middles[0] - vec2(0, 30), middles[1] - vec2(30, 0)] {
      spread_fingers(tab, page, from, to)
      expect tab.bounding_box(page) == before
      tab.cancel_touch()
    }
  }
}

test "on a phone, a finger catches the lantern from 10 pixels below, and a mouse doesn't" {
  set_time_limit(12m)
  tab = open_on_touch_screen(390, 700)
  middle = likeness_at(1, seed: 7).belly.center
  (near, far) = (middle + vec2(0, 10 * phone_pixel), middle + vec2(0, 30 * phone_pixel))
  wait(29s)
  tab.set_gpu_drawing(true)
  wait(400ms)
  before = colors_near(tab, far, 14)
  touch_at(tab, far)
  click_at(tab, near)
  wait(200ms)
  expect count_changes(before, colors_near(tab, far, 14)) >= 5
  expect tab.has_text(css("b"), "found 0 times")

  touch_at(tab, near)
  wait(200ms)
  expect tab.is_visible("Found him! He insists that he's a lantern.")
}

test "in a game on a phone, a finger scores from 10 pixels, and from 20 it costs nothing" {
  set_time_limit(12m)
  (tab, model) = (open_on_touch_screen(390, 700), in_first_round())
  wait(25s)
  tab.tap("Hide and seek")
  wait_for_round(tab, 1)
  touch_at(tab, clear_of_copies(model.inn, 20))
  wait(1.2s)
  expect board(tab) == "1 of 5, 39, 0"
  touch_at(tab, kettle_copy_belly(model.inn))
  wait(200ms)
  expect board(tab) == "1 of 5, 34, 0"
  touch_at(tab, clear_of_copies(model.inn, 10))
  wait(200ms)
  expect board(tab) == "1 of 5, 34, 34"
}
