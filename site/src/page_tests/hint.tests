// Hint's ring, and how it brings the whole sheet back. hide_and_seek.tests has what it costs.
// helpers/tabs.tests says why the tests set time limits.
import shading { vec2 }
import test_tabs { becomes_true, css, wait }
import ../helpers/pixels {
  color_at, left_mount, look, right_mount, shows_ring_above, shows_whole_sheet,
}
import ../helpers/tabs { has_cross_at, likeness_at, open_inn, point_at, steer, wait_for }
import ../sheet

with test_tabs

test "a hint rings his part of the paper, and a breeze brings the next sneeze early" {
  set_time_limit(12m)
  (tab, lantern) = (open_inn(), likeness_at(1))
  wait_for(tab, "The grandmother sneezes, and the kettle takes wing!")
  tab.click("Breeze")
  wait(5.4s)
  tab.click("Hint")
  wait(200ms)
  look(tab)
  expect shows_ring_above(tab, lantern.belly.center, 85, 261)

  tab.set_gpu_drawing(false)
  expect becomes_true(4s, () => tab.is_visible("The cook roars, and the lantern takes wing!"))
}

test "from close up on the mountains, a hint shows the whole sheet with its ring" {
  set_time_limit(12m)
  tab = open_inn(seed: 7)
  wait(25s)
  point_at(tab, vec2(1440, 420))
  tab.scroll_by(css("canvas"), 0.0, -900.0)
  look(tab)
  expect [left_mount, right_mount].all(point => color_at(tab, point).r > 0.3)

  tab.click("Hint")
  wait(600ms)
  expect shows_whole_sheet(tab)
  expect shows_ring_above(tab, likeness_at(1, seed: 7).belly.center, 85, 301)
}

test "however the view was left, a hint fits the whole sheet to the window, and keeps the aim" {
  set_time_limit(12m)
  tab = open_inn()
  tab.resize(each(390, 1200), 720)
  wait(600ms)
  tab.press("tab")
  var aim = sheet.size / 2
  for k, way in [vec2(400, -200), vec2(-800, 0), vec2(0, 400), vec2(800, 0)] {
    for _ in 0..k * 3 { tab.press("+") }
    steer(tab, aim, aim + way)
    aim += way
    tab.press_in("Hint", "enter")
    wait(200ms)
    tab.press_in(css("canvas"), "x")
    expect has_cross_at(tab, aim)
  }
}
