// The wheel, the mouse's buttons and the keyboard.
// helpers/tabs.tests says why the tests set time limits.
import shading { vec2 }
import test_tabs { css, wait }
import ../helpers/pixels { color_at, count_near, left_mount, look }
import ../helpers/tabs { has_cross_at, likeness_at, nose_of, open_inn, steer, wait_for }
import ../pigments
import ../sheet

with test_tabs

test "the wheel zooms in, 0 zooms out, and only the left button's click sheds pollen" {
  set_time_limit(12m)
  (tab, middle) = (open_inn(), sheet.size / 2)
  wait(400ms)
  tab.scroll_by(css("canvas"), 0.0, -200.0)
  look(tab)
  expect color_at(tab, left_mount).r > 0.6

  tab.press_in(css("canvas"), "0")
  tab.right_click(css("canvas"))
  wait(200ms)
  expect color_at(tab, left_mount).r < 0.3 and count_near(tab, middle, 14, pigments.gold) == 0
  tab.click(css("canvas"))
  wait(200ms)
  expect count_near(tab, middle, 14, pigments.gold) >= 3
}

test "the keyboard alone can catch him, and choose who sneezes" {
  set_time_limit(12m)
  (tab, kettle) = (open_inn(), likeness_at(0).belly.center)
  wait_for(tab, "Everyone has a spring cold, and the kettle has a tail.")
  tab.press("tab")
  steer(tab, sheet.size / 2, kettle)
  tab.press("enter")
  wait_for(tab, "Found him! He insists that he's a kettle.")

  steer(tab, kettle, nose_of(:child))
  tab.press("space")
  wait_for(tab, "The child squeaks, and the kettle takes wing!")
}

test "a cross shows where the keys would tap, until the pointer is used or the focus leaves" {
  set_time_limit(12m)
  (tab, aside) = (open_inn(), sheet.size / 2 + vec2(-60, 40))
  wait(600ms)
  expect tab.count(css(".cross")) == 0
  tab.press("tab")
  expect has_cross_at(tab, sheet.size / 2)
  steer(tab, sheet.size / 2, aside)
  expect has_cross_at(tab, aside)

  tab.click(css("canvas"))
  expect tab.count(css(".cross")) == 0
  tab.press("enter")
  expect has_cross_at(tab, aside)
  tab.press("tab")
  expect tab.count(css(".cross")) == 0
}
