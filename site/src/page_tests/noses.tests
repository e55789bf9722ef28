// Choosing who sneezes, and the advice to try another nose.
// helpers/tabs.tests says why the tests set time limits.
import shading { vec2 }
import test_tabs { BrowserTab, becomes_true, css, role, wait }
import ../helpers/pixels { count_near, has_tail, look }
import ../helpers/tabs {
  canvas_heights, click_at, likeness_at, nose_of, open_inn, point_at, wait_for,
}
import ../pigments

with test_tabs

const no_room = "There's no room for more roar-sized things, so try another nose."

// There are eight places of a roar's size, so the ninth sends him to a hideout.
fn bring_on_nine_roars(tab: BrowserTab) {
  nose = nose_of(:cook)
  wait_for(tab, "The grandmother sneezes, and the kettle takes wing!")
  for _ in 1..=9 {
    expect not tab.has_text(role(:status), no_room)
    wait(5s)
    click_at(tab, nose)
    wait(2.6s)
  }
}

test "pollen that's dragged under the cook's nose gets a pine tree" {
  set_time_limit(12m)
  tab = open_inn()
  wait(14s)
  point_at(tab, vec2(1400, 560))
  tab.pointer_down()
  wait(600ms)
  look(tab)
  expect count_near(tab, vec2(1400, 560), 16, pigments.gold) >= 5

  point_at(tab, nose_of(:cook) + vec2(0, 20))
  wait_for(tab, "The cook roars, and the kettle takes wing!")
  tab.pointer_up()
  wait(6s)
  look(tab)
  pine = likeness_at(3)
  expect has_tail(tab, pine)
  expect count_near(tab, pine.belly.center - vec2(0, 120), 60, pigments.pine) >= 8
}

test "the advice to try another nose outlasts other news, and doesn't move the painting" {
  set_time_limit(12m)
  tab = open_inn()
  heights = canvas_heights(tab)
  bring_on_nine_roars(tab)
  expect tab.has_text(role(:status), "takes wing! {no_room}")
  expect canvas_heights(tab) == heights

  click_at(tab, likeness_at(0).belly.center)
  wait_for(tab, "That's only a kettle, if a plump one. {no_room}")
  expect not becomes_true(9s, () => not tab.has_text(role(:status), no_room))
  expect becomes_true(3s, () => tab.has_text(role(:status), "But where is he? {no_room}"))
  expect tab.texts(css("b")) == ["10 of 60 copied, found 0 times"]

  click_at(tab, nose_of(:child))
  expect becomes_true(5s, () => tab.has_text(role(:status), "The child squeaks"))
  expect not tab.has_text(role(:status), no_room)
}

test "a game drops the advice to try another nose, and Stop brings it back" {
  set_time_limit(12m)
  tab = open_inn()
  bring_on_nine_roars(tab)
  expect tab.has_text(role(:status), no_room)
  tab.click("Hide and seek")
  wait(200ms)
  expect tab.is_visible("The screens slide shut for round 1. No peeking!")
  tab.click("Stop")
  wait(200ms)
  expect tab.is_visible("The game is stopped, and the tale goes on. {no_room}")
}
