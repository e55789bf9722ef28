// The tale goes on while the page is hidden, though a game waits.
// helpers/tabs.tests says why the tests set time limits.
import test_tabs { BrowserTab, becomes_true, css, role, wait }
import ../helpers/rounds { begin_game, board }
import ../helpers/tabs { WayOut, click_at, leave, look_away, on_screen, open_inn }
import ../helpers/visits { caption_after, in_first_round }
import ../helpers/worlds { his_belly, run_seconds }
import ../narrator
import ../world { News, World }

with test_tabs

// Expects the caption, the count and the disguise that seed 7 has after this long, untouched.
fn expect_as_on_show(tab: BrowserTab, seconds: Int) {
  var model = World(7), caption: Text = narrator.opening
  for _ in 0..seconds * 60 {
    for news in model.step(1.0 / 60) { caption = caption_after(news, model.tale) }
  }

  wait(200ms)
  expect tab.texts(role(:status)) == [caption]
  expect tab.texts(css("b")) == ["{model.tale.painted} of 60 copied, found 0 times"]

  // He can't be caught until he has landed.
  while not model.tanuki.is_settled() {
    for _ in 0..12 { _ = model.step(1.0 / 60) }
    wait(200ms)
  }

  click_at(tab, his_belly(model))
  wait(200ms)
  expect tab.is_visible(caption_after(:caught(model.tale.disguise.shape), model.tale))

  // The next news comes on time, give or take two frames.
  var due = 0s, next = List<News>()
  while next.is_empty() { (due, next) = (due + 1s / 60, model.step(1.0 / 60)) }
  next_caption = caption_after(next[next.size - 1], model.tale)
  wait(max(due - 600ms, 0s))
  expect not tab.is_visible(next_caption)
  expect becomes_true(800ms, () => tab.is_visible(next_caption))
}

test "after a minute in another tab, the tale is a minute further on" {
  set_time_limit(12m)
  tab = open_inn(seed: 7)
  tab.click("Sound")
  wait(30s)
  look_away(tab, 1m)
  expect_as_on_show(tab, 90)
}

// They begin as the scenery is painted, as the guests are, in a flight, during a copy and at rest.
test "whenever an absence begins, up to two minutes of it count" {
  set_time_limit(12m)
  (watched, away) = each((1, 3), (2, 119), (13, 16), (21, 120), (25, 125), (33, 600))
  tab = open_inn(seed: 7)
  wait(1s * watched)
  look_away(tab, 1s * away)
  expect_as_on_show(tab, watched + min(away, 120))
}

test "each absence has its own two minutes, and many short ones add up" {
  set_time_limit(12m)
  tab = open_inn(seed: 7)
  for away in [180, 180] + List.filled(22, 1) {
    wait(1s)
    look_away(tab, 1s * away)
  }

  expect_as_on_show(tab, 24 + 240 + 22)
}

test "a finger or button that's down as the page is hidden sheds nothing, and never taps" {
  set_time_limit(12m)
  (tab, is_finger) = (open_inn(seed: 7), each(true, false))
  wait(1s)
  (x, y) = on_screen(tab, World(7).guests[0].nose())
  tab.point_at(css("canvas"), x, y)
  if is_finger { tab.finger_down(css("canvas"), x, y) } else { tab.pointer_down() }
  look_away(tab, 86s)
  wait(1s)
  if is_finger { tab.finger_up() } else { tab.pointer_up() }
  wait(2s)
  expect_as_on_show(tab, 90)
}

test "after an absence, a reload or Back still starts from bare paper" {
  set_time_limit(12m)
  (tab, way_out) = (open_inn(seed: 7), each<WayOut>(:reload, :back))
  if way_out == :back { tab.click("New inn") }
  wait(1s)
  look_away(tab, 1m)
  leave(tab, way_out)
  expect tab.address() == "/?seed=7" and tab.is_visible("Bare paper, and a wet brush.")
}

test "a game waits while the page is hidden, and after Stop an absence is caught up again" {
  set_time_limit(12m)
  (tab, model) = (begin_game(), in_first_round())
  wait(20s)
  expect board(tab) == "1 of 5, 20, 0"
  look_away(tab, 10m)
  wait(200ms)
  expect board(tab) == "1 of 5, 20, 0" and tab.texts(css("b")) == ["4 of 60 copied, found 0 times"]
  click_at(tab, his_belly(model.inn))
  wait(200ms)
  expect tab.has_text(role(:status), "he's a {model.inn.tale.disguise.shape.noun}.")

  tab.click("Stop")
  wait(200ms)
  expect tab.is_visible("The game is stopped, and the tale goes on.") and tab.is_enabled("Breeze")
  look_away(tab, 1m)
  wait(200ms)
  var inn = copy model.inn
  run_seconds(edit inn, 60)
  expect inn.tale.painted >= 7
  expect tab.texts(css("b")) == ["{inn.tale.painted} of 60 copied, found 1 time"]
}
