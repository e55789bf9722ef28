// How the painting, the words and the buttons share the window.
// helpers/tabs.tests says why the tests set time limits.
import test_tabs { BrowserTab, becomes_true, css, role, wait }
import ../helpers/rounds { score, wait_for_round, wait_until_painted }
import ../helpers/tabs { canvas_heights, open_inn, open_on_touch_screen, point_at, wait_for }
import ../world { World }

with test_tabs

// ## Words don't move the painting

// With this seed, the snow monkey's third sneeze has one of the longest captions.
const wordy_seed = 67

fn bring_on_a_long_caption(tab: BrowserTab) {
  point_at(tab, World(wordy_seed).guests[5].nose())
  tab.pointer_down()
  wait(10s)
  wait_for(tab, "The snow monkey sneezes, and the string of persimmons takes wing!")
  tab.pointer_up()
}

test "a long caption doesn't move the painting, on a phone that's held sideways" {
  set_time_limit(12m)
  tab = open_inn(seed: wordy_seed)
  tab.resize(874, 402)
  before = tab.bounding_box(css("canvas"))
  bring_on_a_long_caption(tab)
  expect tab.bounding_box(css("canvas")) == before
}

test "at no width do the words under the painting move it" {
  set_time_limit(12m)
  tab = open_inn(seed: wordy_seed)
  heights = canvas_heights(tab)
  bring_on_a_long_caption(tab)
  expect canvas_heights(tab) == heights
  tab.press("left")
  expect tab.has_text(css("footer"), "The arrows move the cross.")
  expect canvas_heights(tab) == heights
}

// ## Everything fits, or can be scrolled to

// Each part's top shows once the wheel has gone up, and its bottom once the wheel has gone down.
fn expect_in_reach(tab: BrowserTab, width: Int, height: Int) {
  (painting, parts) = (tab.bounding_box(css("canvas")), css("footer *"))
  expect painting.y == 0 and painting.width == F64(width) and painting.height >= F64(height) / 2
  tab.scroll_by(css("footer"), 0.0, -999.0)
  for part in tab.bounding_boxes(parts) {
    expect part.x >= 0 and part.x + part.width <= F64(width) and part.y >= painting.height
  }

  tab.scroll_by(css("footer"), 0.0, 999.0)
  for part in tab.bounding_boxes(parts) { expect part.y + part.height <= F64(height) }
  expect tab.bounding_box(css("canvas")) == painting
}

// The window is 568 pixels tall. In the narrowest they need more than half of that, and scroll.
fn expect_to_fit(tab: BrowserTab, width: Int) {
  if width < 380 { return expect_in_reach(tab, width, 568) }
  for part in tab.bounding_boxes(css("footer *")) {
    expect part.x >= 0 and part.x + part.width <= F64(width) and part.y + part.height <= 568
  }
}

test "the buttons and words fit in the window, at any width from a narrow phone's up" {
  set_time_limit(12m)
  tab = open_inn()
  for width in 280..=1300 by 20 {
    tab.resize(width, 568)
    expect_to_fit(tab, width)
  }
}

test "a game's words and buttons fit at any width, and don't move the painting" {
  set_time_limit(12m)
  tab = open_inn(seed: 7)
  var model = wait_until_painted(tab)
  heights = canvas_heights(tab)
  tab.store(:local, "best", `{"total":188}`)
  score(tab, edit model, [40, 40, 38])
  expect canvas_heights(tab) == heights
  tab.press_in(css("canvas"), "left")
  expect tab.has_text(css("footer"), "The arrows move the cross, and Enter taps.")
  expect canvas_heights(tab) == heights
  for width in 280..=1300 by 20 {
    tab.resize(width, 568)
    expect not tab.overflows_horizontally(css("dl"))
    expect_to_fit(tab, width)
  }
}

test "in a short window the painting has half of the height" {
  set_time_limit(12m)
  tab = open_inn(seed: 7)
  for (width, height) in [(667, 331), (546, 260), (455, 217), (341, 162)] {
    tab.resize(width, height)
    expect tab.bounding_box(css("canvas")).height >= F64(height) / 2
  }
}

test "in any window from 320 by 160 up, the painting has half, and the rest is in reach" {
  set_time_limit(12m)
  tab = open_inn(seed: 7)
  for width in [320, 341, 375, 455, 546, 667, 860, 861, 1024, 1366, 2560] {
    for height in [160, 199, 260, 331, 440, 568, 720, 1440] {
      tab.resize(width, height)
      expect_in_reach(tab, width, height)
    }
  }
}

// ## Each button can be pressed

type Means = finger | mouse | keys

fn is_in_sight(tab: BrowserTab, target: Str) -> Bool {
  (part, panel) = (tab.bounding_box(target), tab.bounding_box(css("footer")))
  part.y > panel.y - 1 and part.y + part.height < panel.y + panel.height + 1
}

// Scrolls a little at a time until the target shows. `way` is 1 for down, and -1 for up.
fn scroll_to(tab: BrowserTab, target: Str, means: Means, way: F64) {
  panel = css("footer")
  for _ in 0..20 {
    if is_in_sight(tab, target) { return }
    match means {
      :finger => {
        tab.finger_down(panel, 100.0, 40.0)
        tab.finger_move(panel, 100.0, 40 - 38 * way)
        tab.finger_up()
      }
      :mouse => tab.scroll_by(panel, 0.0, 25 * way)
      :keys => tab.press(if way > 0 { "tab" } else { "up" })
    }
  }

  expect is_in_sight(tab, target)
}

fn press_button(tab: BrowserTab, name: Str, means: Means) {
  scroll_to(tab, role(:button, name), means, 1)
  match means {
    :finger => tab.tap(name)
    :mouse => tab.click(name)
    :keys => tab.press_in(name, "enter")
  }

  wait(200ms)
}

test "in a short window, a finger, the mouse or the keys can get to each button and the caption" {
  set_time_limit(12m)
  (width, height) = each((667, 331), (546, 260), (455, 217), (341, 162))
  (tab, caption) = (open_on_touch_screen(width, height), role(:status))
  painting = tab.bounding_box(css("canvas"))
  for means in Means.all {
    expect is_in_sight(tab, caption)
    tab.set_frame_rate(5)
    expect becomes_true(30s, () => tab.is_enabled("Hide and seek"))
    press_button(tab, "Hide and seek", means)
    button = tab.bounding_box("Stop")
    wait_for_round(tab, 1)
    expect tab.bounding_box(css("canvas")) == painting and tab.bounding_box("Stop") == button
    for name in ["Stop", "Breeze", "Hint", "Sound"] { press_button(tab, name, means) }
    expect tab.is_visible("The game is stopped, and the tale goes on.")
    expect tab.attribute("Sound", "aria-pressed")
      == (if means == :mouse { "false" } else { "true" })
    press_button(tab, "New inn", means)
    expect tab.is_visible("Bare paper, and a wet brush.")
    scroll_to(tab, caption, means, -1)
    expect tab.bounding_box(css("canvas")) == painting
  }
}
