// Helpers for the page's tests: to open an inn in a tab, to read its words, and to act on it.
//
// Nearly every page test begins with `set_time_limit(12m)`. Its GPU is drawn in software, so it can
// take minutes on a busy machine, which is far more than a test gets by default. Stet takes a limit
// only as a literal in the test itself, so no helper or constant can give it.
import shading { Vec2, vec2 }
import test_tabs { BrowserTab, becomes_true, css, open_blank_tab, wait }
import ./worlds { guest_of }
import ../cast { Character }
import ../likeness { Likeness }
import ../sheet { View }
import ../tale { Thing }
import ../world { World }

// ## Coming and going

pub const usual_seed = 1

pub fn open_inn(seed: Int = usual_seed) -> BrowserTab { open_address("/?seed={seed}") }

pub fn open_address(address: Str) -> BrowserTab { load(open_blank_tab(), address, 1200, 720) }

pub fn open_on_touch_screen(width: Int, height: Int) -> BrowserTab {
  tab = open_blank_tab()
  tab.add_touch_screen()
  load(tab, "/?seed=7", width, height)
}

// To save the GPU's time, the tab runs few frames, and draws only when a test looks.
fn load(tab: BrowserTab, address: Str, width: Int, height: Int) -> BrowserTab {
  tab.add_gpu()
  tab.resize(width, height)
  tab.set_gpu_drawing(false)
  tab.visit(address)
  tab.set_frame_rate(5)
  tab
}

pub fn look_away(tab: BrowserTab, time: Duration) {
  tab.hide()
  wait(time)
  tab.show()
}

pub type WayOut = stop | new_inn | back | reload

// Leaves a game or an inn, and gives the page a second to follow.
pub fn leave(tab: BrowserTab, way_out: WayOut) {
  match way_out {
    :stop => tab.click("Stop")
    :new_inn => tab.click("New inn")
    :back => tab.back()
    :reload => tab.reload()
  }

  wait(1s)
}

// ## Reading the page

pub fn wait_for(tab: BrowserTab, caption: Str) {
  tab.set_gpu_drawing(false)
  expect becomes_true(30s, () => tab.is_visible(caption))
}

pub fn seed_of(tab: BrowserTab) -> Int {
  tab.address().strip_prefix("/?seed=")?.to_int() else panic("there's no seed")
}

// The painting's height in windows of many widths, from a small phone's up.
pub fn canvas_heights(tab: BrowserTab) -> List<F64> {
  width = tab.bounding_box(css("canvas")).width.to_int() else panic("it has no width")
  heights = List.filled_by(50, k => {
    tab.resize(320 + 20 * k, 720)
    tab.bounding_box(css("canvas")).height
  })

  tab.resize(width, 720)
  heights
}

// ## Where things are

// The first places are the kettle's, the lantern's, the teacup's and the pine tree's.
pub fn likeness_at(place: Size, seed: Int = usual_seed) -> Likeness {
  plan = World(seed).plan
  plan.likeness(Thing { place, shape: plan.parts[place].role.usual })
}

pub fn nose_of(character: Character, seed: Int = usual_seed) -> Vec2 {
  guest_of(World(seed), character).nose()
}

// The pixel of the canvas that has a point of the paper, while the whole sheet shows.
pub fn on_screen(tab: BrowserTab, point: Vec2) -> (F64, F64) {
  frame = tab.bounding_box(css("canvas"))
  pixels = vec2(F32(frame.width), F32(frame.height))
  camera = View {}.camera(pixels)
  at = (point - camera.top_left) / camera.size * pixels
  (F64(at.x), F64(at.y))
}

// ## The mouse, fingers and keys

pub fn point_at(tab: BrowserTab, point: Vec2) {
  (x, y) = on_screen(tab, point)
  tab.point_at(css("canvas"), x, y)
}

pub fn click_at(tab: BrowserTab, point: Vec2) {
  point_at(tab, point)
  tab.pointer_down()
  tab.pointer_up()
}

pub fn touch_at(tab: BrowserTab, point: Vec2) {
  (x, y) = on_screen(tab, point)
  tab.finger_down(css("canvas"), x, y)
  tab.finger_up()
}

pub fn lift_fingers(tab: BrowserTab) {
  tab.finger_up()
  tab.finger_up(finger: 2)
}

pub fn zoom_in(tab: BrowserTab) {
  point_at(tab, sheet.size / 2)
  tab.scroll_by(css("canvas"), 0.0, -900.0)
}

// Each press of an arrow key goes 20 units across the paper.
pub fn steer(tab: BrowserTab, from: Vec2, to: Vec2) {
  way = (to - from) / 20
  for (key, presses) in [("right", way.x), ("left", -way.x), ("down", way.y), ("up", -way.y)] {
    for _ in 0..presses.round().to_int_clamped(0, 99) { tab.press(key) }
  }
}

pub fn has_cross_at(tab: BrowserTab, point: Vec2) -> Bool {
  (cross, (x, y)) = (tab.bounding_box(css(".cross")), on_screen(tab, point))
  (cross.x + cross.width / 2 - x).abs() < 1 and (cross.y + cross.height / 2 - y).abs() < 1
}
