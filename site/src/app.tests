import shading { Rgb, Vec2, rgb }
import test_tabs { BrowserTab, css, open_blank_tab, wait }
import ./garden
import ./hills
import ./inn { Inn }
import ./pigments

with test_tabs

fn open_inn() -> BrowserTab {
  tab = open_blank_tab()
  tab.add_gpu()
  tab.resize(880, 540)
  tab.set_gpu_drawing(false)
  tab.visit("/")
  tab.set_frame_rate(15)
  tab
}

// Draws two frames. Paint that dried while drawing was off never reached the easel, so this also
// changes the window's width, which makes the easel start again.
fn look(tab: BrowserTab) {
  tab.set_gpu_drawing(true)
  tab.resize(if tab.bounding_box(css("canvas")).width == 880.0 { 881 } else { 880 }, 540)
  wait(140ms)
}

fn on_screen(tab: BrowserTab, point: Vec2) -> Vec2 {
  frame = tab.bounding_box(css("canvas"))
  pixels = vec2(F32(frame.width), F32(frame.height))
  camera = sheet.camera(pixels)
  (point - camera.top_left) / camera.size * pixels
}

// The color at a point of the paper.
fn color_at(tab: BrowserTab, point: Vec2) -> Rgb {
  at = on_screen(tab, point)
  color = tab.color_at(css("canvas"), F64(at.x), F64(at.y))
  rgb(F32(color.r), F32(color.g), F32(color.b)) / 255
}

fn difference(a: Rgb, b: Rgb) -> F32 { (a - b).opaque().xyz().max_abs_component() }

test "the paper starts bare, and the brush paints the sky, the inn and the garden" {
  set_time_limit(3m)
  tab = open_inn()
  look(tab)
  expect difference(color_at(tab, vec2(1000, 100)), pigments.paper) < 0.05

  tab.set_gpu_drawing(false)
  wait(12s)
  look(tab)
  expect color_at(tab, vec2(1000, 100)).r < 0.8
  expect color_at(tab, hills.moon).r > 0.95
  expect color_at(tab, vec2(600, Inn(1).upper.ridge() + 30)).r < 0.6
  pond = color_at(tab, garden.pond - vec2(0, 45))
  expect pond.b > pond.r + 0.1
}
