// He learns to tuck his tail in. A World of the test's own says where he is, and the length of his
// tail is read from the picture.
// helpers/tabs.tests says why the tests set time limits. These draw the most, and get longer.
import shading { vec2 }
import test_tabs { BrowserTab, becomes_true, css, role, wait }
import ../helpers/disguises { ends_of_whole_tail }
import ../helpers/pixels { look }
import ../helpers/rounds { begin_game, wait_for_round }
import ../helpers/tabs {
  WayOut, click_at, leave, lift_fingers, likeness_at, on_screen, open_inn, seed_of, wait_for,
}
import ../helpers/visits { caption_after, in_first_round, run_to_phase }
import ../helpers/worlds { await_landing, his_belly, his_likeness }
import ../sheet { View }
import ../world { World }

with test_tabs

// Pinches right in, and looks for the dark tip and the pale rim beyond it. It takes 0.6 seconds.
fn expect_tail(tab: BrowserTab, model: World, share: F32) {
  (start, end) = ends_of_whole_tail(his_likeness(model))
  look(tab)
  (frame, (x, y)) = (tab.bounding_box(css("canvas")), on_screen(tab, end))
  tab.finger_down(css("canvas"), x, y)
  tab.finger_down(css("canvas"), x, y + 20.0, finger: 2)
  tab.finger_move(css("canvas"), x, y + 100.0, finger: 2)
  lift_fingers(tab)
  wait(200ms)

  (window, finger) = (vec2(F32(frame.width), F32(frame.height)), vec2(F32(x), F32(y)))
  camera = View {}.pinched(window, finger + vec2(0, 10), finger + vec2(0, 50), 5).camera(window)
  is_pale = [share - 0.04, share + 0.04].map(along => {
    at = (start.mix(end, along) - camera.top_left) / camera.size * window
    tab.color_at(css("canvas"), F64(at.x), F64(at.y)).b > 160
  })

  expect is_pale == [false, true]
  tab.set_gpu_drawing(false)
  tab.press_in(css("canvas"), "0")
}

fn find_him(tab: BrowserTab, model: World) {
  click_at(tab, his_belly(model))
  wait_for(tab, caption_after(:caught(model.tale.disguise.shape), model.tale))
}

// Waits until he has landed, and his tail has all but stopped quivering.
fn wait_for_next_disguise(tab: BrowserTab, edit model: World) {
  left = "the {model.tale.disguise.shape.noun} takes wing!"
  expect becomes_true(30s, () => tab.has_text(role(:status), left))
  wait(7s)
  await_landing(edit model)
}

// Seed 7 is untouched for 30 seconds.
fn wait_for_lantern(tab: BrowserTab) -> World {
  var model = World(7)
  wait(30s)
  await_landing(edit model)
  model
}

test "the picture shows nine tenths of his tail, then eight, and the whole again after a hint" {
  set_time_limit(48m)
  tab = open_inn(seed: 7)
  var model = wait_for_lantern(tab)
  for _ in 0..3 { find_him(tab, model) }
  click_at(tab, likeness_at(0, seed: 7).belly.center)
  wait_for(tab, "That's only a kettle, if a plump one.")
  wait(1.6s)
  expect_tail(tab, model, 1)

  wait_for_next_disguise(tab, edit model)
  expect model.tale.disguise.shape == :pine_tree
  expect_tail(tab, model, 0.9)
  find_him(tab, model)
  wait_for_next_disguise(tab, edit model)
  expect model.tale.disguise.shape == :teacup
  expect_tail(tab, model, 0.8)

  tab.click("Hint")
  model.hint()
  find_him(tab, model)
  wait(2s)
  expect_tail(tab, model, 0.8)
  expect tab.texts(css("b")) == ["3 of 60 copied, found 3 times"]
  wait_for_next_disguise(tab, edit model)
  expect_tail(tab, model, 1)
  find_him(tab, model)
  wait_for_next_disguise(tab, edit model)
  expect_tail(tab, model, 0.9)
}

test "a hint before he's painted makes him forget the kettle's find, and no later one" {
  set_time_limit(48m)
  tab = open_inn(seed: 7)
  var model = World(7)
  wait(1s)
  tab.click("Hint")
  wait(17s)
  expect model.tale.disguise.shape == :kettle
  find_him(tab, model)
  wait_for_next_disguise(tab, edit model)
  expect model.tale.disguise.shape == :lantern
  expect_tail(tab, model, 1)

  find_him(tab, model)
  wait_for_next_disguise(tab, edit model)
  expect model.tale.disguise.shape == :pine_tree
  expect_tail(tab, model, 0.9)
  expect tab.has_text(css("b"), "found 2 times")
}

test "in a game the picture shows nine tenths after a round that's won, and after one that's lost" {
  set_time_limit(48m)
  tab = begin_game()
  var model = in_first_round()
  for k, share in [F32(1), F32(0.9), F32(0.9)] {
    wait_for_round(tab, k + 1)
    run_to_phase(edit model, :seeking)

    // His tail may be twitching as the screens open.
    wait(1s)
    expect_tail(tab, model.inn, share)
    if k == 0 {
      click_at(tab, his_belly(model.inn))
      _ = model.tap(his_belly(model.inn))
    } else {
      wait(38s)
      run_to_phase(edit model, :ringed)
    }
  }
}

test "after two finds, New inn, Back or a reload starts him with his whole tail" {
  set_time_limit(48m)
  tab = open_inn(seed: 7)
  var model = wait_for_lantern(tab)
  for _ in 0..2 {
    find_him(tab, model)
    wait_for_next_disguise(tab, edit model)
  }

  expect_tail(tab, model, 0.8)
  way_out = each<WayOut>(:new_inn, :back, :reload)
  if way_out == :back { leave(tab, :new_inn) }
  leave(tab, way_out)
  model = World(seed_of(tab))
  wait_for(tab, "Everyone has a spring cold, and the kettle has a tail.")
  expect_tail(tab, model, 1)
  wait_for_next_disguise(tab, edit model)
  expect model.tale.disguise.shape == :lantern
  expect_tail(tab, model, 1)
}
