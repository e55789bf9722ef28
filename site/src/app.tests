import shading { Vec2, vec2 }
import test_tabs { BrowserTab, becomes_true, css, role, wait }
import ./ambience
import ./bodies
import ./cast
import ./garden
import ./helpers/disguises { ends_of_whole_tail }
import ./helpers/eye { difference, points_near }
import ./helpers/pixels {
  color_at, colors_near, count_changes, count_near, flank, has_tail, look, shows,
}
import ./helpers/rounds { begin_game, wait_for_round }
import ./helpers/tabs {
  WayOut, canvas_heights, click_at, leave, lift_fingers, likeness_at, nose_of, on_screen, open_inn,
  point_at, seed_of, usual_seed, wait_for,
}
import ./helpers/visits { caption_after, in_first_round, run_to_phase }
import ./helpers/worlds { await_landing, his_belly, his_likeness, kettle_copy_belly }
import ./hills
import ./inn { Inn }
import ./pigments
import ./scenery
import ./sheet { View }
import ./world { World }

with test_tabs

test "the paper starts bare, and gets an inn, a garden, guests and a kettle with a tail" {
  set_time_limit(12m)
  tab = open_inn()
  look(tab)
  roof = vec2(600, Inn(usual_seed).upper.ridge() + 30)
  expect tab.is_visible("Bare paper, and a wet brush.")
  expect difference(color_at(tab, garden.pond), pigments.paper) < 0.05
  expect shows(tab, roof, pigments.paper) and not has_tail(tab, likeness_at(0))

  wait_for(tab, "Everyone has a spring cold, and the kettle has a tail.")
  look(tab)
  expect color_at(tab, vec2(1000, 100)).r < 0.8 and color_at(tab, hills.moon).r > 0.95
  expect color_at(tab, roof).r < 0.6
  expect shows(tab, garden.pond - vec2(0, 45), pigments.water)
  for actor in cast.choose(usual_seed, Inn(usual_seed)) {
    cloth = if actor.character.posture == :bathing {
      bodies.hide_of(actor.character)
    } else {
      actor.robe
    }

    expect count_near(tab, actor.stance.place(vec2(-2, -38)), 20, cloth) >= 5
  }

  expect shows(tab, flank(likeness_at(0)), pigments.iron) and has_tail(tab, likeness_at(0))
}

test "a sneeze leaves a gap, he lands as a lantern, and a kettle with no tail is painted" {
  set_time_limit(12m)
  (tab, kettle, lantern) = (open_inn(), likeness_at(0), likeness_at(1))
  wait_for(tab, "The grandmother sneezes, and the kettle takes wing!")
  wait_for(tab, "The painter finds a gap in the shape of a kettle.")
  look(tab)
  expect difference(color_at(tab, flank(kettle)), pigments.shell) < 0.05
  moss = colors_near(tab, vec2(300, 850), 80)

  // The copy shows while it's still being painted.
  wait(2.6s)
  expect tab.is_visible("The painter finds a gap in the shape of a kettle.")
  expect shows(tab, flank(kettle), pigments.iron)

  // Drawing stays on, so this copy is added to the easel as it would be for a visitor.
  expect becomes_true(6s, () => tab.is_visible("Now there's a real kettle. But where is he?"))
  wait(600ms)
  expect shows(tab, flank(kettle), pigments.iron) and not has_tail(tab, kettle)
  expect shows(tab, flank(lantern), pigments.vermilion) and has_tail(tab, lantern)

  // The garden's thin washes would darken if they were laid again.
  expect colors_near(tab, vec2(300, 850), 80) == moss

  click_at(tab, kettle.belly.center)
  wait_for(tab, "That's only a kettle, if a plump one.")
  click_at(tab, lantern.belly.center)
  wait_for(tab, "Found him! He insists that he's a lantern.")
  expect tab.texts(css("b")) == ["1 of 60 copied, found 1 time"]
}

test "his tail stands out from a post, and the GPU draws what the plain model expects" {
  set_time_limit(12m)
  tab = open_inn(seed: 7)
  wait_for(tab, "Now there's a real kettle. But where is he?")
  tab.set_gpu_drawing(true)
  tab.resize(1800, 1060)
  wait(400ms)

  var model = World(7)
  while not model.step(1.0 / 60).has(:copied(:kettle)) {}
  lantern = his_likeness(model)
  (post, rim) = (lantern.rump.place(vec2(34, -40)), lantern.rump.place(vec2(40, -16)))
  expect shows(tab, post, pigments.umber) and shows(tab, rim, pigments.paper)
  expect has_tail(tab, lantern)

  // The GPU makes edges ragged and the model doesn't, so they're compared away from those.
  picture = model.painter.finished + model.moving_strokes()
  points = (points_near(lantern.rump.at, 40) + points_near(sheet.size / 2, 450)).filter(
    point => not eye.is_near_an_edge(picture, point)
  )
  expect points.size >= 50
  for point in points {
    expect difference(color_at(tab, point), eye.color_at(picture, point)) < 0.12
  }
}

test "a sneeze is lettered, and he scatters and then shows himself in midair" {
  set_time_limit(12m)
  (tab, kettle, lantern) = (open_inn(), likeness_at(0), likeness_at(1))
  word = nose_of(:grandmother) + vec2(35, -42)
  wait_for(tab, "Everyone has a spring cold, and the kettle has a tail.")
  look(tab)
  room_before = colors_near(tab, kettle.belly.center, 200)
  expect count_near(tab, word, 14, pigments.sumi) == 0

  wait_for(tab, "The grandmother sneezes, and the kettle takes wing!")
  look(tab)
  expect count_changes(room_before, colors_near(tab, kettle.belly.center, 200)) >= 6
  expect count_near(tab, word, 14, pigments.sumi) >= 2

  wait(1.6s)
  midair = kettle.belly.center.mix(lantern.belly.center, 0.5) - vec2(0, 190)
  expect count_near(tab, midair, 60, pigments.fur) >= 8
}

test "the brush is seen at work, and steam rises once the inn is open" {
  set_time_limit(12m)
  (tab, kettle) = (open_inn(), likeness_at(0))
  (handle, steam) = (kettle.belly.center + vec2(95, 100), garden.spring + vec2(70, -60))
  wait_for(tab, "The painter finds a gap in the shape of a kettle.")
  wait(2s)
  look(tab)
  (with_brush, steam_before) = (colors_near(tab, handle, 45), colors_near(tab, steam, 25))

  wait_for(tab, "Now there's a real kettle. But where is he?")
  wait(3s)
  look(tab)
  expect count_changes(with_brush, colors_near(tab, handle, 45)) >= 3
  expect count_changes(steam_before, colors_near(tab, steam, 25)) >= 2
}

// Where the petals are that have fallen below the sunset, which is as pink as they are.
fn low_petals(seconds_open: F32) -> List<Vec2> {
  ambience.petals(seconds_open).map(petal => petal.center()).filter(at => 480 < at.y < 750)
}

fn is_pink(tab: BrowserTab, point: Vec2) -> Bool {
  difference(color_at(tab, point), pigments.blossom) < 0.12
}

// With this seed, the pine tree lands at the far edge, where he hides none of them.
test "petals fall through the garden" {
  set_time_limit(12m)
  tab = open_inn(seed: 7)
  wait_for(tab, "Everyone has a spring cold, and the kettle has a tail.")
  wait(23.6s)
  look(tab)

  // The inn opened at one of the 12 steps of the frame that said so.
  moments = List.filled_by(12, step => low_petals(24 + F32(step + 1) / 60))
  seen = moments.first_where(petals => petals.all(at => is_pink(tab, at))) else []
  expect seen.size >= 5
  wait(600ms)
  expect not seen.any(at => is_pink(tab, at))
}

test "after 60 copies the title and the seal are painted, and the first copy is as it was" {
  set_time_limit(20m)
  (tab, kettle) = (open_inn(), likeness_at(0).belly.center)
  (seal, paw) = (vec2(94, 164), vec2(82, 182))
  ink = scenery.signature().filter(stroke => stroke.paint.color == pigments.sumi)
  title = List.filled_by(20, k => ink[k * ink.size / 20].center())
  wait_for(tab, "Now there's a real kettle. But where is he?")
  wait(2s)
  look(tab)
  first_copy = colors_near(tab, kettle, 30)
  expect not shows(tab, seal, pigments.vermilion)
  expect not title.any(point => shows(tab, point, pigments.sumi))

  // The breeze sends him to the pine. After that, pollen under the right nose brings a sneeze every
  // seven seconds, for each place where he hasn't been and then for a hideout.
  tab.set_gpu_drawing(false)
  (heights, inn) = (canvas_heights(tab), World(usual_seed))
  wait_for(tab, "The cook roars, and the lantern takes wing!")
  for part in [inn.plan.parts[2]] + inn.plan.parts[4..=60] {
    wait(5s)
    sneezers = inn.guests.filter(guest => guest.actor.character.force == part.place.niche.force)
    point_at(tab, sneezers[0].nose())
    tab.pointer_down()
    wait(600ms)
    tab.pointer_up()
    wait(1.4s)
  }

  wait_for(tab, "The inn is furnished and the painter has signed it. He's still in there.")
  expect tab.texts(css("b")) == ["60 of 60 copied, found 0 times"]
  expect canvas_heights(tab) == heights

  // Let the last flock land, and look through a window that's as wide as it was before.
  wait(8s)
  look(tab)
  look(tab)
  expect shows(tab, seal, pigments.vermilion) and shows(tab, paw, pigments.shell)
  expect title.count(point => shows(tab, point, pigments.sumi)) >= 15
  expect colors_near(tab, kettle, 30) == first_copy
}

// ## Hide and seek
// These take the same steps in a Visit of their own, to learn where he has gone.

// ## Tucking his tail in
// A World of their own says where he is, and the length of his tail is read from the picture.

// Pinches right in, and looks for the dark tip and the pale rim beyond it. It takes 0.6 seconds.
fn expect_tail(tab: BrowserTab, model: World, share: F32) {
  (start, end) = ends_of_whole_tail(his_likeness(model))
  look(tab)
  (frame, (x, y)) = (tab.bounding_box(css("canvas")), on_screen(tab, end))
  tab.finger_down(css("canvas"), x, y)
  tab.finger_down(css("canvas"), x, y + 20.0, finger: 2)
  tab.finger_move(css("canvas"), x, y + 100.0, finger: 2)
  lift_fingers(tab)
  wait(200ms)

  (window, finger) = (vec2(F32(frame.width), F32(frame.height)), vec2(F32(x), F32(y)))
  camera = View {}.pinched(window, finger + vec2(0, 10), finger + vec2(0, 50), 5).camera(window)
  is_pale = [share - 0.04, share + 0.04].map(along => {
    at = (start.mix(end, along) - camera.top_left) / camera.size * window
    tab.color_at(css("canvas"), F64(at.x), F64(at.y)).b > 160
  })

  expect is_pale == [false, true]
  tab.set_gpu_drawing(false)
  tab.press_in(css("canvas"), "0")
}

fn find_him(tab: BrowserTab, model: World) {
  click_at(tab, his_belly(model))
  wait_for(tab, caption_after(:caught(model.tale.disguise.shape), model.tale))
}

// Waits until he has landed, and his tail has all but stopped quivering.
fn wait_for_next_disguise(tab: BrowserTab, edit model: World) {
  left = "the {model.tale.disguise.shape.noun} takes wing!"
  expect becomes_true(30s, () => tab.has_text(role(:status), left))
  wait(7s)
  await_landing(edit model)
}

// Seed 7 is untouched for 30 seconds.
fn wait_for_lantern(tab: BrowserTab) -> World {
  var model = World(7)
  wait(30s)
  await_landing(edit model)
  model
}

test "the picture shows nine tenths of his tail, then eight, and the whole again after a hint" {
  set_time_limit(48m)
  tab = open_inn(seed: 7)
  var model = wait_for_lantern(tab)
  for _ in 0..3 { find_him(tab, model) }
  click_at(tab, kettle_copy_belly(model))
  wait_for(tab, "That's only a kettle, if a plump one.")
  wait(1.6s)
  expect_tail(tab, model, 1)

  wait_for_next_disguise(tab, edit model)
  expect model.tale.disguise.shape == :pine_tree
  expect_tail(tab, model, 0.9)
  find_him(tab, model)
  wait_for_next_disguise(tab, edit model)
  expect model.tale.disguise.shape == :teacup
  expect_tail(tab, model, 0.8)

  tab.click("Hint")
  model.hint()
  find_him(tab, model)
  wait(2s)
  expect_tail(tab, model, 0.8)
  expect tab.texts(css("b")) == ["3 of 60 copied, found 3 times"]
  wait_for_next_disguise(tab, edit model)
  expect_tail(tab, model, 1)
  find_him(tab, model)
  wait_for_next_disguise(tab, edit model)
  expect_tail(tab, model, 0.9)
}

test "in a game the picture shows nine tenths after a round that's won, and after one that's lost" {
  set_time_limit(12m)
  tab = begin_game()
  var model = in_first_round()
  for k, share in [F32(1), F32(0.9), F32(0.9)] {
    wait_for_round(tab, k + 1)
    run_to_phase(edit model, :seeking)

    // His tail may be twitching as the screens open.
    wait(1s)
    expect_tail(tab, model.inn, share)
    if k == 0 {
      click_at(tab, his_belly(model.inn))
      _ = model.tap(his_belly(model.inn))
    } else {
      wait(38s)
      run_to_phase(edit model, :ringed)
    }
  }
}

test "after two finds, New inn, Back or a reload starts him with his whole tail" {
  set_time_limit(12m)
  tab = open_inn(seed: 7)
  var model = wait_for_lantern(tab)
  for _ in 0..2 {
    find_him(tab, model)
    wait_for_next_disguise(tab, edit model)
  }

  expect_tail(tab, model, 0.8)
  way_out = each<WayOut>(:new_inn, :back, :reload)
  if way_out == :back { leave(tab, :new_inn) }
  leave(tab, way_out)
  model = World(seed_of(tab))
  wait_for(tab, "Everyone has a spring cold, and the kettle has a tail.")
  expect_tail(tab, model, 1)
  wait_for_next_disguise(tab, edit model)
  expect model.tale.disguise.shape == :lantern
  expect_tail(tab, model, 1)
}

// ## Getting to the painting, the words and the buttons

// ## A finger's reach
