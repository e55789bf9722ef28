// What the picture shows, from bare paper to the signature.
// helpers/tabs.tests says why the tests set time limits.
import shading { Vec2, vec2 }
import test_tabs { BrowserTab, becomes_true, css, wait }
import ../ambience
import ../bodies
import ../cast
import ../garden
import ../helpers/eye { difference, points_near }
import ../helpers/pixels {
  color_at, colors_near, count_changes, count_near, flank, has_tail, look, shows,
}
import ../helpers/tabs {
  canvas_heights, click_at, likeness_at, nose_of, open_inn, point_at, usual_seed, wait_for,
}
import ../helpers/worlds { his_likeness }
import ../hills
import ../inn { Inn }
import ../pigments
import ../scenery
import ../sheet
import ../world { World }

with test_tabs

test "the paper starts bare, and gets an inn, a garden, guests and a kettle with a tail" {
  set_time_limit(12m)
  tab = open_inn()
  look(tab)
  roof = vec2(600, Inn(usual_seed).upper.ridge() + 30)
  expect tab.is_visible("Bare paper, and a wet brush.")
  expect difference(color_at(tab, garden.pond), pigments.paper) < 0.05
  expect shows(tab, roof, pigments.paper) and not has_tail(tab, likeness_at(0))

  wait_for(tab, "Everyone has a spring cold, and the kettle has a tail.")
  look(tab)
  expect color_at(tab, vec2(1000, 100)).r < 0.8 and color_at(tab, hills.moon).r > 0.95
  expect color_at(tab, roof).r < 0.6
  expect shows(tab, garden.pond - vec2(0, 45), pigments.water)
  for actor in cast.choose(usual_seed, Inn(usual_seed)) {
    cloth = if actor.character.posture == :bathing {
      bodies.hide_of(actor.character)
    } else {
      actor.robe
    }

    expect count_near(tab, actor.stance.place(vec2(-2, -38)), 20, cloth) >= 5
  }

  expect shows(tab, flank(likeness_at(0)), pigments.iron) and has_tail(tab, likeness_at(0))
}

test "a sneeze leaves a gap, he lands as a lantern, and a kettle with no tail is painted" {
  set_time_limit(12m)
  (tab, kettle, lantern) = (open_inn(), likeness_at(0), likeness_at(1))
  wait_for(tab, "The grandmother sneezes, and the kettle takes wing!")
  wait_for(tab, "The painter finds a gap in the shape of a kettle.")
  look(tab)
  expect difference(color_at(tab, flank(kettle)), pigments.shell) < 0.05
  moss = colors_near(tab, vec2(300, 850), 80)

  // The copy shows while it's still being painted.
  wait(2.6s)
  expect tab.is_visible("The painter finds a gap in the shape of a kettle.")
  expect shows(tab, flank(kettle), pigments.iron)

  // Drawing stays on, so this copy is added to the easel as it would be for a visitor.
  expect becomes_true(6s, () => tab.is_visible("Now there's a real kettle. But where is he?"))
  wait(600ms)
  expect shows(tab, flank(kettle), pigments.iron) and not has_tail(tab, kettle)
  expect shows(tab, flank(lantern), pigments.vermilion) and has_tail(tab, lantern)

  // The garden's thin washes would darken if they were laid again.
  expect colors_near(tab, vec2(300, 850), 80) == moss

  click_at(tab, kettle.belly.center)
  wait_for(tab, "That's only a kettle, if a plump one.")
  click_at(tab, lantern.belly.center)
  wait_for(tab, "Found him! He insists that he's a lantern.")
  expect tab.texts(css("b")) == ["1 of 60 copied, found 1 time"]
}

test "his tail stands out from a post, and the GPU draws what the plain model expects" {
  set_time_limit(12m)
  tab = open_inn(seed: 7)
  wait_for(tab, "Now there's a real kettle. But where is he?")
  tab.set_gpu_drawing(true)
  tab.resize(1800, 1060)
  wait(400ms)

  var model = World(7)
  while not model.step(1.0 / 60).has(:copied(:kettle)) {}
  lantern = his_likeness(model)
  (post, rim) = (lantern.rump.place(vec2(34, -40)), lantern.rump.place(vec2(40, -16)))
  expect shows(tab, post, pigments.umber) and shows(tab, rim, pigments.paper)
  expect has_tail(tab, lantern)

  // The GPU makes edges ragged and the model doesn't, so they're compared away from those.
  picture = model.painter.finished + model.moving_strokes()
  points = (points_near(lantern.rump.at, 40) + points_near(sheet.size / 2, 450)).filter(
    point => not eye.is_near_an_edge(picture, point)
  )
  expect points.size >= 50
  for point in points {
    expect difference(color_at(tab, point), eye.color_at(picture, point)) < 0.12
  }
}

test "a sneeze is lettered, and he scatters and then shows himself in midair" {
  set_time_limit(12m)
  (tab, kettle, lantern) = (open_inn(), likeness_at(0), likeness_at(1))
  word = nose_of(:grandmother) + vec2(35, -42)
  wait_for(tab, "Everyone has a spring cold, and the kettle has a tail.")
  look(tab)
  room_before = colors_near(tab, kettle.belly.center, 200)
  expect count_near(tab, word, 14, pigments.sumi) == 0

  wait_for(tab, "The grandmother sneezes, and the kettle takes wing!")
  look(tab)
  expect count_changes(room_before, colors_near(tab, kettle.belly.center, 200)) >= 6
  expect count_near(tab, word, 14, pigments.sumi) >= 2

  wait(1.6s)
  midair = kettle.belly.center.mix(lantern.belly.center, 0.5) - vec2(0, 190)
  expect count_near(tab, midair, 60, pigments.fur) >= 8
}

test "the brush is seen at work, and steam rises once the inn is open" {
  set_time_limit(12m)
  (tab, kettle) = (open_inn(), likeness_at(0))
  (handle, steam) = (kettle.belly.center + vec2(95, 100), garden.spring + vec2(70, -60))
  wait_for(tab, "The painter finds a gap in the shape of a kettle.")
  wait(2s)
  look(tab)
  (with_brush, steam_before) = (colors_near(tab, handle, 45), colors_near(tab, steam, 25))

  wait_for(tab, "Now there's a real kettle. But where is he?")
  wait(3s)
  look(tab)
  expect count_changes(with_brush, colors_near(tab, handle, 45)) >= 3
  expect count_changes(steam_before, colors_near(tab, steam, 25)) >= 2
}

// Where the petals are that have fallen below the sunset, which is as pink as they are.
fn low_petals(seconds_open: F32) -> List<Vec2> {
  ambience.petals(seconds_open).map(petal => petal.center()).filter(at => 480 < at.y < 750)
}

fn is_pink(tab: BrowserTab, point: Vec2) -> Bool {
  difference(color_at(tab, point), pigments.blossom) < 0.12
}

// With this seed, the pine tree lands at the far edge, where he hides none of them.
test "petals fall through the garden" {
  set_time_limit(12m)
  tab = open_inn(seed: 7)
  wait_for(tab, "Everyone has a spring cold, and the kettle has a tail.")
  wait(23.6s)
  look(tab)

  // The inn opened at one of the 12 steps of the frame that said so.
  moments = List.filled_by(12, step => low_petals(24 + F32(step + 1) / 60))
  seen = moments.first_where(petals => petals.all(at => is_pink(tab, at))) else []
  expect seen.size >= 5
  wait(600ms)
  expect not seen.any(at => is_pink(tab, at))
}

test "after 60 copies the title and the seal are painted, and the first copy is as it was" {
  set_time_limit(20m)
  (tab, kettle) = (open_inn(), likeness_at(0).belly.center)
  (seal, paw) = (vec2(94, 164), vec2(82, 182))
  ink = scenery.signature().filter(stroke => stroke.paint.color == pigments.sumi)
  title = List.filled_by(20, k => ink[k * ink.size / 20].center())
  wait_for(tab, "Now there's a real kettle. But where is he?")
  wait(2s)
  look(tab)
  first_copy = colors_near(tab, kettle, 30)
  expect not shows(tab, seal, pigments.vermilion)
  expect not title.any(point => shows(tab, point, pigments.sumi))

  // The breeze sends him to the pine. After that, pollen under the right nose brings a sneeze every
  // seven seconds, for each place where he hasn't been and then for a hideout.
  tab.set_gpu_drawing(false)
  (heights, inn) = (canvas_heights(tab), World(usual_seed))
  wait_for(tab, "The cook roars, and the lantern takes wing!")
  for part in [inn.plan.parts[2]] + inn.plan.parts[4..=60] {
    wait(5s)
    sneezers = inn.guests.filter(guest => guest.actor.character.force == part.place.niche.force)
    point_at(tab, sneezers[0].nose())
    tab.pointer_down()
    wait(600ms)
    tab.pointer_up()
    wait(1.4s)
  }

  wait_for(tab, "The inn is furnished and the painter has signed it. He's still in there.")
  expect tab.texts(css("b")) == ["60 of 60 copied, found 0 times"]
  expect canvas_heights(tab) == heights

  // Let the last flock land, and look through a window that's as wide as it was before.
  wait(8s)
  look(tab)
  look(tab)
  expect shows(tab, seal, pigments.vermilion) and shows(tab, paw, pigments.shell)
  expect title.count(point => shows(tab, point, pigments.sumi)) >= 15
  expect colors_near(tab, kettle, 30) == first_copy
}
