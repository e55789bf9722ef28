import ./helpers/eye
import ./helpers/worlds { his_belly, his_likeness, run_seconds_coarsely, shed_a_noseful }
import ./true_form

// Everyone has been painted, he has settled, and no wisp of pollen has come.
fn settled_in_still_air(seed: Int) -> World {
  var world = World(seed)
  while not world.tanuki.is_settled() {
    _ = world.step(0.05)
    world.breeze.drop()
  }

  world
}

test "the child's squeak makes him a teacup, and a kettle with no tail takes his place" {
  var world = settled_in_still_air(1)
  (kettle, backdrop) = (his_likeness(world), world.painter.finished.size)
  shed_a_noseful(edit world, :child)
  expect run_seconds_coarsely(edit world, 10)
    == [:sneezed(:child, :kettle), :found_gap(:kettle), :copied(:kettle)]
  expect world.tale.disguise.shape == :teacup
  expect world.tanuki.belly() == his_likeness(world).belly

  added = world.painter.finished[backdrop..]
  expect added == kettle.strokes()
  expect not strokes.have_opaque_paint_at(added, kettle.rump.place(true_form.tail_middle))
}

test "when two guests need to sneeze at once, the second waits for him to settle" {
  var world = settled_in_still_air(1)
  shed_a_noseful(edit world, :child)
  shed_a_noseful(edit world, :cook)
  expect run_seconds_coarsely(edit world, 4) == [:sneezed(:cook, :kettle)]

  // The cook is ready again by then, but can't jump the queue.
  shed_a_noseful(edit world, :cook)
  expect run_seconds_coarsely(edit world, 3) == [:found_gap(:kettle)]
  expect run_seconds_coarsely(edit world, 2).has(:sneezed(:child, :pine_tree))
}

test "a sneeze that's held in comes two seconds after he lands" {
  var world = settled_in_still_air(1)
  shed_a_noseful(edit world, :child)
  shed_a_noseful(edit world, :cook)
  while not world.tanuki.is_flying() { _ = world.step(0.125) }
  while world.tanuki.is_flying() { _ = world.step(0.125) }
  for _ in 1..16 {
    expect not world.step(0.125).any(item => item is :sneezed(_, _))
  }

  expect world.step(0.125).has(:sneezed(:child, :pine_tree))
}

test "the kettle is seen for two seconds, even if a nose was tickled before he was painted" {
  var world = World(1)
  while world.stage != :tanuki { _ = world.step(0.125) }
  shed_a_noseful(edit world, :cook)
  while not world.is_open() { _ = world.step(0.125) }

  // His last stroke went down a step ago.
  for _ in 1..16 {
    expect world.tale.disguise.shape == :kettle
    _ = world.step(0.125)
  }

  expect world.tale.disguise.shape == :pine_tree
}

// Nobody else sneezes meanwhile, and he has settled again by the end.
fn bring_on_sneeze(edit world: World, character: Character) {
  shed_a_noseful(edit world, character)
  var news = List<News>()
  for _ in 0..9 {
    news.append(run_seconds_coarsely(edit world, 1))
    world.breeze.drop()
  }

  expect news.count(item => item is :sneezed(_, _)) == 1 and world.tanuki.is_settled()
}

test "twelve roars take him to the eight big places, and then from one big hideout to another" {
  var world = settled_in_still_air(7)
  for roar in 1..=12 {
    before = world.tale.disguise
    bring_on_sneeze(edit world, :cook)
    after = world.tale.disguise
    expect after.shape.niche.force == :roar
    expect after.place != before.place and after.shape != before.shape
    expect world.plan.parts[after.place].is_hideout == (roar > 8)
  }

  expect world.tale.painted == 9 and world.gaps.is_empty()
  expect world.tale.copies()[0].shape == :kettle
  expect world.tale.copies()[1..].all(thing => thing.shape.niche.force == :roar)
}

test "a squeak fetches him out of a hideout with no gap, and the rest is furnished as usual" {
  set_time_limit(3m)
  var world = settled_in_still_air(7)
  for _ in 0..12 { bring_on_sneeze(edit world, :cook) }
  bring_on_sneeze(edit world, :child)
  expect world.tale.disguise == Thing { place: 2, shape: :teacup }
  expect world.tale.painted == 9 and world.gaps.is_empty()
  bring_on_sneeze(edit world, :child)
  expect world.tale.painted == 10 and world.gaps.is_empty()

  expect sneezes_to_furnish(edit world) == 50
  expect run_seconds_coarsely(edit world, 120).count(item => item == :signed) == 1
    and world.tale.painted == 60
}

// Leaves the inn alone until he has been everywhere.
fn sneezes_to_furnish(edit world: World) -> Int {
  var sneezes = 0
  while world.tale.shed.size < 60 {
    sneezes += run_seconds_coarsely(edit world, 1).count(item => item is :sneezed(_, _))
  }

  sneezes
}

test "the breeze wastes no sneeze on a hideout, whichever guest a visitor has worn out" {
  set_time_limit(3m)
  number = each(0..6)
  var world = settled_in_still_air(number)
  for _ in 0..each(0, 25) {
    bring_on_sneeze(edit world, world.guests[number].actor.character)
  }

  // It takes a sneeze to reach each place where he hasn't been, and one to leave the last.
  places_left = List.filled_by(60, place => place).count(place => world.tale.is_free(place))
  expect sneezes_to_furnish(edit world) == places_left + 1
}

// There's one sniffle-sized place left, and the breeze has filled the noses of two who sniffle.
fn two_noses_for_one_place() -> (World, Character, Character) {
  var world = settled_in_still_air(7)
  [first, second, ..] = world.guests
      .map(one => one.actor.character)
      .filter(who => who.force == :sniffle)
    else panic("every inn has two")
  while List.filled_by(60, place => place).count(place => {
    world.tale.is_free(place) and world.tale.roles[place].usual.niche.force == :sniffle
  }) > 1 {
    bring_on_sneeze(edit world, first)
  }

  for edit one in world.guests {
    if one.actor.character == first or one.actor.character == second {
      while one.inhale(is_yours: false) {}
    }
  }

  (world, first, second)
}

test "a full nose whose size runs out sneezes only if your pollen has got to it" {
  set_time_limit(3m)
  (start, first, second) = two_noses_for_one_place()
  var world = start, sneezers = List<Character>()
  is_chosen = each(true, false)
  if is_chosen { shed_a_noseful(edit world, second) }
  for _ in 0..20 {
    for item in run_seconds_coarsely(edit world, 1) {
      if item is :sneezed(who, _) { sneezers.push(who) }
    }

    world.breeze.drop()
  }

  expect sneezers == if is_chosen { [first, second] } else { [first] }
  expect world.plan.parts[world.tale.disguise.place].is_hideout == is_chosen
  expect world.tale.disguise.shape.niche.force == :sniffle
}

test "after you've used up a size, Breeze wastes no sneeze, even on a nose that you've tickled" {
  set_time_limit(3m)
  var world = settled_in_still_air(7), sneezes = 0
  for _ in 0..7 { bring_on_sneeze(edit world, :cook) }
  while world.tale.shed.size < 60 {
    for edit one in world.guests {
      if one.tickle == 0 { _ = one.inhale() }
    }

    world.call_breeze()
    sneezes += run_seconds_coarsely(edit world, 1).count(item => item is :sneezed(_, _))
  }

  expect sneezes == 53
}

test "left alone for a minute, he moves three to five times" {
  var world = World(each(1..=3))
  run_seconds_coarsely(edit world, 60)
  expect 3 <= world.tale.shed.size <= 5
  expect world.tale.shed[1].shape == :lantern
}

test "left alone, the inn is furnished with just what he has been, and signed, and he still moves" {
  set_time_limit(3m)
  var world = settled_in_still_air(2)
  var expected = copy world.painter.finished
  expect run_seconds_coarsely(edit world, 20 * 60).count(item => item == :signed) == 1
  expect world.tale.is_furnished()
  for thing in world.tale.copies() { expected.append(world.plan.likeness(thing).strokes()) }
  expected.append(scenery.signature())
  expect world.painter.finished == expected
  expect run_seconds_coarsely(edit world, 60).count(item => item is :sneezed(_, _)) >= 3
  expect world.painter.finished == expected and world.gaps.is_empty()
}

test "a tap tells him from his copy, and being caught doesn't change him" {
  var world = settled_in_still_air(1)
  kettle = his_belly(world)
  expect world.tap(kettle) == :caught(:kettle)
  expect world.flourishes.size == 1 and not world.tanuki.is_flying()

  shed_a_noseful(edit world, :cook)
  run_seconds_coarsely(edit world, 10)
  expect world.flourishes.is_empty()
  expect world.tap(kettle) == :only_a_copy(:kettle)
  expect world.tap(his_belly(world)) == :caught(:pine_tree)
  expect world.tap(his_belly(world)) == :caught(:pine_tree)
  expect world.learning.finds == 2
}

test "a tap on the bare garden beside a pine's trunk is a puff of pollen" {
  var world = settled_in_still_air(1)
  for _ in 0..2 {
    shed_a_noseful(edit world, :cook)
    run_seconds_coarsely(edit world, 13)
  }

  pine = world.tale.copies()[1]
  expect world.tap(world.plan.likeness(pine).belly.center) == :only_a_copy(:pine_tree)
  world.pollen = Pollen()
  expect world.tap(world.plan.place_of(pine).foot + vec2(85, -20)) is none
  expect world.pollen.grains.size == grains_in_puff
}

fn furnished(seed: Int) -> World {
  var world = settled_in_still_air(seed)
  while not world.tale.is_furnished() or world.tanuki.is_flying() {
    for edit one in world.guests {
      while one.inhale() {}
    }

    _ = world.step(0.5)
  }

  world
}

test "in a signed inn, every sneeze still gets its own size, and nothing is copied" {
  set_time_limit(3m)
  var world = settled_in_still_air(7)
  while not run_seconds_coarsely(edit world, 1).has(:signed) {}
  while not world.tanuki.is_settled() { _ = world.step(0.05) }
  paint = copy world.painter.finished
  for character in world.guests.map(one => one.actor.character) {
    for _ in 0..3 {
      bring_on_sneeze(edit world, character)
      expect world.tale.disguise.shape.niche.force == character.force
    }
  }

  expect world.painter.finished == paint and world.gaps.is_empty()
}

test "in a signed inn, 200 squeaks give all 20 small shapes, and none twice running in a hideout" {
  set_time_limit(3m)
  var world = settled_in_still_air(7), last_worn = Map<Size, Shape>(), seen = Set<Shape>()
  while not run_seconds_coarsely(edit world, 1).has(:signed) {}
  while not world.tanuki.is_settled() { _ = world.step(0.05) }
  for _ in 0..200 {
    bring_on_sneeze(edit world, :child)
    Thing { place, shape } = world.tale.disguise
    expect last_worn.get(place) != shape and shape.niche.force == :squeak
    last_worn[place] = shape
    seen.add(shape)
  }

  expect last_worn.size == 2 and seen.size == 20
}

// The solid paint of one thing in the picture, and what a tap on it should tell.
data Target { paint: List<Stroke>, answer: News }

fn Target.new(drawn: [Stroke], answer: News) -> Target {
  Target { paint: eye.solid(drawn), answer }
}

test "a tap names the topmost thing that's painted there, and never one that's out of reach" {
  set_time_limit(5m)
  var world = furnished(each(1..=3))
  var targets = world.tale.copies().map(thing => {
    Target(world.plan.likeness(thing).strokes(), :only_a_copy(thing.shape))
  })

  his = Target(world.tanuki.strokes(), :caught(world.tale.disguise.shape))
  targets.push(his)
  points = world.plan.parts.flat_map(
    part => eye.points_near(part.place.center(), part.place.radius() * 1.6)
  )
  for at in points {
    answer = world.tap(at)
    in_reach = targets.filter(target => not eye.near(target.paint, at, 10).is_empty())
    expect answer is none or in_reach.any(target => answer == target.answer)

    // A near miss catches him, even on his neighbor's paint.
    if answer != his.answer
        and in_reach.last_where(target => eye.is_painted(target.paint, at)) is some(top) {
      expect answer == top.answer
    }
  }
}

test "he can't be caught before he's painted, or in the air" {
  var unpainted = World(1), world = settled_in_still_air(1)
  expect unpainted.tap(his_belly(unpainted)) is none
  shed_a_noseful(edit world, :cook)
  run_seconds_coarsely(edit world, 3)
  expect world.tap(world.tanuki.strokes()[500].center()) is none
}

test "one tap under any nose brings on that guest's sneeze, which is written in the air" {
  var world = settled_in_still_air(1)
  sneezer = world.guests[each(0..6)]
  expect world.tap(sneezer.nose() + vec2(0, 20)) is none
  expect run_seconds_coarsely(edit world, 3) == [:sneezed(sneezer.actor.character, :kettle)]
  expect world.flourishes.size == 1
  expect world.flourishes[0].strokes()
    .any(stroke => stroke.distance_to_middle_rung(sneezer.nose()) < 80)
}

test "in a storm of pollen every guest gets a turn, and every gap is filled" {
  var world = settled_in_still_air(3), sneezers = Set<Character>()
  for _ in 0..42 {
    for character in world.guests.map(one => one.actor.character) {
      shed_a_noseful(edit world, character)
    }

    for item in run_seconds_coarsely(edit world, 1) {
      if item is :sneezed(who, _) { sneezers.add(who) }
    }
  }

  expect sneezers.size == 6 and world.tale.shed.size == 6
  run_seconds_coarsely(edit world, 5)
  expect world.tale.painted == 6
}

test "a gap is drawn just where he was, until its copy is finished" {
  var world = settled_in_still_air(1)
  kettle = his_likeness(world).strokes()
  shed_a_noseful(edit world, :child)
  while not world.tanuki.is_flying() { _ = world.step(0.05) }
  solid = eye.solid(kettle).map(stroke => (stroke.from, stroke.to))
  for _ in 0..40 {
    drawn = world.moving_strokes()[..solid.size].map(stroke => (stroke.from, stroke.to))
    expect (drawn == solid) == (world.tale.painted == 0)
    _ = world.step(0.25)
  }

  expect world.tale.painted == 1
}

test "whatever can be in front of his tail is soon gone" {
  var world = settled_in_still_air(1)
  world.hint()
  world.shed_pollen(his_belly(world))
  _ = world.step(0.05)
  expect not world.strokes_in_front().is_empty()
  run_seconds_coarsely(edit world, 7)
  expect world.strokes_in_front().is_empty()
}

// A point on each guest, on each wisp of steam and on each petal.
fn restless_points(world: World) -> List<Vec2> {
  drawn = world.strokes_behind()
  in_air = drawn[drawn.size - ambience.steam(0).size - ambience.petals(0).size..]
  world.guests.map(one => one.nose()) + in_air.map(stroke => stroke.center())
}

// Of 420 frames, the number in which each of those points moves, and then his tail, and the eddies.
fn frames_in_motion(edit world: World) -> List<Int> {
  var counts = List.filled(restless_points(world).size + 2, 0)
  for _ in 0..420 {
    (points, tail, air) = (restless_points(world), world.tanuki.strokes()[100], drift(world))
    world.breeze.drop()
    expect world.step(1.0 / 60).is_empty()
    for k, point in restless_points(world) { counts[k] += Int(point != points[k]) }
    counts[points.size] += Int(
      (world.tanuki.strokes()[100].center() - tail.center()).length() > 0.01
    )
    counts[points.size + 1] += Int(drift(world) != air)
  }

  counts
}

// How the air would move a new grain that's far from any nose.
fn drift(world: World) -> Vec2 {
  var air = copy world.pollen, guests = copy world.guests, dice = Dice(1, :weather)
  air.shed_yours(edit dice, vec2(1400, 300))
  air.step(0.001, edit guests)
  air.grains[air.grains.size - 1].velocity
}

// Every clock has run for this long, without even a sneeze to reset one.
fn aged(hours: Int) -> World {
  var world = settled_in_still_air(1)
  for _ in 0..hours { expect world.step(3600).is_empty() }

  // The last wisp fades, and no other follows it.
  for _ in 0..2 {
    world.breeze.drop()
    _ = world.step(8)
  }

  world
}

test "all that moves by itself is as lively after a day, a week, a month or a year" {
  set_time_limit(3m)
  var young = aged(1), elderly = aged(24 * each(1, 7, 31, 365))
  expected = frames_in_motion(edit young)
  expect expected.all(frames => frames >= 40)
  for k, frames in frames_in_motion(edit elderly) { expect (frames - expected[k]).abs() <= 4 }
}

// A point may be far off the paper.
type Deed = tap(i16, i16) | shed(i16, i16) | tap_nose(u8) | catch_him | hint | breeze
type Deeds = List<Deed> where it.size <= 30

// No claim rules out a panic, or says that the painter ever gets round to a gap.
test "whatever a person does, every frame can be drawn and every gap gets filled" (
  seed: Int,
  waits_for_the_inn: Bool,
  deeds: Deeds,
) {
  set_time_limit(5m)
  var world = if waits_for_the_inn { settled_in_still_air(seed) } else { World(seed) }
  for deed in deeds {
    match deed {
      :tap(x, y) => _ = world.tap(vec2(F32(x), F32(y)))
      :shed(x, y) => world.shed_pollen(vec2(F32(x), F32(y)))
      :tap_nose(k) => _ = world.tap(world.guests[k % 6].nose())
      :catch_him => _ = world.tap(his_belly(world))
      :hint => world.hint()
      :breeze => world.call_breeze()
    }

    run_seconds_coarsely(edit world, 2)
    expect world.moving_strokes()
      .all(stroke => (stroke.center() + stroke.from.reach + stroke.to.reach).length().is_finite())
  }

  gaps_made = world.tale.shed.size
  run_seconds_coarsely(edit world, 25)
  expect world.tale.painted >= gaps_made and world.tale.shed.size > gaps_made
}
