// Every disguise leaves a bit of tail showing. These tests look at the strokes that he's drawn
// with, in front of all that a furnished inn has.
import math { tau }
import shading { Vec2, direction, vec2 }
import ./helpers/disguises { in_its_niche, is_like_fur, landed_as, share_drawn, tail_count }
import ./helpers/eye
import ./inn { Inn }
import ./likeness { Likeness }
import ./routes { Stance }
import ./scenery
import ./shapes { Shape }
import ./sheet
import ./strokes { Stroke }
import ./tale { Thing }
import ./tanuki { Tanuki }
import ./world { World }

// No part of a tail is this far from its middle.
const tail_reach: F32 = 40

// After this many finds, he can tuck it in no further.
const most_lessons = 1_000_000

// The area of bare paper that looks like fur because his tail is there.
fn area_showing(him: [Stroke]) -> Int {
  middle = middle_of_tail(him)
  (tail, body) = (him[..tail_count], eye.near(him[tail_count..], middle, tail_reach))
  var area = 0
  for x in -30..=30 by 2 {
    for y in -30..=30 by 2 {
      point = middle + vec2(F32(x), F32(y))
      alone = eye.color_at(tail, point)
      if not is_like_fur(alone) { continue }
      seen = eye.color_at(body, point, under: alone)
      if is_like_fur(seen) and not is_like_fur(eye.color_at(body, point)) { area += 4 }
    }
  }

  area
}

// Points just outside the tail's fur, all the way round, except where his body is.
fn outline(him: [Stroke]) -> List<Vec2> {
  middle = middle_of_tail(him)
  furry = him[..tail_count].filter(stroke => is_like_fur(stroke.paint.color))
  body = eye.near(him[tail_count..], middle, tail_reach)
  around = List.filled_by(24, k => {
    pace = direction(F32(k) / 24 * tau) * 0.5
    var point = middle
    while eye.is_painted(furry, point) or eye.is_painted(furry, point + pace) { point += pace }
    point + pace
  })

  around.filter(point => not eye.is_painted(eye.solid(body), point))
}

// The middle of the tail as it's drawn, wherever it has wagged to.
fn middle_of_tail(him: [Stroke]) -> Vec2 {
  var total = Vec2.zero()
  for stroke in him[..tail_count] { total += stroke.center() }
  total / tail_count
}

test "every shape shows nine tenths of its tail after a find, eight after two, and half at least" {
  set_time_limit(5m)
  shape = Shape.all[each(0..Shape.all.size)]
  disguise = in_its_niche(shape, facing: each(1, -1))
  for (lessons, share) in [(1, F32(0.9)), (2, F32(0.8)), (3, F32(0.72)), (most_lessons, F32(0.5))] {
    expect (share_drawn(landed_as(disguise, lessons), disguise) - share).abs() < 0.02
  }
}

fn bearing(tanuki: Tanuki, disguise: Likeness) -> Vec2 {
  (middle_of_tail(tanuki.strokes()) - disguise.rump.at).normalize_or_zero()
}

test "a tail that's tucked in keeps its colors, and swings and twitches just as a whole one does" {
  disguise = Likeness(:kettle, Stance {})
  var whole = landed_as(disguise, 0), tucked = landed_as(disguise, each(1, 2, most_lessons))
  expect tucked.strokes().map(stroke => stroke.paint) == whole.strokes().map(stroke => stroke.paint)
  expect tucked.strokes()[tail_count..] == whole.strokes()[tail_count..]
  (whole_at_rest, tucked_at_rest) = (bearing(whole, disguise), bearing(tucked, disguise))
  var twitches = 0
  for frame in 1..=150 {
    whole.step(0.05)
    tucked.step(0.05)
    swing = bearing(tucked, disguise).cross(tucked_at_rest)
    expect (swing - bearing(whole, disguise).cross(whole_at_rest)).abs() < 0.001
    if frame > 100 and swing.abs() > 0.1 { twitches += 1 }
  }

  expect twitches > 0
}

test "however he wags, every shape covers the root of his tail, and leaves a good patch showing" {
  set_time_limit(5m)
  shape = Shape.all[each(0..Shape.all.size)]

  // The moon has the least, since its halo pales the fur that's near it.
  (lessons, least_area) = each((0, 100), (2, 80), (most_lessons, 45))
  var tanuki = landed_as(in_its_niche(shape, facing: each(1, -1)), lessons)

  // A fright swings it furthest, first down and then up.
  tanuki.startle()
  for _ in 0..4 {
    him = tanuki.strokes()
    expect area_showing(him) >= least_area
    expect him[..tail_count].any(
      root => strokes.have_opaque_paint_at(him[tail_count..], root.center())
    )
    tanuki.step(0.11)
  }
}

// Tries every shape that he can have in each place, with a copy in every other place.
fn expect_tail_to_stand_out(seed: Int, places: [Size], tucks: [Size]) {
  world = World(seed)
  (plan, backdrop) = (world.plan, scenery.paint(seed, Inn(seed)))
  on_top = scenery.signature() + world.guests.flat_map(guest => guest.strokes())
  copies = List.filled_by(world.tale.to_furnish, place => {
    plan.likeness(Thing { place, shape: plan.parts[place].role.usual }).strokes()
  })

  for place in places {
    part = plan.parts[place]
    suitable = Shape.all.filter(shape => shape.niche == part.place.niche)
    for shape in if part.is_hideout { suitable } else { [part.role.usual, part.role.spare] } {
      disguise = plan.likeness(Thing { place, shape })
      for lessons in tucks {
        him = landed_as(disguise, lessons).strokes()
        middle = middle_of_tail(him)
        var picture = eye.near(backdrop, middle, tail_reach)
        for other, painted in copies {
          if other != place { picture.append(eye.near(painted, middle, tail_reach)) }
        }

        picture.append(eye.near(on_top, middle, tail_reach) + eye.near(him, middle, tail_reach))
        edge = outline(him)

        // A pagoda's eaves border more of a tail that's well tucked in.
        expect edge.size >= if shape == :pagoda and lessons > 3 { 10 } else { 12 }
        expect edge.all(point => sheet.distance_outside(point) < 0)
        lost = edge.count(point => is_like_fur(eye.color_at(picture, point)))
        expect (place, shape, lessons, lost) == (place, shape, lessons, 0)
      }
    }
  }
}

// With seed 7 the first lantern's tail is against a post, and with 1 a frog's is against a statue
// of himself.
test "wherever he hides in a furnished inn, nothing like fur touches his tail" {
  set_time_limit(5m)
  expect_tail_to_stand_out(each(1..=12), List.filled_by(68, place => place), [0, 2, most_lessons])
}

test "nothing like fur touches his tail in any other inn" (seed: Int, place: u8, lessons: u8) {
  set_time_limit(5m)
  expect_tail_to_stand_out(seed, [Size(place % 68)], [0, Size(lessons)])
}
