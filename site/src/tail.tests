// Every disguise leaves a bit of tail showing. These tests look at the strokes that he's drawn
// with, in front of all that a furnished inn has.
import math { tau }
import shading { Rgb, Vec2, direction, vec2 }
import ./eye
import ./inn { Inn }
import ./likeness { Likeness }
import ./pigments { fur, sumi, umber }
import ./routes { Stance }
import ./scenery
import ./shapes { Shape }
import ./sheet
import ./strokes { Stroke }
import ./tale { Thing }
import ./tanuki { Tanuki }
import ./world { World }

const tail_count = 200

// No part of a tail is this far from its middle.
const tail_reach: F32 = 40

fn is_like_fur(color: Rgb) -> Bool {
  [fur, umber, sumi].any(own => eye.difference(color, own) < 0.2)
}

// The area of bare paper that looks like fur because his tail is there.
fn area_showing(him: [Stroke]) -> Int {
  middle = middle_of_tail(him)
  (tail, body) = (him[..tail_count], eye.near(him[tail_count..], middle, tail_reach))
  var area = 0
  for x in -30..=30 by 2 {
    for y in -30..=30 by 2 {
      point = middle + vec2(F32(x), F32(y))
      alone = eye.color_at(tail, point)
      if not is_like_fur(alone) { continue }
      seen = eye.color_at(body, point, under: alone)
      if is_like_fur(seen) and not is_like_fur(eye.color_at(body, point)) { area += 4 }
    }
  }

  area
}

// Points just outside the tail's fur, all the way round, except where his body is.
fn outline(him: [Stroke]) -> List<Vec2> {
  middle = middle_of_tail(him)
  furry = him[..tail_count].filter(stroke => is_like_fur(stroke.paint.color))
  body = eye.near(him[tail_count..], middle, tail_reach)
  around = List.filled_by(24, k => {
    pace = direction(F32(k) / 24 * tau) * 0.5
    var point = middle
    while eye.is_painted(furry, point) or eye.is_painted(furry, point + pace) { point += pace }
    point + pace
  })

  around.filter(point => not eye.is_painted(body.filter(s => s.paint.bleed == 0), point))
}

// The middle of the tail as it's drawn, wherever it has wagged to.
fn middle_of_tail(him: [Stroke]) -> Vec2 {
  var total = Vec2.zero()
  for stroke in him[..tail_count] { total += stroke.center() }
  total / tail_count
}

test "however he wags, every shape covers the root of his tail, and leaves a good patch showing" {
  set_time_limit(5m)
  shape = Shape.all[each(0..Shape.all.size)]
  var tanuki = Tanuki(Likeness(shape, Stance { scale: shape.niche.scale, facing: each(1, -1) }))

  // A fright swings it furthest, first down and then up.
  tanuki.startle()
  for _ in 0..4 {
    him = tanuki.strokes()
    expect area_showing(him) >= 100
    expect him[..tail_count].any(root => strokes.hide(him[tail_count..], root.center()))
    tanuki.step(0.11)
  }
}

// Tries every shape that he can have in each place, with a copy in every other place.
fn expect_tail_to_stand_out(seed: Int, places: [Size]) {
  world = World(seed)
  (plan, backdrop) = (world.plan, scenery.paint(seed, Inn(seed)))
  on_top = scenery.signature() + world.guests.flat_map(guest => guest.strokes())
  copies = List.filled_by(world.tale.to_furnish, place => {
    plan.likeness(Thing { place, shape: plan.parts[place].role.usual }).strokes()
  })

  for place in places {
    part = plan.parts[place]
    suitable = Shape.all.filter(shape => shape.niche == part.place.niche)
    for shape in if part.is_hideout { suitable } else { [part.role.usual, part.role.spare] } {
      him = Tanuki(plan.likeness(Thing { place, shape })).strokes()
      middle = middle_of_tail(him)
      var picture = eye.near(backdrop, middle, tail_reach)
      for other, painted in copies {
        if other != place { picture.append(eye.near(painted, middle, tail_reach)) }
      }

      picture.append(eye.near(on_top, middle, tail_reach) + eye.near(him, middle, tail_reach))
      edge = outline(him)
      expect edge.size >= 12 and edge.all(point => sheet.distance_outside(point) < 0)
      lost = edge.count(point => is_like_fur(eye.color_at(picture, point)))
      expect (place, shape, lost) == (place, shape, 0)
    }
  }
}

// With seed 7 the first lantern's tail is against a post, and with 1 a frog's is against a statue
// of himself.
test "wherever he hides in a furnished inn, nothing like fur touches his tail" {
  set_time_limit(5m)
  expect_tail_to_stand_out(each(1..=12), List.filled_by(68, place => place))
}

test "nothing like fur touches his tail in any other inn" (seed: Int, place: u8) {
  set_time_limit(5m)
  expect_tail_to_stand_out(seed, [Size(place % 68)])
}
