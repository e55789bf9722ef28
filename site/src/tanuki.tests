import ./helpers/disguises { in_its_niche }
import ./helpers/eye
import ./shapes { Shape }

fn disguise(shape: Shape, x: F32) -> Likeness { in_its_niche(shape, at: vec2(x, 600)) }

fn kettle_blown_into(shape: Shape) -> Tanuki {
  var tanuki = Tanuki(disguise(:kettle, 300))
  tanuki.blow_into(disguise(shape, 1400), vec2(100, 0))
  tanuki
}

test "he has strokes enough for every sweep of every shape" {
  likeness = disguise(Shape.all[each(0..Shape.all.size)], 0)
  expect likeness.strokes().size <= stroke_count - tail_count
  body = Pose(likeness).body
  for sweep in likeness.sweeps { expect body.any(stroke => stroke.paint == sweep.paint) }
}

// He's cut into more strokes than the copy is, which can shift a fine line by up to two units.
test "apart from his tail, he looks like his copy" {
  shape = Shape.all[each(0..Shape.all.size)]
  likeness = disguise(shape, 300)
  (body, painted) = (Pose(likeness).body, likeness.strokes())
  for point in eye.points_near(likeness.belly.center, 50 * shape.niche.scale, count: 200) {
    (his, close) = (eye.color_at(body, point), eye.near(painted, point, 3))
    expect eye.points_near(point, 2, count: 1000)
      .any(at => eye.difference(eye.color_at(close, at), his) < 0.1)
  }
}

test "none of his strokes is shrunk or thinned to nothing in any shape" {
  for stroke in Tanuki(disguise(Shape.all[each(0..Shape.all.size)], 300)).strokes() {
    expect stroke.from.center != stroke.to.center or stroke.from.reach != stroke.to.reach
    expect stroke.from.reach.length() + stroke.to.reach.length() > 0
    expect stroke.paint.strength > 0
  }
}

// No stroke may move as far as `stride` in a frame.
fn expect_smooth_flight(from: Pose, to: Likeness, gust: Vec2, stride: F32, lessons: Size = 0) {
  var tanuki = Tanuki { ..Tanuki(to), pose: from }
  var before = tanuki.strokes()
  tanuki.blow_into(to, gust, lessons: lessons)
  expect tanuki.strokes() == before
  while tanuki.is_flying() {
    tanuki.step(1.0 / 60)
    after = tanuki.strokes()
    if not tanuki.is_flying() { expect after == before }
    for k in 0..stroke_count {
      expect (after[k].center() - before[k].center()).length() < stride
    }

    before = after
  }

  expect before[tail_count..] == Pose(to).body
}

test "each stroke flies from the old shape to the new one without a jump" {
  (before, after) = each((0, 0), (0, 1), (1, 2), (50, 0))
  kettle = Pose(disguise(:kettle, 300), lessons: before)
  expect_smooth_flight(kettle, disguise(:pine_tree, 1400), vec2(100, 0), 45, lessons: after)
}

test "he leaves every shape and lands as every shape without a jump, whichever way he's blown" {
  set_time_limit(5m)
  k = each(0..Shape.all.size)
  (from, to) = (Shape.all[k], Shape.all[(k + 31) % Shape.all.size])
  start: F32 = if k % 2 == 0 { 300 } else { 1400 }
  end = 300 + 275 * F32(k % 5)

  // This is the hardest that the cook can blow, and the flock bolts faster for it.
  expect_smooth_flight(Pose(disguise(from, start)), disguise(to, end), direction(F32(k)) * 260, 60)
}

test "whatever he's turning into, he's the same tanuki in midair" {
  var small = kettle_blown_into(:teacup), large = kettle_blown_into(:moon)
  for seconds in [F32(0.6), F32(1.6)] {
    small.step(seconds)
    large.step(seconds)
    colors = small.coat.map(hair => hair.stroke.paint.color)
    expect small.strokes().map(stroke => stroke.paint.color) == colors
    expect large.strokes().map(stroke => stroke.paint.color) == colors
  }
}
