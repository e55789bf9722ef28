import ./shapes { Shape }

fn disguise(shape: Shape, x: F32) -> Likeness {
  Likeness(shape, Stance { at: vec2(x, 600), scale: shape.niche.scale })
}

fn kettle_blown_into(shape: Shape) -> Tanuki {
  var tanuki = Tanuki(disguise(:kettle, 300))
  tanuki.blow_into(disguise(shape, 1400), vec2(100, 0))
  tanuki
}

test "he has strokes enough for every sweep of every shape" {
  likeness = disguise(Shape.all[each(0..Shape.all.size)], 0)
  expect likeness.strokes().size <= stroke_count - tail_count
  body = Pose(likeness).body
  for sweep in likeness.sweeps { expect body.any(stroke => stroke.paint == sweep.paint) }
}

test "each stroke flies from the old shape to the new one without a jump" {
  var tanuki = kettle_blown_into(:pine_tree)
  var before = Tanuki(disguise(:kettle, 300)).strokes()
  expect tanuki.strokes() == before
  while tanuki.is_flying() {
    tanuki.step(1.0 / 60)
    after = tanuki.strokes()
    limit: F32 = if tanuki.is_flying() { 45 } else { 0.01 }
    for k in 0..stroke_count {
      expect (after[k].center() - before[k].center()).length() < limit
    }

    before = after
  }

  expect before[tail_count..] == Pose(disguise(:pine_tree, 1400)).body
}

test "whatever he's turning into, he's the same tanuki in midair" {
  var small = kettle_blown_into(:teacup), large = kettle_blown_into(:moon)
  for seconds in [F32(0.6), F32(1.6)] {
    small.step(seconds)
    large.step(seconds)
    colors = small.coat.map(hair => hair.stroke.paint.color)
    expect small.strokes().map(stroke => stroke.paint.color) == colors
    expect large.strokes().map(stroke => stroke.paint.color) == colors
  }
}
