import ./routes { circle, line }

fn covers(sketch: Sketch, x: F32, y: F32) -> Bool {
  strokes.cut_exactly(sketch.sweeps, 500)
    .any(stroke => stroke.distance_to_middle_rung(vec2(x, y)) < 0.5)
}

test "a fill covers its outline's inside, wherever the stance puts that" {
  var sketch = Sketch { stance: Stance { at: vec2(100, 100), scale: 2, facing: -1 } }
  sketch.fill(circle(10, 0, 5), sumi)
  expect covers(sketch, 80, 100) and covers(sketch, 72, 100) and covers(sketch, 80, 108)
  expect not covers(sketch, 120, 100) and not covers(sketch, 71, 91)
}

test "a tapered line ends thinner than its middle" {
  var sketch = Sketch {}
  sketch.brush(line(0, 0, 100, 0), 10, sumi)
  expect covers(sketch, 30, 3) and not covers(sketch, 99, 3)
}

test "a sweep's strokes join end to end, however many it's cut into" (extra: u8) {
  var sketch = Sketch {}
  sketch.ink(circle(0, 0, 30))
  pieces = strokes.cut_exactly(sketch.sweeps, Int(extra) + 2)
  for k in 1..pieces.size { expect pieces[k].from == pieces[k - 1].to }
}

test "no sweep is left out when the strokes are shared" {
  var sketch = Sketch {}
  sketch.dot(0, 0, 1, pigments.gold)
  sketch.ink(circle(0, 0, 300))
  sketch.dot(0, 0, 1, pigments.pine)
  pieces = strokes.cut_exactly(sketch.sweeps, 100)
  expect pieces[0].paint.color == pigments.gold and pieces[99].paint.color == pigments.pine
}
