import shading
import ./helpers/eye

// A color that no pigment is like, so that any of it that shows through can be told.
const underneath = shading.rgb(0, 1, 0)

fn hides(paint: [Stroke], point: Vec2) -> Bool {
  close = eye.near(paint, point, 1)
  eye.color_at(close, point, under: underneath) == eye.color_at(close, point)
}

test "when they're shut, nothing shows through, even at the joins and the edges" {
  paint = Screens().strokes(1)
  for x in 0..=1760 by 40 {
    for y in 0..=940 by 47 { expect hides(paint, vec2(F32(x), F32(y))) }
  }
}

test "they slide in from off the paper, and from both sides" {
  screens = Screens()
  expect screens.strokes(0).is_empty()
  for stroke in screens.strokes(1e-4) {
    expect [stroke.from, stroke.to].all(
      rung => (rung.center.x - 880).abs() - rung.reach.x.abs() > 879
    )
  }

  halfway = screens.strokes(0.5)
  for y in [F32(50), F32(470), F32(900)] {
    expect [5, 220, 420, 1340, 1540, 1755].all(x => hides(halfway, vec2(F32(x), y)))
    expect eye.near(halfway, vec2(880, y), 420).is_empty()
  }
}
