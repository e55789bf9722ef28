import ./pigments
import ./strokes { Rung }

// A piece of a wide, wet wash, and a piece of a fine, dry line.
const wash = Stroke {
  from: Rung { center: vec2(100, 100), reach: vec2(80, 0) },
  to: Rung { center: vec2(100, 103), reach: vec2(78, 0) },
  paint: Paint { color: pigments.shell, strength: 0.3, cover: 1, bleed: 1 },
}

const hairline = Stroke {
  from: Rung { center: vec2(1700, 900), reach: vec2(0, 1) },
  to: Rung { center: vec2(1702, 900), reach: vec2(0, 1) },
  paint: Paint { color: pigments.sumi, dryness: 0.3 },
}

const roar = Leg { gust: vec2(-200, -160), spread: 380, time: 1 }

// All that could be seen to change suddenly, apart from a bird's tilt, which flips as it turns.
// Each is a share of about the most that it can be.
fn looks(stroke: Stroke) -> List<F32> {
  (at, paint) = (stroke.center() / 100, stroke.paint)
  length = (stroke.to.center - stroke.from.center).length()
  [at.x, at.y, length / 28, stroke.from.reach.length() / 80, stroke.to.reach.length() / 80]
    + [paint.color.r, paint.color.g, paint.color.b, paint.strength, paint.cover, paint.bleed]
    + [stroke.loose, stroke.flap]
}

test "a stroke's place, size and paint all change gradually, from takeoff to landing" {
  sparrow = Sparrow(each(0..50) * 61, Paint { color: pigments.fur })
  (from, to) = each((wash, hairline), (hairline, wash))
  var before = looks(from)
  for step in 0..=1000 {
    after = looks(sparrow.between(from, to, F32(step) / 1000, roar))
    for k in 0..after.size { expect (after[k] - before[k]).abs() < 0.07 }
    before = after
  }

  expect before == looks(to)
}
