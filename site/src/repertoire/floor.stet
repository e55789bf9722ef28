// Furniture.
import math { tau }
import shading { direction, vec2 }
import ../belly { Belly }
import ../pigments { cedar, cream, gold, sumi, umber, vermilion }
import ../routes { bow, box, curve, line, lines, oval }
import ../sketch { Sketch }

pub fn drum(edit sketch: Sketch) -> Belly {
  for route in ["-30,0 18,-42", "30,0 -18,-42"] { sketch.bar(lines(route), 7, sumi) }
  sketch.form(
    curve("-20,-86! 4,-90 26,-84 35,-56 26,-28 4,-22 -20,-26! -20,-86"),
    cedar.mix(vermilion, 0.5),
  )
  sketch.form(oval(-18, -56, 19, 30), cream)
  for k in 0..3 {
    (center, outward) = (vec2(-18, -56), direction(F32(k) * tau / 3) * vec2(7, 11))
    onward = direction((F32(k) + 0.9) * tau / 3) * vec2(13, 20)
    sketch.brush(bow(center + outward * 0.6, center + onward, -6), 8, vermilion)
  }

  for at in routes.divided(curve("-4,-83 7,-56 -4,-29"), 6) { sketch.dot(at.x, at.y, 1.8, sumi) }
  Belly(6, -54, 28)
}

pub fn chest(edit sketch: Sketch) -> Belly {
  for x in [F32(-26), F32(26)] { sketch.bar(line(x, -8, x, 0), 10, umber) }
  sketch.form(box(-34, -84, 34, -6), cedar)
  for y in [F32(-80), F32(-56), F32(-32)] {
    sketch.ink(box(-29, y, 29, y + 21), weight: 0.6)
    sketch.brush(bow(vec2(-9, y + 8), vec2(9, y + 8), 6), 3, sumi)
    for x in [F32(-9), F32(9)] { sketch.dot(x, y + 8, 2.6, gold) }
  }

  Belly(0, -38, 32)
}
