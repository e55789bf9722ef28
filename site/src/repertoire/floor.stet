// Furniture.
import math { tau }
import shading { direction, vec2 }
import ../belly { Belly }
import ../foliage
import ../pigments { cedar, cream, gold, indigo, pine, shell, straw, sumi, umber, vermilion }
import ../routes { bow, box, circle, curve, line, lines, oval, turned }
import ../sketch { Sketch }

pub fn drum(edit sketch: Sketch) -> Belly {
  for route in ["-30,0 18,-42", "30,0 -18,-42"] { sketch.bar(lines(route), 7, sumi) }
  sketch.form(
    curve("-20,-86! 4,-90 26,-84 35,-56 26,-28 4,-22 -20,-26! -20,-86"),
    cedar.mix(vermilion, 0.5),
  )
  sketch.form(oval(-18, -56, 19, 30), cream)
  for k in 0..3 {
    (center, outward) = (vec2(-18, -56), direction(F32(k) * tau / 3) * vec2(7, 11))
    onward = direction((F32(k) + 0.9) * tau / 3) * vec2(13, 20)
    sketch.brush(bow(center + outward * 0.6, center + onward, -6), 8, vermilion)
  }

  for at in routes.divided(curve("-4,-83 7,-56 -4,-29"), 6) { sketch.dot(at.x, at.y, 1.8, sumi) }
  Belly(6, -54, 28)
}

pub fn chest(edit sketch: Sketch) -> Belly {
  for x in [F32(-26), F32(26)] { sketch.bar(line(x, -8, x, 0), 10, umber) }
  sketch.form(box(-34, -84, 34, -6), cedar)
  for y in [F32(-80), F32(-56), F32(-32)] {
    sketch.ink(box(-29, y, 29, y + 21), weight: 0.6)
    sketch.brush(bow(vec2(-9, y + 8), vec2(9, y + 8), 6), 3, sumi)
    for x in [F32(-9), F32(9)] { sketch.dot(x, y + 8, 2.6, gold) }
  }

  Belly(0, -38, 32)
}

pub fn sake_barrel(edit sketch: Sketch) -> Belly {
  sketch.form(turned("28,-76 33,-52 33,-24 27,0"), straw)
  sketch.form(oval(0, -76, 28, 6), cedar)
  for y in [F32(-64), F32(-12)] { sketch.bar(bow(vec2(-31, y), vec2(31, y), 4), 5, umber) }
  sketch.fill(circle(0, -36, 19), shell)
  sketch.brush(circle(0, -36, 18), 4, vermilion)

  // The figure eight is for luck, and is on every tanuki's flask.
  for route in ["-3,-45 -5,-35 -11,-28", "2,-47 5,-35 12,-28"] {
    sketch.brush(curve(route), 5, sumi)
  }

  Belly(0, -36, 31)
}

pub fn paper_lamp(edit sketch: Sketch) -> Belly {
  sketch.haze(line(-62, -52, 62, -52), 120, gold, 0.5)
  sketch.fill(turned("21,-84! 23,-20"), shell)
  sketch.haze(line(-26, -48, 26, -48), 62, gold, 0.95)
  sketch.on_both_sides((edit side) => side.bar(curve("21,-88 23,-20 27,0"), 4, umber))
  for y in [F32(-84), F32(-20)] { sketch.bar(line(-23, y, 23, y), 4, umber) }
  for route in ["-22,-63 22,-63", "-22,-42 22,-42", "0,-84 0,-20"] {
    sketch.bar(lines(route), 1.4, cedar)
  }

  sketch.bar(curve("-14,-85 0,-97 14,-85"), 3, umber)
  Belly(0, -46, 25)
}

pub fn lute(edit sketch: Sketch) -> Belly {
  for y in [F32(-93), F32(-86)] { sketch.bar(line(-12, y, 12, y - 2), 3, sumi) }
  sketch.form(turned("4,-99 5,-72 15,-52 26,-28 21,-7 0,0"), cedar)
  sketch.bar(line(-25, -27, 25, -27), 12, pine)
  sketch.bar(line(-10, -12, 10, -12), 4, sumi)
  sketch.on_both_sides((edit side) => side.petal(curve("8,-49 12,-45 9,-40"), 3, sumi))
  for k in -1..=1 { sketch.bar(line(F32(k) * 2, -88, F32(k) * 5, -12), 1, shell) }
  Belly(0, -27, 25)
}

pub fn folding_screen(edit sketch: Sketch) -> Belly {
  folds = lines("-40,0 -20,-6 0,0 20,-6 40,0")
  for k in 1..folds.size {
    (left, right, up) = (folds[k - 1], folds[k], vec2(0, -80))
    sketch.form([left + up, left, right, right + up], gold.mix(cream, F32(k % 2) * 0.45))
  }

  sketch.brush(curve("-38,-24 -20,-18 0,-22 18,-16 38,-20"), 9, indigo)
  foliage.limb(edit sketch, curve("-38,-38 -18,-54! 2,-50! 30,-70"), 5)
  for at in lines("-24,-60 -6,-46 10,-64 28,-60") { foliage.flower(edit sketch, at, 6.5, shell) }
  Belly(0, -38, 30)
}
