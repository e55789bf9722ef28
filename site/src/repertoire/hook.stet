// What hangs from a beam or the eaves. The hook is at (0, -100).
import shading { vec2 }
import ../belly { Belly }
import ../pigments {
  blossom, cedar, cream, gold, leaf, persimmon, pine, shell, straw, sumi, umber, vermilion, water,
  wisteria,
}
import ../routes { bow, box, circle, curve, line, lines, oval, turned }
import ../sketch { Sketch }

pub fn lantern(edit sketch: Sketch) -> Belly {
  sketch.haze(line(-66, -48, 66, -48), 125, gold, 0.5)
  sketch.ink(line(0, -100, 0, -82))
  sketch.form(turned("14,-80 25,-68 28,-48 25,-28 14,-16"), vermilion)
  sketch.haze(line(-24, -46, 24, -46), 54, gold, 0.85)
  for rib in lines("24,-69 27,-59 28,-49 27,-39 24,-29") {
    sketch.brush(bow(vec2(-rib.x, rib.y), rib, 3), 1.6, umber, strength: 0.6)
  }

  sketch.bar(line(-15, -82, 15, -82), 7, sumi)
  sketch.bar(line(-15, -14, 15, -14), 7, sumi)
  sketch.petal(line(0, 1, 0, -12), 7, gold)
  Belly(0, -44, 27)
}

pub fn wind_chime(edit sketch: Sketch) -> Belly {
  sketch.ink(line(0, -100, 0, -30))
  sketch.form(turned("0,-88 17,-82 24,-64 18,-46"), water.mix(shell, 0.5))
  sketch.petal(curve("-12,-66 0,-69 8,-63"), 9, vermilion)
  sketch.petal(line(6, -64, 16, -70), 5, vermilion)
  sketch.form(curve("-7,-36! -8,-18 -15,-2! -1,1! 6,-16 7,-36! -7,-36"), wisteria)
  Belly(0, -64, 21)
}

pub fn weather_doll(edit sketch: Sketch) -> Belly {
  sketch.ink(line(0, -100, 0, -82))
  sketch.form(turned("7,-56 21,-36 27,-8! 14,-12 0,-4"), shell)
  sketch.form(circle(0, -70, 16), shell)
  sketch.bar(line(-11, -53, 11, -53), 5, vermilion)
  for x in [F32(-6), F32(6)] { sketch.dot(x, -73, 2, sumi) }
  sketch.ink(curve("-6,-65 0,-62 6,-65"), weight: 0.8)
  Belly(0, -32, 21)
}

pub fn birdcage(edit sketch: Sketch) -> Belly {
  sketch.ink(line(0, -100, 0, -82))
  sketch.fill(turned("0,-82 20,-74 27,-50 27,-12"), cream)
  sketch.form(curve("-14,-52 -8,-36 8,-34 21,-46! 4,-48 -4,-58 -14,-52"), leaf)
  sketch.dot(-8, -51, 1.8, sumi)
  sketch.petal(line(-13, -50, -21, -49), 4, persimmon)
  sketch.bar(line(-26, -31, 26, -31), 3, umber)
  for k in 0..6 {
    x = F32(k) * 10.8 - 27
    bar = routes.smooth([vec2(0, -82), vec2(x * 0.75, -74), vec2(x, -50), vec2(x, -12)])
    sketch.bar(bar, 2, cedar)
  }

  sketch.form(box(-30, -14, 30, -6), vermilion)
  Belly(0, -38, 25)
}

pub fn persimmons(edit sketch: Sketch) -> Belly {
  sketch.ink(line(0, -100, 0, -20))
  for k, at in lines("2,-77 -2,-51 0,-20") {
    radius = 12 + F32(k) * 3.5
    sketch.form(oval(at.x, at.y, radius, radius * 0.85), persimmon)
    stalk = at - vec2(0, radius * 0.8)
    for tip in lines("-11,3 11,3") { sketch.petal([stalk, stalk + tip], 6, pine) }
  }

  Belly(0, -21, 18)
}

pub fn puffer_fish(edit sketch: Sketch) -> Belly {
  sketch.ink(line(0, -100, 0, -76))
  for root in routes.divided(circle(0, -48, 27), 18)[1..] {
    sketch.ink([root, root + (root - vec2(0, -48)) * 0.25], weight: 0.9)
  }

  sketch.form(lines("20,-60 44,-64 32,-82"), persimmon)
  sketch.form(circle(0, -48, 28), shell)
  sketch.petal(curve("-26,-55 0,-67 27,-54"), 18, straw.mix(cedar, 0.5))
  sketch.form(circle(-13, -54, 6), shell)
  sketch.dot(-14, -54, 3, sumi)
  sketch.form(oval(-28, -44, 4, 5), blossom)
  sketch.petal(line(14, -50, 0, -45), 10, persimmon)
  Belly(0, -42, 26)
}
