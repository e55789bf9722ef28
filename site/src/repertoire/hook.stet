// What hangs from a beam or the eaves. The hook is at (0, -100).
import shading { vec2 }
import ../belly { Belly }
import ../pigments { gold, shell, sumi, umber, vermilion, water, wisteria }
import ../routes { bow, curve, line, lines, turned }
import ../sketch { Sketch }

pub fn lantern(edit sketch: Sketch) -> Belly {
  sketch.haze(line(-66, -48, 66, -48), 125, gold, 0.5)
  sketch.ink(line(0, -100, 0, -82))
  sketch.form(turned("14,-80 25,-68 28,-48 25,-28 14,-16"), vermilion)
  sketch.haze(line(-24, -46, 24, -46), 54, gold, 0.85)
  for rib in lines("24,-69 27,-59 28,-49 27,-39 24,-29") {
    sketch.brush(bow(vec2(-rib.x, rib.y), rib, 3), 1.6, umber, strength: 0.6)
  }

  sketch.bar(line(-15, -82, 15, -82), 7, sumi)
  sketch.bar(line(-15, -14, 15, -14), 7, sumi)
  sketch.petal(line(0, 1, 0, -12), 7, gold)
  Belly(0, -44, 27)
}

pub fn wind_chime(edit sketch: Sketch) -> Belly {
  sketch.ink(line(0, -100, 0, -30))
  sketch.form(turned("0,-88 17,-82 24,-64 18,-46"), water.mix(shell, 0.5))
  sketch.petal(curve("-12,-66 0,-69 8,-63"), 9, vermilion)
  sketch.petal(line(6, -64, 16, -70), 5, vermilion)
  sketch.form(curve("-7,-36! -8,-18 -15,-2! -1,1! 6,-16 7,-36! -7,-36"), wisteria)
  Belly(0, -64, 21)
}
