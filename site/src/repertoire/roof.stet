// What perches on the roofs.
import shading { vec2 }
import ../belly { Belly }
import ../pigments {
  cedar, cream, gold, leaf, persimmon, pine, shell, stone, sumi, umber, vermilion,
}
import ../routes { bow, circle, curve, line, lines, oval, turned }
import ../sketch { Sketch }

pub fn cat(edit sketch: Sketch) -> Belly {
  sketch.form(curve("6,-50 -24,-38 -30,0! 32,0 39,-20 28,-43 6,-50"), shell)
  sketch.petal(curve("0,-44 18,-40 32,-22"), 17, persimmon)
  sketch.form(lines("-45,-53 -44,-30 -29,-40"), sumi)
  sketch.form(lines("-10,-55 -25,-40 -8,-30"), persimmon)
  sketch.form(oval(-26, -22, 22, 19), shell)
  for x in [F32(-40), F32(-22)] {
    sketch.ink(bow(vec2(x, -24), vec2(x + 10, -24), 3), weight: 0.8)
  }

  sketch.dot(-26, -16, 2.3, vermilion)
  Belly(10, -22, 25)
}

pub fn rooster(edit sketch: Sketch) -> Belly {
  for x in [F32(-6), F32(5)] { sketch.bar(line(x, -18, x, 0), 3.5, gold) }
  for tip in lines("30,-96 44,-82 46,-64") { sketch.petal(bow(vec2(14, -48), tip, -12), 10, pine) }
  for at in lines("-27,-88 -20,-92 -13,-88 -29,-67") { sketch.dot(at.x, at.y, 5, vermilion) }
  sketch.petal(line(-27, -78, -42, -75), 7, gold)
  sketch.form(curve("-20,-87 -28,-76 -29,-42 -6,-14 22,-26 24,-54! 0,-54 -11,-78 -20,-87"), shell)
  sketch.petal(curve("-12,-44 2,-36 18,-42"), 14, persimmon)
  sketch.dot(-21, -78, 2, sumi)
  Belly(-2, -36, 24)
}

pub fn owl(edit sketch: Sketch) -> Belly {
  sketch.on_both_sides((edit side) => side.form(lines("28,-95 8,-78 24,-68"), umber))
  sketch.form(turned("0,-82 18,-78 27,-62 30,-34 22,-8 8,0"), stone.mix(cedar, 0.5))
  sketch.fill(oval(0, -26, 18, 20), cream)
  sketch.on_both_sides((edit side) => {
    side.form(circle(12, -62, 10), gold)
    side.dot(12, -62, 4, sumi)
    side.petal(curve("24,-50 26,-30 17,-8"), 10, umber)
    for route in ["3,-35 7,-30 11,-35", "2,-22 6,-17 10,-22"] {
      side.ink(lines(route), weight: 0.6)
    }
  })

  sketch.petal(line(0, -58, 0, -44), 6, sumi)
  Belly(0, -28, 25)
}

pub fn pumpkin(edit sketch: Sketch) -> Belly {
  sketch.brush(curve("0,-52 -6,-68 -26,-66 -42,-44 -50,-4"), 5, leaf)
  sketch.petal(line(-6, -64, 24, -74), 18, leaf)
  for width in [F32(36), F32(24), F32(10)] { sketch.form(oval(0, -27, width, 27), persimmon) }
  Belly(0, -26, 28)
}
