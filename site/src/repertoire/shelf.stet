// Little things for shelves and tables.
import shading { vec2 }
import ../belly { Belly }
import ../foliage
import ../pigments {
  blossom, cedar, celadon, cream, gold, indigo, iron, leaf, persimmon, pine, shell, skin, slate,
  stone, straw, sumi, umber, vermilion, wisteria,
}
import ../routes { box, circle, curve, line, lines, oval, turned }
import ../sketch { Sketch }

pub fn teacup(edit sketch: Sketch) -> Belly {
  sketch.form(box(-15, -8, 15, 0), umber)
  sketch.form(turned("30,-58 33,-36 28,-16 15,-7"), celadon)
  sketch.form(oval(0, -58, 30, 6), leaf)
  sketch.brush(curve("-22,-30 -10,-38 4,-28 20,-37"), 5, indigo)
  sketch.brush(curve("0,-68 -7,-78 3,-88 -2,-99"), 5, slate, strength: 0.55)
  Belly(0, -32, 28)
}

pub fn daruma(edit sketch: Sketch) -> Belly {
  sketch.form(turned("0,-86 21,-79 29,-56 35,-28 28,-6 14,0"), vermilion)
  sketch.fill(oval(0, -57, 20, 15), shell)
  for x in [F32(-8), F32(8)] {
    sketch.dot(x, -57, 3.5, sumi)
    sketch.brush(line(x * 0.3, -63, x * 2, -68), 4, sumi)
  }

  sketch.ink(curve("-8,-46 0,-49 8,-46"))
  for route in ["-14,-34 -17,-22 -13,-10", "0,-34 0,-8", "14,-34 17,-22 13,-10"] {
    sketch.petal(curve(route), 7, gold)
  }

  Belly(0, -26, 28)
}

pub fn sake_flask(edit sketch: Sketch) -> Belly {
  sketch.form(turned("13,-94 8,-82 11,-66 25,-42 25,-14 16,0"), shell)
  sketch.bar(line(-9, -76, 9, -76), 6, indigo)
  for tip in lines("-17,-42 0,-54 17,-40") { sketch.petal([vec2(0, -16), tip], 8, indigo) }
  Belly(0, -30, 24)
}

pub fn rice_bowl(edit sketch: Sketch) -> Belly {
  for route in ["-4,-56 38,-88", "2,-52 44,-78"] { sketch.bar(lines(route), 4, umber) }
  sketch.form(turned("0,-70 20,-63 31,-44"), shell)
  sketch.form(turned("37,-46 32,-22 14,-8! 15,0"), indigo)
  for at in lines("-20,-32 0,-26 20,-32") { sketch.dot(at.x, at.y, 4.5, shell) }
  Belly(0, -32, 28)
}

pub fn rice_ball(edit sketch: Sketch) -> Belly {
  sketch.petal(line(-48, -3, 48, -3), 12, leaf)
  sketch.form(turned("0,-78 13,-71 33,-34 33,-12 18,-5"), shell)
  sketch.fill(turned("13,-38! 14,-4"), pine.mix(sumi, 0.6))
  sketch.dot(0, -55, 6, vermilion)
  Belly(0, -32, 28)
}

pub fn dumplings(edit sketch: Sketch) -> Belly {
  sketch.form(turned("42,-12 28,-4 20,0"), sumi)
  sketch.form(circle(-18, -28, 18), celadon)
  sketch.form(circle(18, -28, 18), shell)
  sketch.form(circle(0, -57, 18), blossom)
  Belly(16, -30, 18)
}

pub fn peach(edit sketch: Sketch) -> Belly {
  sketch.form(turned("0,-80 10,-70 29,-55 33,-28 20,-6 0,-3"), skin)
  sketch.haze(line(-32, -52, 32, -52), 54, vermilion, 0.6)
  sketch.ink(curve("0,-76 -12,-52 -8,-22"), weight: 0.7)
  sketch.on_both_sides((edit side) => side.petal(curve("0,-3 22,-3 42,-12"), 14, pine))
  Belly(0, -38, 29)
}

pub fn paper_crane(edit sketch: Sketch) -> Belly {
  sketch.form(lines("-14,-86 -16,-28 12,-28"), persimmon)
  sketch.form(lines("-38,-66 -22,-12 -8,-24"), vermilion)
  sketch.form(lines("-51,-52 -35,-56 -38,-66"), vermilion)
  sketch.form(lines("0,-42 -24,-16 0,0 24,-16"), vermilion)
  sketch.form(lines("34,-84 -6,-30 20,-20"), vermilion)
  Belly(0, -22, 20)
}

pub fn kokeshi(edit sketch: Sketch) -> Belly {
  sketch.form(turned("11,-58 19,-42 20,-20 16,0"), cream)
  for y in [F32(-46), F32(-9)] { sketch.bar(line(-17, y, 17, y), 6, vermilion) }
  foliage.flower(edit sketch, vec2(0, -28), 11, wisteria)
  sketch.form(oval(0, -75, 22, 20), skin)
  sketch.petal(curve("-22,-64 -16,-86 0,-90 16,-86 22,-64"), 16, sumi)
  for x in [F32(-7), F32(7)] { sketch.dot(x, -72, 2.2, sumi) }
  sketch.dot(0, -63, 2.5, vermilion)
  Belly(0, -26, 20)
}

pub fn spinning_top(edit sketch: Sketch) -> Belly {
  sketch.bar(line(0, -80, 0, 0), 7, umber)
  sketch.form(turned("35,-50 31,-32 15,-17 3,-10"), straw)
  sketch.bar(curve("-29,-32 0,-25 29,-32"), 6, pine)
  sketch.form(oval(0, -50, 35, 11), vermilion)
  sketch.fill(oval(0, -51, 18, 5), gold)
  sketch.bar(line(0, -80, 0, -51), 7, umber)
  Belly(0, -40, 25)
}

pub fn gourd(edit sketch: Sketch) -> Belly {
  sketch.bar(line(0, -98, 0, -84), 9, umber)
  sketch.form(turned("6,-87 17,-73 11,-55 27,-38 28,-14 14,0"), gold.mix(cedar, 0.4))
  for route in ["-12,-56 12,-55", "0,-55 -12,-44 -10,-28", "0,-55 8,-44 14,-36"] {
    sketch.bar(curve(route), 5, vermilion)
  }

  Belly(0, -26, 26)
}

pub fn candle(edit sketch: Sketch) -> Belly {
  sketch.haze(line(-52, -74, 52, -74), 100, gold, 0.6)
  sketch.form(turned("14,-60 17,-34 13,-8"), shell)
  foliage.flower(edit sketch, vec2(0, -36), 10, blossom)
  sketch.form(turned("30,-11 22,-3 14,0"), iron)
  sketch.petal(curve("0,-61 -2,-78 3,-98"), 18, persimmon)
  sketch.petal(line(0, -62, 0, -82), 8, cream)
  Belly(0, -32, 17)
}

pub fn mouse(edit sketch: Sketch) -> Belly {
  sketch.form(circle(-22, -49, 11), stone)
  sketch.form(
    curve("-44,-20! -26,-8 -6,0 24,-2 33,-22 18,-48 -14,-44 -44,-20"),
    stone.mix(shell, 0.5),
  )
  sketch.form(circle(-6, -50, 13), blossom)
  sketch.dot(-26, -27, 3, sumi)
  sketch.dot(-44, -20, 4, vermilion)
  for route in ["-35,-18 -42,-3", "-33,-18 -28,-2"] { sketch.ink(lines(route), weight: 0.6) }
  Belly(6, -22, 24)
}
