// Ornaments that stand by themselves.
import shading { vec2 }
import ../belly { Belly }
import ../foliage
import ../pigments {
  blossom, gold, indigo, persimmon, pine, shell, sumi, umber, vermilion, water, wisteria,
}
import ../routes { bow, curve, line, lines, oval, turned }
import ../sketch { Sketch }

pub fn vase(edit sketch: Sketch) -> Belly {
  for tip in lines("-32,-76 -6,-98 32,-82") {
    sketch.petal(bow(vec2(0, -44), tip, -tip.x * 0.2), 5, pine)
  }

  for at in lines("-17,-76 13,-86") {
    sketch.brush([vec2(0, -44), at], 2.5, pine)
    for tip in lines("-12,7 0,-14 12,7") { sketch.petal([at, at + tip], 9, wisteria) }
    sketch.dot(at.x, at.y, 2.2, gold)
  }

  sketch.form(turned("11,-50 8,-43 22,-31 22,-13 13,0"), indigo)
  sketch.brush(curve("-19,-26 -7,-19 5,-27 19,-20"), 3.5, shell)
  Belly(0, -22, 22)
}

pub fn bonsai(edit sketch: Sketch) -> Belly {
  foliage.limb(edit sketch, curve("0,-22 -9,-42 7,-58 0,-82"), 12)
  for route in ["-8,-44 -26,-54", "6,-56 24,-60"] { foliage.limb(edit sketch, lines(route), 5) }
  for at in lines("-24,-54 24,-61 -1,-81") { foliage.pine_pad(edit sketch, at, 21) }
  sketch.form(turned("27,-26 28,-13 20,0"), vermilion.mix(umber, 0.3))
  Belly(0, -17, 20)
}

pub fn lucky_cat(edit sketch: Sketch) -> Belly {
  sketch.form(curve("-34,-80 -39,-58 -24,-38 -20,-52 -27,-78 -34,-80"), shell)
  sketch.form(turned("16,-56 26,-36 27,-14 20,0"), shell)
  sketch.on_both_sides((edit side) => side.form(lines("20,-97 5,-84 22,-75"), blossom))
  sketch.form(oval(0, -69, 24, 19), shell)
  sketch.petal(line(6, -85, 22, -73), 9, persimmon)
  sketch.on_both_sides((edit side) => {
    for route in ["5,-70 10,-74 15,-70", "0,-65 3,-60 8,-62"] {
      side.ink(curve(route), weight: 0.8)
    }
  })

  sketch.bar(curve("-17,-52 0,-48 17,-52"), 5, vermilion)
  sketch.form(oval(0, -23, 11, 16), gold)
  Belly(0, -26, 25)
}

pub fn goldfish_bowl(edit sketch: Sketch) -> Belly {
  sketch.form(turned("28,-70 21,-59 32,-42 31,-16 16,0"), water.mix(shell, 0.45))
  sketch.bar(curve("-29,-70 -15,-66 0,-71 15,-66 29,-70"), 5, indigo)
  sketch.brush(curve("18,-4 22,-18 17,-30 22,-42"), 4, pine)
  sketch.petal(curve("-22,-34 -8,-35 6,-30"), 15, vermilion)
  for tip in lines("15,-42 13,-19") { sketch.petal([vec2(1, -31), tip], 8, persimmon) }
  sketch.dot(-15, -36, 1.8, sumi)
  Belly(0, -28, 29)
}
