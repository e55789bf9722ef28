// What flies over the inn.
import shading { vec2 }
import ../belly { Belly }
import ../pigments { cream, gold, indigo, iron, persimmon, shell, stone, sumi, umber, vermilion }
import ../routes { bow, curve, line, lines, oval, turned }
import ../sketch { Sketch }

pub fn kite(edit sketch: Sketch) -> Belly {
  for route in ["-12,-32 -22,-18 -16,-8 -30,2", "12,-28 4,-16 10,-6 -2,4"] {
    sketch.brush(curve(route), 4, shell)
  }

  sketch.form(lines("6,-96 -22,-82 -27,-42 -2,-22 24,-37 29,-77"), shell)
  sketch.dot(1, -63, 16, vermilion)
  sketch.brush(curve("-25,-44 -12,-49 -2,-39 10,-46 23,-39"), 8, indigo)
  Belly(1, -56, 24)
}

pub fn carp_streamer(edit sketch: Sketch) -> Belly {
  for tip in lines("46,-84 55,-62") { sketch.petal([vec2(28, -58), tip], 14, persimmon) }
  sketch.form(
    curve("-48,-46! -44,-34 -12,-26 16,-36 36,-60! 10,-62 -20,-66 -46,-58 -48,-46"),
    vermilion,
  )
  for at in lines("-18,-61 -17,-50 -17,-39 -6,-56 -6,-44 5,-59 5,-48 16,-55") {
    sketch.brush(bow(at, at + vec2(0, 10), -4), 2.2, cream)
  }

  sketch.form(oval(-47, -46, 4, 12), gold)
  sketch.dot(-33, -50, 6.5, shell)
  sketch.dot(-33, -50, 3.2, sumi)
  Belly(-10, -44, 20)
}

pub fn goose(edit sketch: Sketch) -> Belly {
  for tip in lines("-20,-88 -10,-84") { sketch.petal(bow(vec2(-2, -46), tip, 4), 10, iron) }
  sketch.bar(curve("-14,-40 -28,-45 -40,-48"), 6, sumi)
  sketch.petal(line(-44, -48, -57, -46), 4.5, gold)
  sketch.fill(oval(-41, -49, 7, 5), sumi)
  sketch.form(curve("-20,-42 -6,-25 16,-27 32,-42! 6,-50 -20,-42"), shell)
  for tip in lines("18,-96 26,-86 29,-74 28,-62") {
    sketch.petal(bow(vec2(0, -42), tip, -6), 9, umber.mix(stone, 0.3))
  }

  Belly(3, -37, 16)
}

pub fn sky_lantern(edit sketch: Sketch) -> Belly {
  sketch.haze(line(-58, -48, 58, -48), 110, gold, 0.5)
  sketch.form(turned("0,-82 18,-76 23,-52 13,-24"), persimmon)
  sketch.haze(line(-24, -40, 24, -40), 56, cream, 1)
  sketch.on_both_sides((edit side) => side.ink(curve("2,-82 10,-56 6,-26"), weight: 0.4))
  sketch.form(oval(0, -24, 13, 3.5), gold)
  Belly(0, -50, 21)
}
