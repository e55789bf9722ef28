// What floats in the pond.
import shading { vec2 }
import ../belly { Belly }
import ../pigments {
  blossom, cedar, cream, gold, indigo, leaf, persimmon, pine, shell, sumi, umber, vermilion,
}
import ../routes { bow, curve, line, lines, oval, turned }
import ../sketch { Sketch }

fn paint_ripples(edit sketch: Sketch) {
  sketch.brush(curve("-48,-7 0,0 48,-7"), 4, shell)
  sketch.brush(curve("34,2 0,5 -34,2"), 2.5, indigo, strength: 0.6)
}

pub fn carp(edit sketch: Sketch) -> Belly {
  for tip in lines("20,-76 48,-64") { sketch.petal([vec2(27, -48), tip], 13, persimmon) }
  sketch.form(curve("-46,-18! -24,-5 8,-8 27,-26 30,-52! 10,-38 -22,-36 -46,-18"), shell)
  for route in ["-32,-27 -10,-26", "0,-22 22,-36"] { sketch.petal(lines(route), 15, vermilion) }
  sketch.petal(line(-18, -12, -2, -2), 9, persimmon)
  sketch.dot(-35, -19, 2.3, sumi)
  paint_ripples(edit sketch)
  Belly(-4, -24, 20)
}

pub fn duck(edit sketch: Sketch) -> Belly {
  sketch.form(curve("-30,-32 -32,-12 -14,-2 20,-3 34,-18 37,-42! 10,-38 -30,-32"), cream)
  sketch.form(curve("-12,-28 4,-15 27,-32! 6,-36 -12,-28"), cedar)
  sketch.petal(line(-34, -51, -53, -47), 9, gold)
  sketch.form(oval(-23, -50, 14, 16), pine)
  sketch.bar(line(-32, -35, -14, -35), 3.5, shell)
  sketch.dot(-28, -54, 2.4, shell)
  paint_ripples(edit sketch)
  Belly(0, -20, 22)
}

pub fn lotus(edit sketch: Sketch) -> Belly {
  sketch.form(oval(0, -9, 42, 8), leaf)
  sketch.on_both_sides((edit side) => {
    side.form(curve("21,-66! 4,-44 0,-12 22,-34 21,-66"), blossom)
    side.form(curve("35,-46! 12,-34 0,-11 26,-21 35,-46"), blossom)
  })

  sketch.form(turned("0,-72 13,-50 14,-26 0,-11"), blossom.mix(shell, 0.5))
  paint_ripples(edit sketch)
  Belly(0, -34, 20)
}

pub fn boat(edit sketch: Sketch) -> Belly {
  sketch.bar(line(0, -96, 0, -20), 3.5, umber)
  sketch.form(curve("-20,-88! -27,-60 -22,-34! 20,-34! 16,-60 20,-88! -20,-88"), shell)
  for x in [F32(-9), F32(5)] { sketch.bar(bow(vec2(x, -86), vec2(x, -36), 4), 5, indigo) }
  sketch.form(curve("-52,-36! -30,-4! 30,-4! 42,-28! 0,-24 -52,-36"), cedar)
  paint_ripples(edit sketch)
  Belly(0, -20, 20)
}
