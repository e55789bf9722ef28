// Little things for shelves and tables.
import ../belly { Belly }
import ../pigments { celadon, gold, indigo, leaf, shell, slate, sumi, umber, vermilion }
import ../routes { box, curve, line, oval, turned }
import ../sketch { Sketch }

pub fn teacup(edit sketch: Sketch) -> Belly {
  sketch.form(box(-15, -8, 15, 0), umber)
  sketch.form(turned("30,-58 33,-36 28,-16 15,-7"), celadon)
  sketch.form(oval(0, -58, 30, 6), leaf)
  sketch.brush(curve("-22,-30 -10,-38 4,-28 20,-37"), 5, indigo)
  sketch.brush(curve("0,-68 -7,-78 3,-88 -2,-99"), 5, slate, strength: 0.55)
  Belly(0, -32, 28)
}

pub fn daruma(edit sketch: Sketch) -> Belly {
  sketch.form(turned("0,-86 21,-79 29,-56 35,-28 28,-6 14,0"), vermilion)
  sketch.fill(oval(0, -57, 20, 15), shell)
  for x in [F32(-8), F32(8)] {
    sketch.dot(x, -57, 3.5, sumi)
    sketch.brush(line(x * 0.3, -63, x * 2, -68), 4, sumi)
  }

  sketch.ink(curve("-8,-46 0,-49 8,-46"))
  for route in ["-14,-34 -17,-22 -13,-10", "0,-34 0,-8", "14,-34 17,-22 13,-10"] {
    sketch.petal(curve(route), 7, gold)
  }

  Belly(0, -26, 28)
}
