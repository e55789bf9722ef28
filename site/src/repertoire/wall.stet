// What hangs on a wall.
import shading { vec2 }
import ../belly { Belly }
import ../pigments { cedar, gold, indigo, pine, shell, straw, sumi, umber, vermilion }
import ../routes { circle, curve, line, lines, turned }
import ../sketch { Sketch }
import ../strokes { Paint }

pub fn scroll(edit sketch: Sketch) -> Belly {
  sketch.ink(lines("-14,-90 0,-100 14,-90"), weight: 0.7)
  sketch.form(turned("22,-90! 22,-4"), pine)
  sketch.fill(turned("16,-78! 16,-16"), shell)
  sketch.brush(curve("-14,-36 -5,-56! 2,-42! 7,-48! 14,-34"), 4.5, sumi)
  sketch.dot(7, -67, 5, vermilion)
  for y in [F32(-90), F32(-4)] { sketch.bar(line(-27, y, 27, y), 5, umber) }
  Belly(0, -38, 24)
}

pub fn fan(edit sketch: Sketch) -> Belly {
  (pivot, rim) = (vec2(0, -18), curve("-44,-54 -26,-77 0,-84 26,-77 44,-54"))
  inner = rim.map(point => pivot.mix(point, 0.36))
  sketch.band(rim, inner, Paint { color: gold, fade: 0.5, cover: 1 })
  sketch.dot(0, -62, 12, vermilion)
  for tip in routes.divided(rim, 8) { sketch.ink([pivot.mix(tip, -0.1), tip], weight: 0.7) }
  sketch.ink(rim)
  sketch.petal(line(0, 0, 0, -16), 6, vermilion)
  Belly(0, -60, 24)
}

pub fn fox_mask(edit sketch: Sketch) -> Belly {
  sketch.on_both_sides((edit side) => {
    side.brush(curve("26,-56 33,-70 36,-54"), 3, vermilion)
    side.form(lines("24,-97 6,-74 27,-62"), shell)
    side.petal(line(18, -72, 23, -90), 7, vermilion)
  })

  sketch.form(turned("0,-78 20,-72 28,-50 19,-26 0,-10"), shell)
  sketch.on_both_sides((edit side) => {
    side.petal(curve("6,-48 13,-54 22,-55"), 4.5, sumi)
    for route in ["7,-61 14,-69", "11,-37 24,-42", "9,-30 20,-32"] {
      side.petal(lines(route), 4, vermilion)
    }
  })

  sketch.dot(0, -17, 3.5, sumi)
  Belly(0, -44, 25)
}

pub fn straw_hat(edit sketch: Sketch) -> Belly {
  sketch.on_both_sides((edit side) => side.brush(curve("14,-30 5,-14 10,0"), 4, indigo))
  sketch.form(circle(0, -58, 33), straw)
  for tip in routes.divided(circle(0, -58, 32), 14)[1..] {
    sketch.brush([tip, vec2(-2, -62)], 1.8, cedar)
  }

  sketch.brush(circle(-1, -60, 20), 3, umber)
  sketch.dot(-2, -62, 4, umber)
  Belly(0, -52, 28)
}
