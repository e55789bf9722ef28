// What sits over a fire.
import shading { vec2 }
import ../belly { Belly }
import ../pigments { cedar, gold, iron, shell, slate, stone, straw, sumi, umber }
import ../routes { bow, box, circle, curve, turned }
import ../sketch { Sketch }

pub fn kettle(edit sketch: Sketch) -> Belly {
  sketch.bar(curve("-23,-50 -24,-80 0,-94 24,-80 23,-50"), 5.5, umber)
  sketch.form(curve("-53,-56! -47,-34 -30,-16! -27,-38! -38,-44 -43,-57! -53,-56"), iron)
  sketch.form(turned("17,-57 32,-46 37,-26 31,-8 18,0"), iron)
  sketch.form(turned("0,-65 12,-63 19,-56"), slate)
  sketch.form(circle(0, -69, 4.5), gold)
  for at in routes.divided(curve("-26,-42 0,-38 26,-42"), 6) { sketch.dot(at.x, at.y, 2, stone) }
  Belly(0, -26, 30)
}

pub fn stewpot(edit sketch: Sketch) -> Belly {
  sketch.form(turned("32,-50 37,-30 30,-9 15,0"), umber)
  sketch.bar(curve("-42,-36 0,-33 42,-36"), 5, sumi)
  sketch.form(box(-37, -59, 37, -50), straw)
  for x in [F32(-15), F32(15)] {
    sketch.form(box(x - 4, -69, x + 4, -59), cedar)
    sketch.brush(bow(vec2(x * 1.8, -66), vec2(x * 1.4, -96), x * 0.4), 6, shell)
  }

  Belly(0, -24, 28)
}

pub fn steamer(edit sketch: Sketch) -> Belly {
  sketch.form(turned("0,-70 20,-65 31,-54! 32,-28 30,0"), straw)
  for y in [F32(-52), F32(-28), F32(-5)] { sketch.bar(bow(vec2(-32, y), vec2(32, y), 3), 5, cedar) }
  sketch.ink(curve("-7,-69 0,-78 7,-69"))
  sketch.on_both_sides((edit side) => side.brush(curve("24,-68 30,-78 22,-88 26,-98"), 6, shell))
  Belly(0, -28, 29)
}
