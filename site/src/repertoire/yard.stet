// What stands about in the garden.
import shading { direction, random, vec2 }
import ../belly { Belly }
import ../foliage
import ../pigments {
  blossom, cedar, gold, indigo, leaf, pine, shell, stone, straw, sumi, umber, vermilion, wisteria,
}
import ../routes { box, circle, curve, line, lines, oval, turned }
import ../sketch { Sketch }
import ../true_form

pub fn stone_lantern(edit sketch: Sketch) -> Belly {
  sketch.form(turned("10,-44 18,-28 16,-12 11,-6"), stone)
  sketch.form(turned("19,-8! 24,0"), stone)
  sketch.form(turned("15,-70! 15,-48"), stone)
  sketch.fill(box(-8, -66, 8, -53), gold)
  sketch.haze(line(-30, -59, 30, -59), 50, gold, 0.5)
  sketch.form(turned("23,-50! 16,-42"), stone)
  sketch.form(turned("0,-99 6,-91 4,-86! 16,-77 33,-75! 27,-68"), stone)
  sketch.petal(line(-4, -83, -28, -73), 6, leaf)
  Belly(0, -26, 18)
}

pub fn parasol(edit sketch: Sketch) -> Belly {
  hub = vec2(6, -47)
  sketch.bar([hub, vec2(-46, 0)], 3.5, umber)
  rim = oval(2, -39, 33, 38)
  sketch.form(rim, wisteria)
  sketch.bar(oval(4, -43, 18, 21), 8, shell)
  for tip in routes.divided(rim, 18)[1..] { sketch.ink([tip, hub], weight: 0.4) }
  sketch.dot(hub.x, hub.y, 4, sumi)
  Belly(2, -34, 28)
}

pub fn well(edit sketch: Sketch) -> Belly {
  sketch.on_both_sides((edit side) => side.bar(line(24, -80, 24, -34), 4.5, umber))
  sketch.form(turned("16,-96! 26,-84 39,-77"), straw)
  sketch.ink(line(0, -77, 0, -60))
  sketch.form(turned("8,-61! 7,-48"), cedar)
  sketch.form(turned("28,-36 31,-18 28,0"), stone)
  sketch.form(oval(0, -36, 28, 5), indigo)
  for route in ["-30,-17 30,-17", "-10,-30 -11,-17", "14,-30 15,-17", "2,-17 2,0"] {
    sketch.ink(lines(route), weight: 0.6)
  }

  Belly(0, -20, 24)
}

pub fn azalea(edit sketch: Sketch) -> Belly {
  sketch.fill(turned("0,-62 26,-53 38,-26 28,0"), pine.mix(leaf, 0.35))
  for k in 0..22 {
    at = vec2(0, -30) + direction(F32(k) * 2.4) * vec2(7.4, 6) * F32(k).sqrt()
    sketch.petal([at, at + direction(F32(k) * 2.4) * 11], 5, pine)
    foliage.flower(edit sketch, at, 5.2, blossom.mix(vermilion, random(k) * 0.5))
  }

  Belly(0, -26, 28)
}

pub fn crane(edit sketch: Sketch) -> Belly {
  for route in ["2,-34 2,0 -7,1", "9,-34 18,-20 5,-17"] { sketch.ink(lines(route)) }
  sketch.form(curve("-20,-54 -14,-36 6,-29 26,-38 26,-54 4,-64 -20,-54"), shell)
  for tip in lines("34,-58 33,-51 27,-45") { sketch.petal([vec2(10, -54), tip], 6, sumi) }
  sketch.bar(curve("-16,-54 -22,-66 -14,-80 -19,-91"), 6, sumi)
  sketch.petal(line(-23, -91, -43, -86), 3.5, straw)
  sketch.form(oval(-20, -92, 6, 4.5), shell)
  sketch.dot(-20, -96, 3, vermilion)
  Belly(2, -45, 18)
}

pub fn scarecrow(edit sketch: Sketch) -> Belly {
  for route in ["0,-60 0,0", "-44,-57 44,-57"] { sketch.bar(lines(route), 4, cedar) }
  sketch.form(box(-34, -63, 34, -48), indigo)
  sketch.form(turned("11,-64 19,-44 20,-28 16,-18"), indigo)
  sketch.bar(curve("-19,-34 0,-31 19,-34"), 3.5, straw)
  sketch.form(circle(0, -73, 12), shell)
  for route in ["-7,-75 -3,-74", "3,-74 7,-75", "-4,-66 0,-69 5,-66"] {
    sketch.ink(lines(route), weight: 0.8)
  }

  sketch.form(turned("0,-98 12,-88 27,-81"), straw)
  Belly(0, -34, 19)
}

// His boldest disguise: himself, in glazed clay.
pub fn statue(edit sketch: Sketch) -> Belly {
  sketch.form(turned("36,-4! 39,4"), stone)
  sketch.form(oval(0, -77, 35, 21), straw)
  true_form.paint(edit sketch)
}
