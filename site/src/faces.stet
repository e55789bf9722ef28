// How the guests' heads are painted. Each looks to the right, and turns about its neck at (0, 0).
import shading { vec2 }
import ./bodies
import ./cast { Character }
import ./pigments { blossom, gold, shell, skin, slate, stone, sumi, vermilion }
import ./routes { circle, curve, line, lines, oval }
import ./sketch { Sketch }

pub const nose = vec2(24, -17)

pub type Expression = calm | blinking | tickled | sneezing

pub fn paint_head(edit sketch: Sketch, character: Character) {
  sketch.form(
    curve("1,-43 -15,-36 -19,-19 -11,-3 6,2 20,-6 22,-22 16,-38 1,-43"),
    bodies.hide_of(character),
  )
  match character {
    :child => paint_bob(edit sketch)
    :grandmother => paint_gray_bun(edit sketch)
    :lady => paint_high_knot(edit sketch)
    :poet => paint_cap_and_beard(edit sketch)
    :monk => paint_shaved_head(edit sketch)
    :samurai | :wrestler => paint_topknot(edit sketch)
    :monkey => paint_monkey_face(edit sketch)
    :cook => paint_headband(edit sketch)
  }

  sketch.haze(line(-7, -13, 9, -13), 12, vermilion, 0.3)
  sketch.fill(oval(22, -17, 6.5, 5), skin.mix(vermilion, 0.45))
  sketch.ink(curve("17,-24 25,-22 28.5,-16 24,-12 18,-13"), weight: 0.7)
}

pub fn paint_expression(edit sketch: Sketch, expression: Expression) {
  match expression {
    :calm => {
      for x in [F32(5), F32(16)] { sketch.dot(x, -24, 1.8, sumi) }
      sketch.ink(curve("7,-8 11,-6 16,-7"), weight: 0.7)
    }
    :blinking => {
      for route in ["1,-24 5,-22 9,-24", "13,-25 16,-23 19,-25", "7,-8 11,-6 16,-7"] {
        sketch.ink(curve(route), weight: 0.7)
      }
    }
    :tickled => {
      for route in ["0,-22 5,-25 9,-23", "13,-25 16,-27 19,-25", "0,-28 5,-30 9,-33"] {
        sketch.ink(curve(route), weight: 0.7)
      }

      sketch.fill(oval(12, -7, 4, 5), vermilion.mix(sumi, 0.6))
    }
    :sneezing => {
      for route in ["1,-28 8,-24 1,-21", "19,-29 13,-25 18,-23"] {
        sketch.ink(lines(route), weight: 0.85)
      }

      sketch.fill(oval(13, -6, 8, 6), vermilion.mix(sumi, 0.6))
    }
  }
}

fn paint_bob(edit sketch: Sketch) {
  sketch.form(curve("21,-32! 10,-45 -10,-44 -22,-28 -21,-7! -7,-8! -5,-31! 21,-32"), sumi)
  sketch.petal(curve("-2,-45 -4,-53 -11,-58"), 9, sumi)
  for route in ["-2,-46 -15,-49", "-2,-46 10,-53"] { sketch.petal(lines(route), 8, vermilion) }
}

fn paint_gray_bun(edit sketch: Sketch) {
  silver = stone.mix(shell, 0.55)
  sketch.form(circle(-19, -38, 9), silver)
  sketch.form(curve("17,-37! 4,-46 -13,-41 -21,-26 -16,-11! -7,-22 1,-34 17,-37"), silver)
  sketch.brush(line(-32, -34, -8, -51), 2.5, vermilion)
  sketch.ink(curve("7,-14 4,-10 4,-5"), weight: 0.4)
}

fn paint_high_knot(edit sketch: Sketch) {
  sketch.form(oval(-10, -50, 13, 9), sumi)
  sketch.form(curve("20,-34! 13,-47 -10,-45 -26,-28 -18,-9! -7,-19 1,-33 20,-34"), sumi)
  for route in ["-33,-53 -8,-43", "17,-59 0,-44"] { sketch.brush(lines(route), 3, gold) }
  sketch.dot(-13, -35, 4.5, blossom)
}

fn paint_cap_and_beard(edit sketch: Sketch) {
  sketch.form(curve("18,-35! 14,-52! -14,-52! -25,-38 -24,-16! -12,-30 18,-35"), slate)
  sketch.form(curve("16,16! 17,-2! 5,0! 16,16"), shell)
}

fn paint_shaved_head(edit sketch: Sketch) {
  sketch.haze(curve("-16,-16 -9,-34 14,-39"), 16, slate, 0.45)
  sketch.form(oval(-10, -16, 4, 8), skin)
  sketch.petal(curve("9,-31 2,-32 -5,-26"), 5, shell)
}

fn paint_topknot(edit sketch: Sketch) {
  sketch.form(curve("2,-43! -14,-39 -21,-24 -15,-8! -6,-20 -5,-33 2,-43"), sumi)
  sketch.bar(curve("-15,-37 -18,-48 -7,-52 7,-48"), 7, sumi)
  sketch.bar(line(-22, -44, -13, -43), 3, shell)
  sketch.brush(line(10, -29, -2, -33), 4, sumi)
}

fn paint_monkey_face(edit sketch: Sketch) {
  sketch.fill(curve("10,-30! 1,-33 -5,-24 0,-8 11,-1 20,-8 21,-28 16,-33 10,-30"), blossom)
  sketch.form(oval(-16, -21, 5, 6), blossom)
  sketch.form(curve("-15,-39! 0,-42 15,-39! 14,-48! 0,-51 -14,-48! -15,-39"), shell)
}

fn paint_headband(edit sketch: Sketch) {
  sketch.fill(curve("-16,-34! -20,-21 -14,-8! -8,-20 -7,-34! -16,-34"), sumi)
  sketch.form(curve("-19,-28! 0,-33 20,-32! 17,-39! 0,-41 -17,-36! -19,-28"), shell)
  for route in ["-18,-33 -31,-43", "-18,-32 -33,-27"] { sketch.petal(lines(route), 7, shell) }
  sketch.dot(6, -37, 2.6, vermilion)
  sketch.brush(curve("21,-11 10,-12 1,-7"), 4.5, sumi)
}
