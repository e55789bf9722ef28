// Small things that live or grow in the garden.
import shading { vec2 }
import ../belly { Belly }
import ../pigments {
  blossom, cedar, cream, gold, leaf, persimmon, pine, shell, straw, sumi, vermilion,
}
import ../routes { circle, curve, line, lines, oval, turned }
import ../sketch { Sketch }

pub fn frog(edit sketch: Sketch) -> Belly {
  sketch.on_both_sides((edit side) => side.form(oval(29, -14, 11, 14), leaf))
  sketch.form(turned("0,-62 24,-55 30,-30 24,-6 0,0"), leaf)
  sketch.fill(oval(0, -19, 18, 16), cream)
  sketch.on_both_sides((edit side) => {
    side.form(circle(16, -63, 10), gold)
    side.dot(16, -63, 4, sumi)
  })

  sketch.ink(curve("-20,-47 0,-41 20,-47"))
  Belly(0, -24, 26)
}

pub fn snail(edit sketch: Sketch) -> Belly {
  for route in ["-36,-36 -46,-58", "-31,-38 -29,-62"] { sketch.ink(lines(route)) }
  sketch.form(curve("-36,-42 -42,-26 -28,-2 0,0 36,-1! 0,-14 -22,-24 -36,-42"), cream)
  sketch.form(circle(6, -36, 28), persimmon.mix(straw, 0.5))
  sketch.ink(curve("-8,-13 18,-20 22,-44 2,-53 -9,-37 4,-28 9,-39"))
  Belly(6, -34, 26)
}

pub fn mushroom(edit sketch: Sketch) -> Belly {
  sketch.form(turned("11,-54 17,-28 17,-8 10,0"), shell)
  sketch.form(turned("0,-90 24,-81 38,-56! 20,-50 0,-50"), vermilion)
  for at in lines("-20,-64 -3,-78 6,-61 21,-69") { sketch.dot(at.x, at.y, 4.5, shell) }
  Belly(0, -20, 18)
}

pub fn sparrow(edit sketch: Sketch) -> Belly {
  for route in ["-6,-14 -9,0", "7,-14 6,0"] { sketch.ink(lines(route)) }
  sketch.petal(line(-28, -54, -47, -51), 9, sumi)
  sketch.form(curve("-17,-73 -32,-58 -26,-26 0,-10 28,-24 26,-44 4,-60 -17,-73"), shell)
  sketch.petal(curve("-31,-62 -15,-69 4,-56"), 14, cedar)
  sketch.form(curve("-6,-48 4,-32 36,-42! 14,-54 -6,-48"), cedar)
  sketch.dot(-21, -56, 2.8, sumi)
  Belly(0, -30, 24)
}

pub fn tortoise(edit sketch: Sketch) -> Belly {
  for x in [F32(-16), F32(22)] { sketch.form(oval(x, -8, 8, 8), straw) }
  sketch.form(oval(-36, -30, 12, 10), straw)
  sketch.dot(-40, -32, 2.4, sumi)
  sketch.form(curve("3,-58 -22,-45 -30,-12! 36,-12! 28,-45 3,-58"), pine)
  for route in ["-22,-38 -8,-32 14,-32 28,-38", "-6,-54 -8,-32 -14,-14", "12,-54 14,-32 20,-14"] {
    sketch.bar(lines(route), 3, straw)
  }

  Belly(3, -28, 26)
}

pub fn bamboo_shoot(edit sketch: Sketch) -> Belly {
  for tip in lines("-12,-92 2,-99 13,-88") { sketch.petal([vec2(0, -70), tip], 8, leaf) }
  sketch.form(turned("2,-80 15,-56 24,-24 21,0"), cedar.mix(straw, 0.4))
  for route in ["-22,-36 0,-20 18,-2", "19,-46 4,-32 -4,-24", "-12,-62 0,-50 10,-40"] {
    sketch.ink(curve(route), weight: 0.8)
  }

  Belly(0, -24, 22)
}

pub fn rabbit(edit sketch: Sketch) -> Belly {
  sketch.form(curve("-24,-97 -29,-76 -22,-54 -15,-76 -24,-97"), shell)
  sketch.form(curve("3,-94 -12,-78 -15,-54 -1,-70 3,-94"), blossom)
  sketch.form(curve("-22,-62 -40,-42 -26,-26 -22,0! 22,0 33,-20 20,-46 -4,-50 -22,-62"), shell)
  sketch.dot(-25, -46, 3.2, vermilion)
  Belly(4, -22, 25)
}
