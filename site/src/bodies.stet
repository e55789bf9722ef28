// How the guests are painted from the neck down. Each faces right, with the floor at y = 0.
import shading { Rgb, Vec2, vec2 }
import ./cast { Actor, Character, Posture }
import ./pigments { cedar, cream, gold, shell, skin, stone, sumi, umber, water }
import ./routes { curve, line, lines, oval }
import ./sketch { Sketch }

pub table neck(posture: Posture) -> Vec2 {
  :kneeling => vec2(4, -66)
  :standing => vec2(4, -92)
  :bathing  => vec2(3, -32)
}

pub fn shoulder(posture: Posture) -> Vec2 { neck(posture) + vec2(-9, 12) }

pub fn hide_of(character: Character) -> Rgb {
  if character == :monkey { stone.mix(cedar, 0.35) } else { skin }
}

pub fn paint_body(edit sketch: Sketch, actor: Actor) {
  match actor.character.posture {
    :kneeling => paint_kimono(edit sketch, actor.robe)
    :standing => paint_apron(edit sketch, actor.robe)
    :bathing => paint_shoulders(edit sketch, hide_of(actor.character))
  }
}

fn paint_kimono(edit sketch: Sketch, robe: Rgb) {
  sketch.form(oval(-33, -4, 9, 4.5), shell)
  sketch.form(
    curve("2,-70 -15,-63 -26,-42 -32,-16 -28,0! 42,0! 40,-14 26,-24! 25,-46 16,-64 2,-70"),
    robe,
  )
  for at in lines("-22,-10 -6,-6 12,-14 30,-7 -17,-52") { paint_crest(edit sketch, at) }
  sketch.bar(curve("-27,-35 0,-30 26,-33"), 13, gold)
  sketch.bar(curve("-7,-67 6,-56 20,-41"), 5, shell)
  sketch.bar(line(15, -65, 15, -48), 4, shell)
  sketch.ink(curve("26,-23 14,-18 4,-18"), weight: 0.7)
}

fn paint_crest(edit sketch: Sketch, at: Vec2) {
  for tip in lines("-5,-4 0,-7 5,-4") { sketch.petal([at, at + tip], 2.4, cream) }
}

fn paint_apron(edit sketch: Sketch, robe: Rgb) {
  for x in [F32(-13), F32(13)] {
    sketch.form(oval(x, -13, 7, 11), skin)
    sketch.bar(line(x - 8, -2, x + 14, -2), 5, umber)
  }

  sketch.form(curve("2,-96 -20,-88 -33,-60 -29,-18! 32,-18! 42,-46 30,-80 2,-96"), robe)
  sketch.form(curve("-6,-56! -8,-14! 34,-14! 43,-36 41,-57! -6,-56"), shell)
  sketch.bar(curve("-33,-58 4,-54 41,-58"), 5, sumi)
  sketch.bar(curve("-8,-93 8,-78 26,-60"), 5, shell)
}

fn paint_shoulders(edit sketch: Sketch, hide: Rgb) {
  sketch.form(curve("0,-36 -24,-29 -37,-12 -39,0! 0,5 38,0! 35,-14 22,-30 0,-36"), hide)
  sketch.ink(curve("12,-9 22,-5 31,-10"), weight: 0.6)
  sketch.petal(curve("-50,-1 0,6 50,-1"), 8, water.mix(shell, 0.4))
}

// The near arm, from the shoulder, with a handkerchief in its hand.
pub fn paint_arm(edit sketch: Sketch, actor: Actor) {
  sketch.form(curve("33,9! 32,23! 39,20! 46,24! 42,11! 33,9"), shell)
  if actor.character.posture == :bathing {
    sketch.form(curve("-8,-3 -5,13 12,20 36,14 34,6 14,8 5,-3"), hide_of(actor.character))
    return
  }

  sketch.form(oval(32, 11, 6.5, 5), skin)
  sketch.form(curve("-4,-7 -12,8 -7,30 10,36 25,30! 27,5! 12,3 -4,-7"), actor.robe)
  paint_crest(edit sketch, vec2(8, 25))
}
