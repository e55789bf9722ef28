// What stands among the far hills, with its foot in the mist.
import shading { Rgb, vec2 }
import ../belly { Belly }
import ../pigments { gold, indigo, iron, paper, pine, shell, stone, sumi, vermilion }
import ../routes { box, curve, line, lines, turned }
import ../sketch { Sketch }

fn paint_mist(edit sketch: Sketch, half_width: F32 = 70) {
  sketch.haze(line(-half_width, 0, half_width, 0), 34, paper, 1.6)
}

pub fn mountain(edit sketch: Sketch) -> Belly {
  sketch.fill(turned("10,-88! 22,-60 38,-28 53,-8! 30,2"), indigo.mix(stone, 0.4))
  for tip in lines("-23,-54 22,-55 -9,-52 7,-49") {
    sketch.petal([vec2(tip.x * 0.3, -89), tip], 11, shell)
  }

  sketch.fill(turned("10,-88! 17,-70"), shell)
  sketch.on_both_sides(
    (edit side) => side.ink(curve("0,-87 10,-88! 22,-60 38,-28 58,-3"), weight: 0.7)
  )
  paint_mist(edit sketch, half_width: 84)
  Belly(0, -32, 28)
}

// A roof whose eaves are level with `y`, and turn up at their tips.
fn paint_roof(edit sketch: Sketch, y: F32, half_width: F32, color: Rgb) {
  profile = turned("10,-9! 19,-4 30,-4! 23,1 0,1")
  sketch.form(profile.map(point => vec2(point.x * half_width / 30, y + point.y)), color)
}

pub fn pagoda(edit sketch: Sketch) -> Belly {
  sketch.brush(line(0, -80, 0, -101), 3, gold)
  sketch.form(turned("8,-76! 16,-32 14,0"), vermilion)
  for k in 0..4 {
    y = -19 - F32(k) * 18
    sketch.bar(line(0, y + 2, 0, y + 10), 5, gold)
    paint_roof(edit sketch, y, 31 - F32(k) * 3, iron)
  }

  paint_mist(edit sketch)
  Belly(0, -39, 20)
}

pub fn castle(edit sketch: Sketch) -> Belly {
  sketch.form(turned("27,-20! 30,-9 37,0"), stone)
  for k in 0..3 {
    (y, half_width) = (-38 - F32(k) * 21, 25 - F32(k) * 6.5)
    sketch.form(box(-half_width, y, half_width, y + 17), shell)
    for n in -1..=1 {
      sketch.bar(line(F32(n) * half_width / 2, y + 5, F32(n) * half_width / 2, y + 10), 3, sumi)
    }

    paint_roof(edit sketch, y, half_width + 12, pine)
  }

  sketch.on_both_sides((edit side) => side.petal(curve("6,-88 9,-92 7,-97"), 3, gold))
  paint_mist(edit sketch)
  Belly(0, -28, 24)
}
