// What hangs in the sky beside the real moon.
import math { tau }
import shading { Vec2, direction, vec2 }
import ../belly { Belly }
import ../pigments { gold, paper, shell, slate }
import ../routes { circle, curve, line, lines, oval }
import ../sketch { Sketch }
import ../strokes { Paint }

pub fn moon(edit sketch: Sketch) -> Belly {
  sketch.haze(line(-70, -50, 70, -50), 135, paper, 0.6)
  sketch.fill(circle(0, -50, 31), shell)
  sketch.wash(circle(0, -50, 31), gold, 0.24)
  for at in lines("-11,-60 10,-60") {
    sketch.haze(line(at.x - 9, at.y, at.x + 9, at.y), 13, slate, 0.2)
  }

  Belly(0, -40, 22)
}

pub fn cloud(edit sketch: Sketch) -> Belly {
  for puff in [(-30, -44, 12), (28, -45, 13), (-13, -58, 16), (11, -60, 15), (0, -44, 20)] {
    (x, y, radius) = (F32(puff.0), F32(puff.1), F32(puff.2))
    sketch.fill(oval(x, y, radius * 1.2, radius), shell)
    sketch.brush(curl(vec2(x, y), radius), 1.8, slate)
  }

  Belly(0, -42, 19)
}

// A spiral that winds inward from the bottom of a puff.
fn curl(center: Vec2, radius: F32) -> List<Vec2> {
  List.filled_by(40, k => {
    t = F32(k) / 39
    center + direction((0.2 + t * 1.7) * tau) * vec2(1.2, 1) * (radius * min(1, 1.6 - t * 1.45))
  })
}

// It would be slimmer if he were.
pub fn crescent(edit sketch: Sketch) -> Belly {
  sketch.haze(line(-58, -48, 70, -48), 125, paper, 0.45)
  outer = curve("-4,-82 20,-72 29,-48 17,-24 -8,-19 -28,-32")
  inner = curve("-4,-82 4,-68 2,-56 -5,-46 -11,-35 -28,-32")
  sketch.band(outer, inner, Paint { color: gold.mix(shell, 0.4), fade: 0.3, cover: 1 })
  sketch.ink(curve("9,-60 13,-58 17,-60"), weight: 0.5)
  Belly(10, -38, 16)
}
