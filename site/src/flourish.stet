// Marks that are dashed off and then fade: the sound of a sneeze, or a ring around the tanuki.
import math { tau }
import shading { Vec2, direction, random, smoothstep, vec2 }
import ./letters
import ./pigments { shell, slate, sumi, vermilion }
import ./routes { Stance, bow }
import ./shapes { Force }
import ./sketch { Sketch, strokes_of }
import ./strokes { Stroke }

const seconds_to_draw: F32 = 0.35
const seconds_to_fade: F32 = 1.1
pub const usual_lifetime: F32 = 2.2

pub type Flourish { marks: List<Stroke>, lifetime: F32 = usual_lifetime, age: F32 = 0 }

pub fn Flourish.step(edit self, seconds: F32) { @age += seconds }

pub fn Flourish.has_faded(self) -> Bool { @age >= @lifetime }

pub fn Flourish.strokes(self) -> List<Stroke> {
  shown = (@age / seconds_to_draw * F32(@marks.size)).to_int_clamped(0, @marks.size)
  left = smoothstep(@lifetime, @lifetime - seconds_to_fade, @age)
  @marks[..shown].map(stroke => stroke.thinned(left))
}

pub fn ring(center: Vec2, radius: F32, lifetime: F32 = usual_lifetime) -> Flourish {
  route =
    List.filled_by(45, k => center + direction(F32(k) / 40 * tau + 4) * (radius + F32(k) * 0.2))
  Flourish { marks: strokes_of((edit sketch) => sketch.brush(route, 9, vermilion)), lifetime }
}

// A blast from the nose, with its sound written above it.
pub fn sneeze(nose: Vec2, facing: F32, force: Force) -> Flourish {
  size = 0.6 + 0.3 * F32(Int(force))
  var sketch = Sketch { stance: Stance { at: nose, scale: size, facing } }
  for k in -3..=3 {
    heading = direction(0.2 + F32(k) * 0.15)
    route = bow(heading * 42, heading * (105 + random(k) * 45), F32(-k) * 2)
    sketch.brush(route, 4, if k % 2 == 0 { slate } else { shell })
  }

  word = sound_of(force)
  half_width = F32(word.char_count()) * letters.size * size * 1.1
  start = vec2(max(nose.x + facing * (half_width + 12) - half_width, 10), nose.y - 22 - 26 * size)
  sketch.stance = Stance { at: start, scale: size * 2.2, turn: direction(-0.06) }

  // White goes down first, so that the word can be read against a roof.
  letters.write(edit sketch, word, vec2(1, 0), 3.6, shell)
  letters.write(edit sketch, word, vec2(1, 0), 1.7, if force == :roar { vermilion } else { sumi })
  Flourish { marks: strokes.cut(sketch.sweeps) }
}

// From "kushu" up to "hakkushon!"
table sound_of(force: Force) -> Str {
  :squeak  => "クシュ"
  :sniffle => "クシュン"
  :honk    => "ハクション"
  :roar    => "ハックション!"
}
