// Steam and falling petals. They have no state, since the time alone says where each one is.
import math { pi }
import shading { direction, random, sin, smoothstep, vec2 }
import ./garden
import ./pigments { blossom, shell }
import ./rhythm { cycle, phase }
import ./sketch { strokes_of }
import ./strokes { Paint, Stroke }

pub fn steam(time: F64) -> List<Stroke> {
  strokes_of((edit sketch) => {
    for k in 0..6 {
      age = cycle(time / 6 + F64(k) * 0.38)
      foot =
        garden.spring + vec2((52 + F32(k) * 8) * (if k % 2 == 0 { 1 } else { -1 }), 10 - age * 55)
      curl = List.filled_by(
        12,
        n => foot + vec2(sin(F32(n + 3 * k) * 0.6 - phase(time)) * 7, F32(n) * -5),
      )
      sketch.sweep(curl, 7, :leafy, Paint { color: shell, strength: sin(age * pi), dryness: 0.3 })
    }
  })
}

// They let go of the bough one by one, beginning at time 0.
pub fn petals(time: F64) -> List<Stroke> {
  List.filled_by(22, k => {
    age = cycle(max(time / (17 + random(k) * 9) - F64(k) / 22, 0))
    flutter = time * (1.1 + random(k + 30)) + F64(k)
    fall = vec2(-250 - random(k + 60) * 700, 760) * age + direction(phase(flutter)) * vec2(16, 5)
    strength = smoothstep(0, 0.03, age) * smoothstep(1, 0.9, age)
    at = vec2(1600 + random(k + 90) * 150, 80) + fall
    Stroke.dab(at, direction(phase(flutter * 0.7)) * 5.5, 2.6 + sin(phase(flutter * 2)), Paint {
      color: blossom,
      strength,
    })
  })
}

expect petals(0).all(petal => petal.paint.strength == 0)
expect petals(6)[0].center().y > petals(3)[0].center().y + 50
expect steam(4).all(wisp => (wisp.center() - garden.spring).length() < 150)
