// Bark, needles and blossom, for the garden and for his disguises alike.
import math { tau }
import shading { Rgb, Vec2, direction, noise, vec2 }
import ./pigments { leaf, pine, sumi, umber, vermilion }
import ./routes { bow }
import ./sketch { Sketch }
import ./strokes { Paint }

pub fn flower(edit sketch: Sketch, center: Vec2, radius: F32, color: Rgb) {
  for k in 0..5 {
    tip = center + direction((noise(center) + F32(k) / 5) * tau) * radius
    sketch.sweep([center, tip], radius * 0.8, :round, Paint { color, strength: 1, cover: 1 })
  }

  eye = vec2(radius * 0.2, 0)
  sketch.sweep([center - eye, center + eye], radius * 0.4, :round, Paint { color: vermilion })
}

// A flat cloud of pine, with fans of needles standing up from it.
pub fn pine_pad(edit sketch: Sketch, center: Vec2, radius: F32) {
  route = bow(center - vec2(radius, 0), center + vec2(radius, 0), -radius * 0.2)
  sketch.sweep(route, radius * 0.7, :round, Paint { color: leaf, strength: 0.8, cover: 0.8 })
  sketch.sweep(route.reversed(), radius * 0.7, :round, Paint {
    color: pine,
    fade: 0.7,
    dryness: 0.2,
  })

  needle = Paint { color: pine.mix(sumi, 0.6) }
  for root in routes.divided(route, 4)[1..4].map(point => point + vec2(0, radius * 0.2)) {
    for k in -2..=2 {
      tip = root + direction(F32(k) * 0.55 + noise(root) * 0.4 - 1.8) * (radius * 0.5)
      sketch.sweep([root, tip], radius * 0.045, :tapered, needle)
    }
  }
}

pub fn limb(edit sketch: Sketch, route: [Vec2], width: F32) {
  sketch.sweep(route, width, :tapered, Paint { color: sumi.mix(umber, 0.5), dryness: 0.45 })
}
