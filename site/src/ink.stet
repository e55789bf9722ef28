// The shaders: how paper looks, and how a stroke soaks into it.
import gpu
import graphics { RenderPass }
import shading { Rgb, Rgba, Vec2, abs, mix, noise, rgb, saturate, smoothstep, vec2 }
import ./pigments
import ./sheet
import ./strokes { Paint, Stroke }

// A point of a stroke. `across` is its distance from the center line, `half_width` is the edge's,
// and `span` runs from -1 at one end to 1 at the other.
data Spot {
  at: Vec2,
  across: F32,
  half_width: F32,
  span: F32,
  along: F32,
  spent: F32,
  loose: F32,
  flap: F32,
  paint: Paint,
}

// `pixel` is the width of a pixel on the paper.
pub fn draw_strokes(edit pass: RenderPass, strokes: [Stroke], pixel: F32) {
  if strokes.is_empty() { return }
  (buffer, camera) = (gpu.Buffer.of(strokes), pass.camera)
  pass.draw(
    :triangle_strip,
    4,
    strokes.size,
    :premultiplied,
    (number, index) => {
      spot = corner(buffer.items()[index], number, pixel)
      (camera.project(spot.at), spot)
    },
    (_, spot, _) => color_of(spot, pixel),
  )
}

// A stroke's quad is a little wider than the stroke, to leave room for a ragged edge.
fn corner(stroke: Stroke, number: Size, pixel: F32) -> Spot {
  rung = if number < 2 { stroke.from } else { stroke.to }
  half_width = rung.reach.length()
  outward = (rung.reach + (stroke.from.reach + stroke.to.reach) * 1e-4).normalize_or_zero()
  across = (half_width + pixel + 0.8) * (if number % 2 == 0 { -1 } else { 1 })
  Spot {
    at: rung.center + outward * across,
    across,
    half_width,
    span: if number < 2 { -1 } else { 1 },
    along: rung.along,
    spent: rung.spent,
    loose: stroke.loose,
    flap: stroke.flap,
    paint: stroke.paint,
  }
}

fn color_of(spot: Spot, pixel: F32) -> Rgba {
  paint = spot.paint
  across = spot.across - spot.half_width * spot.flap * (abs(spot.span) * 1.4 - 0.45)
  point = (1 - spot.span * spot.span) * (1 - 0.55 * saturate(abs(spot.flap) * 4))
  half_width = spot.half_width * mix(1, point, spot.loose)
  side = (across / max(half_width, 0.01)).clamp(-1, 1)

  // On a small screen the paper's tooth is finer than a pixel, and would only sparkle.
  tooth = mix(noise(spot.at * 0.62), 0.5, smoothstep(0.8, 2.5, pixel))
  cloud = noise((spot.at * vec2(0.016, 0.036)).rotate(vec2(0.8, 0.6)) + paint.grain)
  bristles = noise(vec2(spot.along * 0.022, side * 2.5 + across * 0.55) + paint.grain)

  depth = half_width - abs(across) + (tooth - 0.5) * min(half_width * 0.7, 1.1)
  crisp = saturate(depth / pixel + 0.5) * saturate(half_width * 3 / pixel)
  feathered =
    smoothstep(0, 0.75, (1 - vec2(side, spot.spent * 2 - 1).length()) * (0.8 + cloud * 0.35))

  // The brush runs dry toward its edges and the end of its sweep, and skips over the paper's pits.
  thirst = paint.dryness * (0.35 + 0.85 * spot.spent + 0.3 * side * side)
  contact = smoothstep(thirst - 0.16, thirst + 0.08, bristles * 0.7 + tooth * 0.3 + 0.08)
  coverage = mix(crisp, feathered, paint.bleed) * contact

  // Pigment pools at the rim of a wash as it dries.
  rim = smoothstep(3.5, 0, depth) * (1 - paint.bleed)
  unevenness = 0.7 + cloud * 0.24 + bristles * 0.18 + tooth * 0.12 + rim * 0.16
  density = saturate(paint.strength * (1 - paint.fade * smoothstep(-1, 1, side)) * unevenness)
  hidden = paint.cover * (1 - density)
  (paint.color * density + pigments.paper * hidden).with_alpha(density + hidden) * coverage
}

// Mulberry paper, with long fibers in it, which has yellowed toward its edges.
pub fn paper_at(at: Vec2) -> Rgb {
  mottle = noise(at * 0.012) * 0.6 + noise(at * 0.07) * 0.25 + noise(at * 0.62) * 0.35
  fiber = smoothstep(0.025, 0, abs(noise(at * 0.03 + 9) - 0.5))
    * smoothstep(0.6, 0.9, noise(at * 0.05 + 40))
  age = smoothstep(-130, 20, sheet.distance_outside(at)) * (0.3 + mottle * 0.6)
  pigments.paper.mix(pigments.straw, age * 0.2) * (0.975 + mottle * 0.04) + fiber * 0.025
}

// The dark silk that the paper is mounted on, with a gold thread along the join.
pub fn mount_at(at: Vec2) -> Rgb {
  weave = noise(at * vec2(0.9, 0.03)) + noise(at * vec2(0.03, 0.9))
  thread = smoothstep(4.5, 3, sheet.distance_outside(at))
  rgb(0.145, 0.18, 0.23).mix(rgb(0.62, 0.5, 0.27), thread) * (0.92 + weave * 0.08)
}
