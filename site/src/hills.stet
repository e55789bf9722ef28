// What lies beyond the garden: the evening sky, the moon, and hills that stand in mist.
import shading { Rgb, Vec2, noise, vec2 }
import ./dice { Dice }
import ./pigments { blossom, gold, indigo, paper, persimmon, pine, shell, slate, sumi }
import ./routes { bow, circle, line }
import ./sketch { Sketch }
import ./strokes { Paint }

pub const moon = vec2(1150, 125)

pub fn paint_sky(edit sketch: Sketch, edit dice: Dice) {
  dusk = Paint { color: indigo, strength: 0.46, fade: 1, dryness: 0.2 }
  sketch.band(line(-20, -20, 1780, -20), line(-20, 330, 1780, 330), dusk)
  for row in 0..4 {
    from = vec2(350 + F32(row) * 130, 30 + F32(row) * 52) + dice.offset(300, 12)
    sketch.haze(bow(from, from + vec2(1000, -20), 14), 80, indigo, 0.13)
  }

  sketch.haze(line(600, 360, 2100, 330), 260, blossom, 0.34)
  sketch.haze(line(-400, 400, 700, 370), 260, blossom, 0.3)
  sketch.haze(line(850, 420, 1950, 410), 150, persimmon, 0.2)
  sketch.haze(line(moon.x - 105, moon.y, moon.x + 105, moon.y), 210, paper, 0.6)
  sketch.fill(circle(moon.x, moon.y, 48), shell)
  sketch.wash(circle(moon.x, moon.y, 48), gold, 0.2)
}

pub fn paint_hills(edit sketch: Sketch, edit dice: Dice) {
  for k in 0..4 {
    foot = vec2(1040 + F32(k) * 225, 520) + dice.offset(45, 10)
    paint_hill(edit sketch, foot, dice.between(105, 150), indigo.mix(slate, 0.5), 0.42)
  }

  sketch.haze(line(750, 515, 2100, 515), 120, paper, 1.1)
  for k in 0..3 {
    foot = vec2(1150 + F32(k) * 280, 590) + dice.offset(60, 12)
    paint_hill(edit sketch, foot, dice.between(85, 125), pine.mix(slate, 0.4), 0.55)
  }

  paint_hill(edit sketch, vec2(30, 560), dice.between(170, 220), slate, 0.45)
  sketch.haze(line(750, 590, 2100, 590), 110, paper, 1.1)
}

// The ridge is dark, and the wash fades to nothing at the foot.
fn paint_hill(edit sketch: Sketch, foot: Vec2, height: F32, color: Rgb, strength: F32) {
  ridge = List.filled_by(41, k => {
    x = F32(k) / 20 - 1
    crags = noise(foot + x * 2.6) * 0.55 + noise(foot + x * 9) * 0.14
    foot + vec2(x * 240, -height * (1 - x * x).powi(2) * (0.6 + crags))
  })

  base = ridge.map(point => vec2(point.x, foot.y + (foot.y - point.y) * 0.15))
  sketch.band(ridge, base, Paint { color, strength, fade: 1 })
  dry_ink = Paint { color: color.mix(sumi, 0.5), strength, dryness: 0.6 }
  sketch.sweep(ridge[6..20].reversed(), 3, :tapered, dry_ink)
  sketch.sweep(ridge[19..33], 3.5, :tapered, dry_ink)

  // Far trees are only dabs along the ridge.
  for point in ridge[8..33].filter(at => noise(at * 0.02) > 0.55) {
    top = point.y - 6 - noise(point) * 9
    sketch.sweep(line(point.x, point.y + 5, point.x, top), 5.5, :leafy, Paint {
      ..dry_ink,
      dryness: 0,
    })
  }
}
