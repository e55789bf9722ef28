// The bare garden: moss, a pond, a hot spring, and a cherry bough that leans in from above.
import math { tau }
import shading { Vec2, direction, noise, vec2 }
import ./dice { Dice }
import ./foliage
import ./pigments {
  blossom, cedar, celadon, indigo, leaf, pine, shell, stone, straw, sumi, umber, water,
}
import ./routes { Route, bow, curve, line }
import ./sketch { Sketch }
import ./strokes { Paint }

pub const pond = vec2(1385, 828)
pub const spring = vec2(800, 862)

pub fn paint_ground(edit sketch: Sketch, edit dice: Dice) {
  for row in 0..4 {
    from = vec2(980, 640 + F32(row) * 38) + dice.offset(70, 5)
    sketch.haze(bow(from, from + vec2(900, 0), -12), 70, leaf.mix(celadon, 0.5), 0.27)
  }

  for row in 0..4 {
    from = vec2(-330, 770 + F32(row) * 52) + dice.offset(150, 5)
    sketch.haze(bow(from + vec2(2400, 0), from, 10), 70, leaf.mix(straw, 0.5), 0.22)
  }

  for k in 0..20 {
    from = if k < 8 {
      vec2(1300, 710) + dice.offset(300, 45)
    } else {
      vec2(780, 860) + dice.offset(860, 75)
    }

    moss = Paint { color: leaf.mix(pine, 0.5), strength: 0.36, fade: 0.9, dryness: 0.45 }
    sketch.sweep(bow(from, from + vec2(dice.between(160, 320), 0), -7), 26, :leafy, moss)
  }

  paint_fence(edit sketch, edit dice)
}

fn paint_fence(edit sketch: Sketch, edit dice: Dice) {
  bamboo = cedar.mix(stone, 0.4)
  rail = bow(vec2(1030, 640), vec2(1770, 632), -10)
  for post in routes.divided(rail, 26) {
    top = post - vec2(0, 24) + dice.offset(2, 5)
    sketch.brush([top, post + vec2(0, 18)], 4, bamboo, strength: 0.65)
  }

  for lift in [F32(0), F32(12)] {
    paint = Paint { color: bamboo, strength: 0.7, dryness: 0.3 }
    sketch.sweep(rail.map(point => point - vec2(0, lift)), 2.6, :even, paint)
  }
}

pub fn paint_foreground(edit sketch: Sketch, edit dice: Dice) {
  for k, at in routes.divided(curve("420,772 385,815 420,865 375,925"), 4) {
    radius = vec2(27 + F32(k) * 3, 8 + F32(k) * 1.2)
    sketch.haze(line(at.x - 48, at.y + 7, at.x + 48, at.y + 7), 22, pine, 0.3)
    sketch.form(lump(at, radius), stone.mix(shell, 0.4))
  }

  paint_pool(edit sketch, edit dice, spring, vec2(128, 42), 15)
  paint_pool(edit sketch, edit dice, pond, vec2(250, 68), 7)
  for k in 0..22 {
    paint_tuft(edit sketch, edit dice, vec2(1750 - F32(k) * 82, 930) + dice.offset(30, 12))
  }
}

// An oval that has been knocked out of true. It begins at its left end.
fn lump(center: Vec2, radius: Vec2, roughness: F32 = 0.45) -> Route {
  List.filled_by(49, k => {
    outward = direction((0.5 + F32(k) / 48) * tau)
    center + outward * radius * (1 + (noise(center + outward * 1.3) - 0.5) * roughness)
  })
}

fn paint_pool(edit sketch: Sketch, edit dice: Dice, center: Vec2, radius: Vec2, rock_count: Int) {
  shore = lump(center, radius, roughness: 0.36)
  (far, near) = (shore[..=24], shore[24..].reversed())
  sketch.band(far, near, Paint {
    color: water,
    strength: 0.85,
    fade: 0.7,
    cover: 0.9,
    dryness: 0.2,
  })

  sketch.brush(far, 5, pine.mix(sumi, 0.5))
  sketch.brush(near, 3, pine, strength: 0.6)
  for _ in 0..9 {
    from = center + dice.offset(0.6, 0.6) * radius - vec2(25, 0)
    sketch.brush(bow(from, from + vec2(55, 0), 2), 2.4, dice.pick([shell, indigo]), strength: 0.5)
  }

  for at in routes.divided(shore, rock_count)[1..].sorted_by(point => point.y) {
    paint_rock(edit sketch, at + dice.offset(8, 2), dice.between(15, 25))
  }
}

fn paint_rock(edit sketch: Sketch, at: Vec2, size: F32) {
  sketch.form(lump(at, vec2(size, size * 0.55), roughness: 0.7), stone)
  shade = Paint { color: sumi, strength: 0.4, dryness: 0.7 }
  underside = bow(at + vec2(0.8, 0) * size, at + vec2(-0.6, 0.25) * size, -size * 0.15)
  sketch.sweep(underside, size * 0.4, :tapered, shade)
}

fn paint_tuft(edit sketch: Sketch, edit dice: Dice, root: Vec2) {
  for k in -1..=1 {
    tip = root + vec2(F32(k) * 11, -17) + dice.offset(4, 6)
    sketch.brush(bow(root + vec2(F32(k) * 2, 0), tip, F32(-k) * 2), 2.4, pine, strength: 0.8)
  }
}

pub fn paint_bough(edit sketch: Sketch, edit dice: Dice) {
  limbs = [
    curve("1775,70 1715,82! 1670,58! 1615,66! 1545,30"),
    curve("1772,100 1735,140! 1700,150! 1665,205! 1640,215"),
    curve("1775,225 1745,250! 1730,295"),
  ]

  for k, limb in limbs {
    sketch.sweep(limb, 17 - F32(k) * 5, :tapered, Paint {
      color: sumi.mix(umber, 0.4),
      dryness: 0.5,
    })

    for fork in routes.divided(limb, 7 - 2 * k)[1..] {
      tip = fork + vec2(-16, 0) + dice.offset(18, 42)
      sketch.brush(bow(fork, tip, 4), 3.5, sumi)
      sketch.haze([tip - vec2(38, 0), tip + vec2(38, 0)], 70, blossom, 0.4)
      for at in [tip, fork.mix(tip, 0.4) + dice.offset(14, 14)] {
        color = blossom.mix(shell, dice.between(0, 0.85))
        foliage.flower(edit sketch, at, dice.between(8, 12), color)
      }
    }
  }
}
