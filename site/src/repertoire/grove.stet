// Whole trees. His belly goes in the trunk.
import shading { Rgb, Vec2, direction, noise, random, vec2 }
import ../belly { Belly }
import ../foliage
import ../pigments { blossom, cedar, leaf, persimmon, pine, shell, stone, sumi, umber, vermilion }
import ../routes { bow, curve, line, lines }
import ../sketch { Sketch }
import ../strokes { Paint }

fn paint_trunk(edit sketch: Sketch, bark: Rgb) -> Belly {
  sketch.haze(line(-36, 0, 36, 0), 11, pine, 0.45)
  sketch.fill(curve("1,-50 -5,-39 -11,-23 -6,-9 -9,0! 12,0! 7,-10 6,-24 4,-38 1,-50"), bark)
  for route in [
    "-17,2 -7,-7 -11,-23 -5,-38 -3,-50",
    "20,1 8,-6 6,-22 3,-36 4,-50",
    "2,2 1,-8 2,-16",
  ] {
    sketch.sweep(curve(route), 3.4, :leafy, Paint { color: sumi, strength: 0.9, dryness: 0.6 })
  }

  sketch.ink(curve("-2,-35 -4,-31 -1,-28 1,-32"), weight: 0.7)

  Belly(-2, -19, 11)
}

pub fn pine_tree(edit sketch: Sketch) -> Belly {
  foliage.limb(edit sketch, curve("0,-32 3,-52 -7,-68! 2,-88"), 10)
  for route in [
    "0,-42 -14,-47! -32,-42",
    "2,-52 16,-50! 32,-56",
    "-5,-65 -24,-67",
    "-5,-70 18,-74",
  ] {
    foliage.limb(edit sketch, curve(route), 4)
  }

  belly = paint_trunk(edit sketch, cedar.mix(umber, 0.5))
  for k, at in lines("1,-88 20,-74 -22,-67 30,-55 -29,-44") {
    foliage.pine_pad(edit sketch, at + vec2(-6, -2), 12 + F32(k))
    foliage.pine_pad(edit sketch, at + vec2(6, 2), 12 + F32(k))
  }

  belly
}

fn paint_crown(edit sketch: Sketch, tint: Rgb) {
  for at in lines("-22,-62 22,-62 0,-78") {
    sketch.haze(line(at.x - 34, at.y, at.x + 34, at.y), 52, tint, 0.6)
  }

  for route in [
    "0,-36 -14,-54! -26,-56! -42,-68",
    "1,-38 15,-52! 24,-66! 42,-68",
    "0,-40 3,-62! -8,-74! -5,-94",
    "3,-62 18,-86",
  ] {
    foliage.limb(edit sketch, curve(route), 5.5)
  }
}

// Points that are scattered evenly over a tree's crown.
fn in_crown(count: Size) -> List<Vec2> {
  List.filled_by(count, k => {
    outward = direction(F32(k) * 2.4 + random(k)) * (F32(k) / F32(count)).sqrt()
    vec2(0, -72 + outward.x * outward.x * 12) + outward * vec2(44, 23)
  })
}

pub fn plum_tree(edit sketch: Sketch) -> Belly {
  paint_crown(edit sketch, blossom)
  belly = paint_trunk(edit sketch, umber)
  for k, at in in_crown(44) {
    color = if k % 3 == 0 {
      blossom.mix(vermilion, 0.35)
    } else {
      blossom.mix(shell, 0.4 + random(k) * 0.6)
    }

    foliage.flower(edit sketch, at, 3.6 + noise(at) * 1.4, color)
  }

  belly
}

pub fn maple(edit sketch: Sketch) -> Belly {
  paint_crown(edit sketch, persimmon)
  belly = paint_trunk(edit sketch, umber.mix(stone, 0.4))
  for k, at in in_crown(36) {
    for lobe in -2..=2 {
      tip = at + direction(noise(at) * 2 + 0.6 + F32(lobe) * 0.8) * (8 - F32(lobe.abs()) * 1.3)
      sketch.petal([at, tip], 2.8, vermilion.mix(persimmon, random(k)))
    }
  }

  belly
}

pub fn willow(edit sketch: Sketch) -> Belly {
  sketch.haze(line(-54, -64, 54, -64), 76, leaf, 0.55)
  for route in ["0,-38 -5,-68 -18,-86 -32,-80", "1,-40 5,-74 16,-91 30,-84"] {
    foliage.limb(edit sketch, curve(route), 6)
  }

  belly = paint_trunk(edit sketch, cedar.mix(stone, 0.4))
  for k, top in routes.divided(curve("-30,-80 -14,-93 12,-96 30,-84"), 17) {
    end = vec2(top.x * 1.45, -30 - random(k) * 22)
    strand = bow(top, end, -top.x * 0.17)
    sketch.brush(strand, 0.7, pine)
    for n, at in routes.divided(strand, 6) {
      tip = at + vec2(if (n + k) % 2 == 0 { -2.2 } else { 2.2 }, 7)
      sketch.petal([at, tip], 2.1, leaf.mix(pine, noise(at * 0.2)))
    }
  }

  belly
}
