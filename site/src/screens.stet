// The four paper screens that he hides behind. One picture runs across them all, on gold leaf: an
// old pine and a plum tree, with cranes that cross the sun above the sea.
import math { pi }
import shading { Vec2, direction, random, smoothstep, vec2 }
import ./foliage
import ./pigments {
  blossom, cream, gold, indigo, pine, shell, straw, sumi, umber, vermilion, water,
}
import ./routes { Route, Stance, bow, curve, line, lines, oval }
import ./sheet
import ./sketch { Sketch, strokes_of }
import ./strokes { Paint, Rung, Stroke }

const panel_width = sheet.size.x / 4
const leaf_size = panel_width / 5
const shadow_width: F32 = 22

// `travel` is how far it slides to be out of sight.
data Panel { paint: List<Stroke>, travel: F32 }

// The panels are in order from back to front.
pub type Screens { panels: List<Panel> }

pub fn Screens.new() -> Screens {
  picture = gold_leaf() + strokes_of((edit sketch) => paint_picture(edit sketch))
  Screens { panels: [0, 3, 1, 2].map(number => Panel(number, picture)) }
}

// `shut` runs from 0, when they're out of sight, to 1.
pub fn Screens.strokes(self, shut: F32) -> List<Stroke> {
  if shut == 0 { return [] }
  open = smoothstep(1, 0, shut)
  @panels.flat_map(panel => {
    strokes.placed(panel.paint, Stance { at: vec2(panel.travel * open, 0) })
  })
}

// ## The panels

// They're numbered from the left. Each leads with its `front` edge as it slides shut.
fn Panel.new(number: Int, picture: [Stroke]) -> Panel {
  (left, right) = (F32(number) * panel_width, F32(number + 1) * panel_width)
  (front, beyond) = if number < 2 {
    (right, right + shadow_width)
  } else {
    (left, left - shadow_width)
  }

  var sketch = Sketch {}
  paint_frame(edit sketch, left, right)
  paint_pull(edit sketch, vec2(if number % 2 == 0 { left + 52 } else { right - 52 }, 590))
  sketch.band(upright(front), upright(beyond), Paint { color: sumi, strength: 0.3, fade: 1 })

  undercoat = Paint { color: gold.mix(umber, 0.2), cover: 1 }
  backing = slab(vec2(left - 2, -4), vec2(right + 2, sheet.size.y + 4), undercoat)
  share = picture.filter_map(stroke => trimmed(stroke, left, right))
  travel = if number < 2 { -beyond } else { sheet.size.x - beyond }
  Panel { paint: [backing] + share + strokes.cut(sketch.sweeps), travel }
}

fn upright(x: F32) -> Route { line(x, -4, x, sheet.size.y + 4) }

// A rectangle in a single stroke.
fn slab(top_left: Vec2, bottom_right: Vec2, paint: Paint) -> Stroke {
  (center, half) = (top_left.mix(bottom_right, 0.5), (bottom_right - top_left) / 2)
  from = Rung { center: center - vec2(0, half.y), reach: vec2(half.x, 0) }
  to = Rung { ..from, center: center + vec2(0, half.y), along: 2 * half.y, spent: 1 }
  Stroke { from, to, paint }
}

// The part of a stroke that's on one panel. The cut is rough, and the frame hides it.
fn trimmed(stroke: Stroke, left: F32, right: F32) -> Stroke? {
  (from, to) = (trimmed_rung(stroke.from, left, right), trimmed_rung(stroke.to, left, right))
  if not [from, to].any(rung => left + 0.01 < rung.center.x < right - 0.01) { return none }
  Stroke { ..stroke, from, to }
}

fn trimmed_rung(rung: Rung, left: F32, right: F32) -> Rung {
  ends = [rung.center - rung.reach, rung.center + rung.reach].map(
    end => vec2(end.x.clamp(left, right), end.y)
  )
  Rung { ..rung, center: ends[0].mix(ends[1], 0.5), reach: (ends[1] - ends[0]) / 2 }
}

// Black lacquer, with a red line inside it.
fn paint_frame(edit sketch: Sketch, left: F32, right: F32) {
  bottom = sheet.size.y
  for (width, color) in [(F32(14), vermilion.mix(umber, 0.5)), (F32(10), sumi)] {
    lacquer = Paint { color, strength: 1.3, cover: 1 }
    for (edge, inner) in [(left, left + width), (right, right - width)] {
      sketch.band(upright(edge), upright(inner), lacquer)
    }

    for (edge, inner) in [(F32(-4), width + 6), (bottom + 4, bottom - width - 6)] {
      sketch.band(line(left, edge, right, edge), line(left, inner, right, inner), lacquer)
    }
  }
}

// A finger pull, with his paw for a crest.
fn paint_pull(edit sketch: Sketch, at: Vec2) {
  sketch.dot(at.x, at.y, 25, sumi)
  sketch.dot(at.x, at.y, 21, straw)
  sketch.dot(at.x, at.y, 18, sumi.mix(umber, 0.4))
  sketch.fill(oval(at.x, at.y + 5, 7, 5), gold)
  for toe in lines("-10,-3 -4,-9 4,-9 10,-3") { sketch.dot(at.x + toe.x, at.y + toe.y, 2.8, gold) }
}

// ## The picture

// No two squares catch the light alike, and each overlaps the last a little.
fn gold_leaf() -> List<Stroke> {
  List.filled_by(20 * 11, k => {
    corner = vec2(F32(k % 20), F32(k / 20)) * leaf_size
    color = gold.mix(cream, 0.25 + random(k) * 0.22)
    slab(corner, corner + leaf_size - 0.6, Paint {
      color,
      strength: 1,
      fade: 0.1,
      cover: 1,
      grain: random(k + 300) * 90,
    })
  })
}

fn paint_picture(edit sketch: Sketch) {
  sketch.haze(line(480, 330, 1280, 330), 760, shell, 0.55)
  sketch.dot(880, 330, 185, vermilion)
  for at in lines("250,455 180,495 960,120 1010,625 1150,665 -200,640") {
    paint_mist(edit sketch, at)
  }

  paint_pine(edit sketch)
  paint_plum(edit sketch)
  paint_crane(edit sketch, Stance { at: vec2(1075, 290), scale: 1.35, turn: direction(0.18) })
  paint_crane(edit sketch, Stance { at: vec2(1175, 475), scale: 0.9, turn: direction(0.3) })
  sketch.stance = Stance {}
  for row in 0..5 {
    for column in 0..=16 {
      paint_wave(edit sketch, vec2((F32(column) + F32(row % 2) / 2) * 110, 830 + F32(row) * 30))
    }
  }
}

// A long bar with round ends, which starts `at` its left end.
fn paint_mist(edit sketch: Sketch, at: Vec2) {
  edge = curve("0,0 5,15 24,23! 536,23! 555,15 560,0")
  upper = edge.map(point => at + point * vec2(1, -1))
  mist = Paint { color: shell, strength: 0.8, fade: 0.35, dryness: 0.15 }
  sketch.band(upper, edge.map(point => at + point), mist)
}

// It lies between two routes that run up from its foot.
fn paint_trunk(edit sketch: Sketch, left: Str, right: Str) {
  bark = Paint { color: umber, strength: 1, fade: 0.25, cover: 1 }
  sketch.band(curve(left), curve(right), bark)
  sketch.band(curve(left), curve(right), Paint { color: sumi, fade: 0.8, dryness: 0.6 })
  for edge in [left, right] { sketch.brush(curve(edge), 7, sumi) }
}

fn paint_pine(edit sketch: Sketch) {
  for route in [
    "150,520 290,545! 400,600! 520,575! 620,610",
    "230,380 380,385! 480,310! 610,275",
    "200,430 120,350! 60,315",
    "330,270 230,215! 130,175",
    "345,210 470,150! 580,120",
  ] {
    foliage.limb(edit sketch, curve(route), 30)
  }

  paint_trunk(
    edit sketch,
    "70,880 150,730 100,560 185,380 305,275 352,110",
    "220,880 250,730 185,560 250,415 352,300 366,110",
  )
  pads = lines("360,105 270,150 130,165 470,130 590,110 215,215 70,305 150,330")
    + lines("500,280 615,262 400,345 330,520 520,545 630,600 430,600")
  for k, at in pads { foliage.pine_pad(edit sketch, at, 68 + random(k) * 22) }
}

fn paint_plum(edit sketch: Sketch) {
  paint_trunk(
    edit sketch,
    "1600,880 1570,720! 1640,555! 1592,400! 1636,250! 1590,110",
    "1700,880 1638,725! 1692,560! 1632,400! 1660,250! 1594,110",
  )
  for k, route in [
    "1605,715 1500,660! 1420,690! 1290,630",
    "1620,420 1520,370! 1470,270! 1350,235",
    "1670,540 1715,430! 1700,330",
    "1645,260 1700,170! 1690,70",
    "1625,190 1530,150! 1470,70",
  ] {
    bough = curve(route)
    foliage.limb(edit sketch, bough, 17)
    for n, fork in routes.divided(bough, 6)[1..] {
      tip = fork + direction(random(k * 9 + n) * 2.4 - 2.8) * (if n % 3 == 2 { -45 } else { 55 })
      sketch.brush(bow(fork, tip, 4), 5, sumi)
      foliage.flower(
        edit sketch,
        tip,
        17,
        if (k + n) % 3 == 0 { blossom.mix(vermilion, 0.7) } else { shell },
      )
      foliage.flower(edit sketch, fork.mix(tip, 0.3), 12, blossom.mix(shell, random(n)))
    }
  }
}

// It flies to the left.
fn paint_crane(edit sketch: Sketch, stance: Stance) {
  sketch.stance = stance
  for route in ["30,8 70,16 112,20", "30,10 68,24 108,32"] { sketch.ink(curve(route), weight: 1.3) }
  paint_wing(edit sketch, vec2(-6, 4), 1.75, 0.35)
  sketch.form(curve("-40,-2 -18,14 20,16 52,4! 18,-12 -18,-14 -40,-2"), shell)
  sketch.bar(curve("-36,-2 -60,-4 -86,-10"), 9, sumi)
  sketch.petal(line(-92, -10, -126, -7), 5, umber)
  sketch.form(oval(-90, -11, 9, 6), shell)
  sketch.dot(-91, -16, 3.5, vermilion)
  paint_wing(edit sketch, vec2(-8, -4), -1.7, -0.35)
}

// A fan of feathers, from the long white one in front to the short black one behind.
fn paint_wing(edit sketch: Sketch, shoulder: Vec2, first_angle: F32, last_angle: F32) {
  for k in reverse 0..11 {
    share = F32(k) / 10
    tip = shoulder
      + direction(first_angle + (last_angle - first_angle) * share) * (108 - share * 52)
    route = bow(shoulder, tip, first_angle.sign() * 9)
    sketch.petal(route, 19, sumi)
    sketch.sweep(if k < 6 { route } else { route[..9] }, 16.5, :leafy, Paint {
      color: shell,
      strength: 1,
      cover: 1,
    })
  }
}

// One scale of the pattern that's called "blue sea waves".
fn paint_wave(edit sketch: Sketch, center: Vec2) {
  sketch.dot(center.x, center.y, 58, indigo)
  for (radius, color) in [(F32(55), shell), (F32(40), water), (F32(25), water)] {
    crest = List.filled_by(17, k => center + direction(-pi * F32(k) / 16) * radius)
    sketch.sweep(crest, 4.5, :even, Paint { color, dryness: 0.2 })
  }
}
