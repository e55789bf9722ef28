// The painter's ways of using a brush. A sketch collects sweeps in the order that they're painted.
import shading { Rgb, Vec2, noise, random, smoothstep, vec2 }
import ./pigments { sumi }
import ./routes { Route, Stance }
import ./strokes { Paint, Rung, Stroke, Sweep }

// Routes and widths are in a drawing's own units, and `stance` puts them on the paper.
pub data Sketch { stance: Stance = Stance {}, sweeps: List<Sweep> = [] }

// The strokes that a drawing comes to.
pub fn strokes_of(draw: fn(edit Sketch)) -> List<Stroke> {
  var sketch = Sketch {}
  draw(edit sketch)
  strokes.cut(sketch.sweeps)
}

// Draws something, and then its mirror image.
pub fn Sketch.on_both_sides(edit self, draw: fn(edit Sketch)) {
  for _ in 0..2 {
    draw(edit self)
    @stance.facing = -@stance.facing
  }
}

// How the pressure changes along a sweep.
pub type Touch = tapered | even | leafy | round

fn Touch.pressure(self, t: F32) -> F32 {
  arch = max(4 * t * (1 - t), 0)
  match self {
    :tapered => (0.45 + 0.75 * smoothstep(0, 0.12, t)) * (1 - 0.8 * t * t)
    :even => 0.8 + 0.2 * smoothstep(0, 0.2, arch)
    :leafy => arch.pow(0.8) * (1.25 - 0.5 * t)
    :round => arch.sqrt()
  }
}

// ## Lines

// One sweep with any paint.
pub fn Sketch.sweep(edit self, route: [Vec2], width: F32, touch: Touch, paint: Paint) {
  placed = route.map(point => @stance.place(point))
  pieces = pieces_for(routes.length(placed))
  points = routes.divided(placed, pieces)
  rungs = List.filled_by(pieces + 1, k => {
    heading = (points[min(k + 1, pieces)] - points[max(k - 1, 0)]).normalize_or_zero()
    tremor = noise(points[k] * 0.045 + F32(@sweeps.size)) - 0.5
    pressure = touch.pressure(F32(k) / F32(pieces)) * (1 + tremor * unsteadiness(touch))
    Rung {
      center: points[k],
      reach: heading.perpendicular() * (width * @stance.scale * pressure / 2),
    }
  })

  @add(rungs, paint)
}

table unsteadiness(touch: Touch) -> F32 {
  :tapered => 0.9
  else     => 0.25
}

// A fine black line. It's about as wide on a teacup as on a mountain.
pub fn Sketch.ink(edit self, route: [Vec2], weight: F32 = 1) {
  width = weight * 2.3 / @stance.scale.pow(0.65)
  @sweep(route, width, :tapered, Paint { color: sumi, dryness: 0.3 })
}

// A line that's pressed down and then lifted away.
pub fn Sketch.brush(edit self, route: [Vec2], width: F32, color: Rgb, strength: F32 = 0.95) {
  @sweep(route, width, :tapered, Paint { color, strength, dryness: 0.45 })
}

// A line of even width, for a beam or a stripe.
pub fn Sketch.bar(edit self, route: [Vec2], width: F32, color: Rgb) {
  @sweep(route, width, :even, Paint { color, fade: 0.12, cover: 0.8, dryness: 0.3 })
}

// A mark that's pointed at both ends.
pub fn Sketch.petal(edit self, route: [Vec2], width: F32, color: Rgb) {
  @sweep(route, width, :leafy, Paint { color, fade: 0.25, cover: 0.7, dryness: 0.1 })
}

pub fn Sketch.dot(edit self, x: F32, y: F32, radius: F32, color: Rgb) {
  @flood(routes.circle(x, y, radius), Paint { color, strength: 1 })
}

// A wet, thin mark with no edge, for a blush, a shadow or a bank of mist.
pub fn Sketch.haze(edit self, route: [Vec2], width: F32, color: Rgb, strength: F32) {
  @sweep(route, width, :even, Paint { color, strength, bleed: 1 })
}

// ## Areas
// The brush lands at an outline's first point, and spreads to both sides as it goes half way round.
// So begin a long or bent shape at one of its ends.

// Colors an area, hiding what's behind it.
pub fn Sketch.fill(edit self, outline: [Vec2], color: Rgb) {
  @flood(outline, Paint { color, strength: 1, fade: 0.26, cover: 1 })
}

// Colors an area and inks its edge, in two lines.
pub fn Sketch.form(edit self, outline: [Vec2], color: Rgb) {
  @fill(outline, color)
  (left, right) = sides(outline, 48)
  @ink(left)
  @ink(right.reversed(), weight: 0.85)
}

// Tints an area, and lets what's behind it show.
pub fn Sketch.wash(edit self, outline: [Vec2], color: Rgb, strength: F32) {
  @flood(outline, Paint { color, strength, fade: 0.3, dryness: 0.1 })
}

fn Sketch.flood(edit self, outline: [Vec2], paint: Paint) {
  (left, right) = sides(outline, 48)
  @band(right, left, paint)
}

// Paints all that lies between two routes that run the same way.
pub fn Sketch.band(edit self, first: [Vec2], second: [Vec2], paint: Paint) {
  pieces = pieces_for(routes.length(first) * @stance.scale) + 2
  (near, far) = (routes.divided(first, pieces), routes.divided(second, pieces))
  rungs = List.filled_by(pieces + 1, k => {
    (from, to) = (@stance.place(near[k]), @stance.place(far[k]))
    Rung { center: from.mix(to, 0.5), reach: (to - from) / 2 }
  })

  @add(rungs, paint)
}

// The two ways from an outline's first point to the one half way round.
fn sides(outline: [Vec2], pieces: Int) -> (Route, Route) {
  var closed: Route = outline
  closed.push(outline[0])
  points = routes.divided(closed, 2 * pieces)
  (points[..=pieces], points[pieces..].reversed())
}

// Short sweeps bend more sharply than long ones, so they get more pieces for their length.
fn pieces_for(length: F32) -> Int { (length.sqrt() * 2).to_int_clamped(4, 80) }

fn Sketch.add(edit self, take rungs: List<Rung>, paint: Paint) {
  for k in 1..rungs.size {
    rungs[k].along = rungs[k - 1].along + (rungs[k].center - rungs[k - 1].center).length()
    rungs[k].spent = F32(k) / F32(rungs.size - 1)
  }

  @sweeps.push(Sweep { rungs, paint: Paint { ..paint, grain: random(@sweeps.size) * 90 } })
}
