// A stroke is the smallest piece of paint, and the only thing that the GPU draws. Strokes lie end
// to end to make a sweep, which is all that the brush lays down before it's lifted.
import shading { Rgb, Vec2 }
import ./routes { Stance }

pub data Paint {
  color: Rgb,
  // How much pigment there is, and how much of that is lost from the left edge to the right.
  strength: F32 = 0.95,
  fade: F32 = 0,
  // How far it hides older paint, even where it's thin.
  cover: F32 = 0,
  // A dry brush leaves streaks of bare paper, and a wet one bleeds at the edges.
  dryness: F32 = 0,
  bleed: F32 = 0,
  // This picks the pattern that the bristles make.
  grain: F32 = 0,
}

pub Paint is vector

// A cut across a sweep. `reach` goes from its center to its right edge, `along` is how far the
// brush has come, and `spent` runs from 0 to 1 as it empties.
pub data Rung { center: Vec2, reach: Vec2, along: F32 = 0, spent: F32 = 0 }
pub Rung is vector

// A stroke that's `loose` has pointed ends, since it isn't joined to others, and `flap` bends those
// ends like wings.
pub data Stroke { from: Rung, to: Rung, paint: Paint, loose: F32 = 0, flap: F32 = 0 }
pub Stroke is vector

// A loose stroke whose tip is `span` from its center.
pub fn Stroke.dab(center: Vec2, span: Vec2, width: F32, paint: Paint, flap: F32 = 0) -> Stroke {
  reach = span.normalize_or_zero().perpendicular() * width
  from = Rung { center: center - span, reach }
  to = Rung { center: center + span, reach, along: span.length() * 2, spent: 1 }
  Stroke { from, to, paint, loose: 1, flap }
}

pub fn Stroke.center(self) -> Vec2 { @from.center.mix(@to.center, 0.5) }

pub fn Stroke.placed(self, stance: Stance) -> Stroke {
  Stroke { ..self, from: @from.placed(stance), to: @to.placed(stance) }
}

pub fn Stroke.moved_to(self, center: Vec2) -> Stroke { @placed(Stance { at: center - @center() }) }

pub fn placed(strokes: [Stroke], stance: Stance) -> List<Stroke> {
  strokes.map(stroke => stroke.placed(stance))
}

fn Rung.placed(self, stance: Stance) -> Rung {
  Rung { ..self, center: stance.place(@center), reach: stance.aim(@reach) }
}

pub fn Stroke.thinned(self, amount: F32) -> Stroke {
  paint = Paint { ..@paint, strength: @paint.strength * amount, cover: @paint.cover * amount }
  Stroke { ..self, paint }
}

// ## Where the paint is
// taps.stet uses these to tell what a tap touches.

// Solid paint has an edge, unlike a glow, a shadow or a mist. It may still be thin.
pub fn Stroke.is_solid(self) -> Bool { @paint.bleed == 0 }

pub fn have_solid_paint_at(strokes: [Stroke], point: Vec2) -> Bool {
  strokes.any(stroke => stroke.is_solid() and stroke.contains(point))
}

// Opaque paint hides what's behind it.
pub fn have_opaque_paint_at(strokes: [Stroke], point: Vec2) -> Bool {
  strokes.any(stroke => stroke.paint.cover > 0.5 and stroke.contains(point))
}

// That's the line across the stroke, half way along it.
pub fn Stroke.distance_to_middle_rung(self, point: Vec2) -> F32 {
  (offset, reach) = (point - @center(), @from.reach.mix(@to.reach, 0.5))
  across = (offset.dot(reach) / max(reach.length_squared(), 1e-6)).clamp(-1, 1)
  (offset - reach * across).length()
}

// It's 0 inside the stroke.
pub fn Stroke.distance_to_nearest_part(self, point: Vec2) -> F32 {
  if @contains(point) { return 0 }
  corners = @corners_from(point)
  var nearest = corners[0].length()
  for k in 0..4 {
    (start, side) = (corners[k], corners[(k + 1) % 4] - corners[k])
    along = (-start.dot(side) / max(side.length_squared(), 1e-6)).clamp(0, 1)
    nearest = min(nearest, (start + side * along).length())
  }

  nearest
}

fn Stroke.corners_from(self, point: Vec2) -> [Vec2; 4] {
  (from, to) = (@from.center - point, @to.center - point)
  [from - @from.reach, from + @from.reach, to + @to.reach, to - @to.reach]
}

// A point is inside if a ray from it crosses the stroke's sides an odd number of times.
fn Stroke.contains(self, point: Vec2) -> Bool {
  corners = @corners_from(point)
  var is_inside = false
  for k in 0..4 {
    (a, b) = (corners[k], corners[(k + 1) % 4])
    if (a.y > 0) != (b.y > 0) and (a.cross(b) > 0) == (b.y > 0) { is_inside = not is_inside }
  }

  is_inside
}

// ## Sweeps

pub data Sweep { rungs: List<Rung>, paint: Paint } where rungs.size >= 2

fn Sweep.rung_at(self, fraction: F32) -> Rung {
  position = fraction * F32(@rungs.size - 1)
  k = position.to_int_clamped(0, @rungs.size - 2)
  @rungs[k] + (@rungs[k + 1] - @rungs[k]) * (position - F32(k))
}

fn Sweep.cut_into(self, count: Size) -> List<Stroke> {
  claim result.size == count

  List.filled_by(count, k => {
    (from, to) = (@rung_at(F32(k) / F32(count)), @rung_at(F32(k + 1) / F32(count)))
    Stroke { from, to, paint: @paint }
  })
}

// As few strokes as will draw these sweeps smoothly.
pub fn cut(sweeps: [Sweep]) -> List<Stroke> {
  sweeps.flat_map(sweep => sweep.cut_into(sweep.rungs.size - 1))
}

// Draws the sweeps with exactly `total` strokes, which each sweep shares in by its need.
pub fn cut_exactly(sweeps: [Sweep], total: Size) -> List<Stroke> {
  require sweeps.size >= 1
  claim result.size == total

  var strokes = List<Stroke>()
  var needs_left = sweeps.sum(sweep => sweep.rungs.size - 1)
  for sweep in sweeps {
    need = sweep.rungs.size - 1
    strokes.extend(sweep.cut_into((total - strokes.size) * need / needs_left))
    needs_left -= need
  }

  strokes
}
