// A slow, plain model of what the GPU draws, for tests that have to look at hundreds of pictures.
// It leaves out the paper's grain and the bristles' streaks. page_tests/picture.tests compares
// the two.
import shading { Rgb, Vec2, direction, mix, saturate, smoothstep, vec2 }
import ../pigments
import ../strokes { Stroke }

pub fn difference(a: Rgb, b: Rgb) -> F32 { (a - b).opaque().xyz().max_abs_component() }

// Points that are spread evenly over a circle, from its center outward.
pub fn points_near(center: Vec2, radius: F32, count: Size = 40) -> List<Vec2> {
  List.filled_by(
    count,
    k => center + direction(F32(k) * 2.4) * (radius * (F32(k) / F32(count)).sqrt()),
  )
}

// Leaves out any glow or mist. Like all of this model, it doesn't ask the program which those are.
pub fn solid(all: [Stroke]) -> List<Stroke> { all.filter(stroke => stroke.paint.bleed == 0) }

// The strokes that might come within `radius` of a point.
pub fn near(all: [Stroke], point: Vec2, radius: F32) -> List<Stroke> {
  all.filter(stroke => {
    half_size = (stroke.to.center - stroke.from.center).abs() / 2
      + stroke.from.reach.abs().max(stroke.to.reach.abs())
    beyond = (point - stroke.center()).abs() - half_size
    max(beyond.x, beyond.y) < radius
  })
}

// The color at a point, once these strokes have been laid in order.
pub fn color_at(all: [Stroke], point: Vec2, under: Rgb = pigments.paper) -> Rgb {
  var color = under
  for stroke in all {
    side = across(stroke, point) else continue
    paint = stroke.paint
    density = saturate(paint.strength * (1 - paint.fade * smoothstep(-1, 1, side)))
    painted = color.mix(pigments.paper, paint.cover).mix(paint.color, density)
    inward = 1 - vec2(side, stroke.from.spent + stroke.to.spent - 1).length()
    color = color.mix(painted, mix(1, smoothstep(0, 0.75, inward), paint.bleed))
  }

  color
}

pub fn is_near_an_edge(all: [Stroke], point: Vec2) -> Bool {
  close = near(all, point, 2)
  [vec2(1.5, 0), vec2(0, 1.5), vec2(-1.5, 0), vec2(0, -1.5)].any(offset => {
    difference(color_at(close, point + offset), color_at(close, point)) > 0.1
  })
}

pub fn is_painted(all: [Stroke], point: Vec2) -> Bool {
  all.any(stroke => across(stroke, point) is not none)
}

// Where a point is, from -1 at a stroke's left edge to 1 at its right, or none if it's outside.
fn across(stroke: Stroke, point: Vec2) -> F32? {
  (from, to) = (stroke.from.center - point, stroke.to.center - point)
  (a, b) = (from - stroke.from.reach, from + stroke.from.reach)
  (c, d) = (to - stroke.to.reach, to + stroke.to.reach)
  if not surrounds_zero(a, b, c) and not surrounds_zero(b, c, d) { return none }
  reach = stroke.from.reach.mix(stroke.to.reach, 0.5)
  ((point - stroke.center()).dot(reach) / max(reach.length_squared(), 1e-6)).clamp(-1, 1)
}

fn surrounds_zero(a: Vec2, b: Vec2, c: Vec2) -> Bool {
  (ab, bc, ca) = (a.cross(b), b.cross(c), c.cross(a))
  ab + bc + ca != 0 and ((ab >= 0 and bc >= 0 and ca >= 0) or (ab <= 0 and bc <= 0 and ca <= 0))
}
