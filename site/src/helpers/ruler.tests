// Distances on the paper, measured slowly and plainly. They check the program's own, so they must
// share no code with those.
import shading { Vec2, vec2 }
import ./eye
import ../strokes { Stroke }

pub fn is_at(point: Vec2?, x: F32, y: F32) -> Bool {
  point is some(at) and (at - vec2(x, y)).length() < 0.01
}

// Measures from the solid paint of some strokes.
pub type Ruler { paint: List<Stroke>, edges: List<Vec2> }

pub fn Ruler.new(drawn: [Stroke]) -> Ruler {
  paint = eye.solid(drawn)
  Ruler { paint, edges: edges_of(paint) }
}

// It may be up to half a unit too far.
pub fn Ruler.distance_to(self, point: Vec2) -> F32 {
  if eye.is_painted(@paint, point) { return 0 }
  @edges.map(edge => (edge - point).length()).min() else panic("there's no solid paint")
}

// Points along the sides of these strokes, at most a unit apart.
fn edges_of(paint: [Stroke]) -> List<Vec2> {
  var points = List<Vec2>()
  for stroke in paint {
    (from, to) = (stroke.from, stroke.to)
    corners = [
      from.center - from.reach,
      from.center + from.reach,
      to.center + to.reach,
      to.center - to.reach,
    ]
    for k, start in corners {
      end = corners[(k + 1) % 4]
      count = (end - start).length().to_int_clamped(0, 9999) + 1
      for step in 0..count { points.push(start.mix(end, F32(step) / F32(count))) }
    }
  }

  points
}
