// A shape as the tanuki does it, round belly and all. The painter copies the very same likeness.
import shading { Vec2, vec2 }
import ./belly { Belly }
import ./repertoire
import ./routes { Stance }
import ./shapes { Shape }
import ./sketch { Sketch }
import ./strokes { Stroke, Sweep }

// `rump` is where his tail sticks out.
pub data Likeness { sweeps: List<Sweep>, belly: Belly, rump: Stance }

pub fn Likeness.new(shape: Shape, stance: Stance) -> Likeness {
  Likeness.drawn(stance, (edit sketch) => repertoire.paint(edit sketch, shape))
}

pub fn Likeness.drawn(stance: Stance, draw: fn(edit Sketch) -> Belly) -> Likeness {
  var sketch = Sketch { stance }
  drawn_belly = draw(edit sketch)
  drawn_belly.round_out(edit sketch)
  belly = drawn_belly.placed(stance)

  // The tail changes size less than he does, so it can be seen on a teacup and missed on a pine.
  at = rear_edge(strokes.cut(sketch.sweeps), belly, stance)
  rump = Stance { at, scale: 0.76 * stance.scale.pow(0.4), facing: stance.facing }
  Likeness { sweeps: sketch.sweeps, belly, rump }
}

pub fn Likeness.strokes(self) -> List<Stroke> { strokes.cut(@sweeps) }

// Walks in from the side, level with the lower belly, until it's just inside the paint.
fn rear_edge(body: [Stroke], belly: Belly, stance: Stance) -> Vec2 {
  inside = belly.center + vec2(0, belly.radius * 0.4)
  walk = routes.divided([inside + stance.aim(vec2(60, 0)), inside], 60)
  edge = walk.first_where(point => strokes.have_opaque_paint_at(body, point))
    else panic("the belly is hollow")
  edge - vec2(3 * stance.facing, 0)
}
