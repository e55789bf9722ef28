// A shape as the tanuki does it, round belly and all. The painter copies the very same likeness.
import shading { Vec2, vec2 }
import ./belly { Belly }
import ./repertoire
import ./routes { Stance }
import ./shapes { Shape }
import ./sketch { Sketch }
import ./strokes { Stroke, Sweep }

// `rump` is where his tail sticks out.
pub data Likeness { sweeps: List<Sweep>, belly: Belly, rump: Stance }

pub fn Likeness.new(shape: Shape, stance: Stance) -> Likeness {
  Likeness.drawn(stance, (edit sketch) => repertoire.paint(edit sketch, shape))
}

pub fn Likeness.drawn(stance: Stance, draw: fn(edit Sketch) -> Belly) -> Likeness {
  var sketch = Sketch { stance }
  drawn_belly = draw(edit sketch)
  drawn_belly.round_out(edit sketch)
  belly = drawn_belly.placed(stance)

  // The tail changes size less than he does, so it can be seen on a teacup and missed on a pine.
  at = rear_edge(strokes.cut(sketch.sweeps), belly, stance.facing)
  rump = Stance { at, scale: 0.85 * stance.scale.pow(0.4), facing: stance.facing }
  Likeness { sweeps: sketch.sweeps, belly, rump }
}

pub fn Likeness.strokes(self) -> List<Stroke> { strokes.cut(@sweeps) }

// Walks sideways from low in the belly until the paint runs out.
fn rear_edge(body: [Stroke], belly: Belly, facing: F32) -> Vec2 {
  var at = belly.center + vec2(0, belly.radius * 0.4)
  while strokes.hide(body, at) { at.x += 2 * facing }
  at - vec2(3 * facing, 0)
}
