// The painter's brush, which is itself drawn in strokes.
import shading { Rgb, Vec2, direction, mix, saturate, vec2 }
import ./pigments { cedar, cream, straw, sumi, umber }
import ./routes { Stance, curve, line, turned }
import ./sheet
import ./sketch { Sketch }
import ./strokes { Stroke }

// Between jobs it waits here, off the paper.
pub const rest = vec2(1300, 1080)

// `lift` runs from 0 on the paper to 1 well above it, and `load` is the color in its tip.
pub data Brush { tip: Vec2 = vec2(700, 300), lift: F32 = 1, load: Rgb = sumi }

// Moves a share of the way to a goal.
pub fn Brush.glide(edit self, goal: Vec2, share: F32, lift: F32 = 0) {
  @tip = @tip.mix(goal, saturate(share))
  @lift = mix(@lift, lift, saturate(share))
}

pub fn Brush.strokes(self) -> List<Stroke> {
  if sheet.distance_outside(@tip) > 60 { return [] }

  // It's held from below and to the right, and its shadow meets its tip when it touches down.
  lean = 2.2 + @tip.x * 0.0002
  var sketch = Sketch { stance: Stance { at: @tip, turn: direction(lean + 0.4) } }
  sketch.haze(line(0, 0, 0, -330), 30, sumi, 0.16)

  sketch.stance = Stance { at: @tip + vec2(14, -34) * @lift, turn: direction(lean) }
  sketch.form(turned("6,-340 7,-200 7.5,-72"), straw)
  for node in [-150, -245] { sketch.bar(line(-8, F32(node), 8, F32(node)), 4, cedar) }
  sketch.form(turned("8,-62 11,-44 7,-19 0,0"), cream)
  sketch.fill(turned("9,-40 10,-33 7,-19 0,1"), @load)
  sketch.ink(curve("-3,-60 -4,-42 -1,-18"), weight: 0.4)
  sketch.form(turned("8.5,-80 9.5,-60"), umber)
  sketch.form(turned("6,-352 7,-338"), umber)
  strokes.cut(sketch.sweeps)
}
