// What's painted before anyone moves in, and the title that's painted last of all.
import shading { vec2 }
import ./building
import ./dice { Dice }
import ./garden
import ./hills
import ./inn { Inn }
import ./letters
import ./pigments { shell, sumi, vermilion }
import ./routes { Stance, box, lines, oval }
import ./sketch { Sketch }
import ./strokes { Stroke }

pub fn paint(seed: Int, house: Inn) -> List<Stroke> {
  var sketch = Sketch {}, dice = Dice(seed, :scenery)
  hills.paint_sky(edit sketch, edit dice)

  // The brush lays strokes at a steady rate, so cutting the sky finely slows its few long sweeps.
  sky = strokes.cut_exactly(replace(edit sketch.sweeps, []), 4000)
  hills.paint_hills(edit sketch, edit dice)
  garden.paint_ground(edit sketch, edit dice)
  building.paint(edit sketch, edit dice, house)
  garden.paint_foreground(edit sketch, edit dice)
  garden.paint_bough(edit sketch, edit dice)
  sky + strokes.cut(sketch.sweeps)
}

// "The Inn of Sneezes", over a seal that turns out to be a paw print.
pub fn signature() -> List<Stroke> {
  var sketch = Sketch { stance: Stance { at: vec2(20, 16), scale: 3.2 } }
  letters.write(edit sketch, "くしゃみの宿", vec2(0, 1), 1.05, sumi)
  sketch.stance = Stance { at: vec2(82, 176) }
  sketch.fill(box(-16, -16, 16, 16), vermilion)
  sketch.fill(oval(0, 6, 7, 5), shell)
  for toe in lines("-10,-2 -4,-8 4,-8 10,-2") { sketch.dot(toe.x, toe.y, 2.8, shell) }
  strokes.cut(sketch.sweeps)
}
