// All that's painted before anyone moves in, in the order that it's painted.
import ./building
import ./dice { Dice }
import ./garden
import ./hills
import ./inn { Inn }
import ./sketch { Sketch }
import ./strokes { Stroke }

pub fn paint(seed: Int, house: Inn) -> List<Stroke> {
  var sketch = Sketch {}, dice = Dice(seed, :scenery)
  hills.paint_sky(edit sketch, edit dice)

  // The brush lays strokes at a steady rate, so cutting the sky finely slows its few long sweeps.
  sky = strokes.cut_exactly(replace(edit sketch.sweeps, []), 4000)
  hills.paint_hills(edit sketch, edit dice)
  garden.paint_ground(edit sketch, edit dice)
  building.paint(edit sketch, edit dice, house)
  garden.paint_foreground(edit sketch, edit dice)
  garden.paint_bough(edit sketch, edit dice)
  sky + strokes.cut(sketch.sweeps)
}
