// The whole painting, as it goes from moment to moment.
import ./building
import ./dice { Dice }
import ./garden
import ./hills
import ./inn { Inn }
import ./painter { Painter }
import ./sketch { Sketch }
import ./strokes { Stroke }

pub type World { pub readonly painter: Painter }

pub fn World.new(seed: Int) -> World {
  var painter = Painter(), sketch = Sketch {}, dice = Dice(seed, :scenery)
  hills.paint_sky(edit sketch, edit dice)
  hills.paint_hills(edit sketch, edit dice)
  garden.paint_ground(edit sketch, edit dice)
  building.paint(edit sketch, edit dice, Inn(seed))
  garden.paint_foreground(edit sketch, edit dice)
  garden.paint_bough(edit sketch, edit dice)
  painter.begin(strokes.cut(sketch.sweeps), :dries, 10)
  World { painter }
}

pub fn World.step(edit self, seconds: F32) { _ = @painter.step(seconds) }

// All that isn't finished paint, from back to front.
pub fn World.moving_strokes(self) -> List<Stroke> { @painter.wet() + @painter.brush.strokes() }
