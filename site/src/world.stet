// The whole painting, as it goes from moment to moment.
import ./dice { Dice }
import ./hills
import ./painter { Painter }
import ./sketch { Sketch }
import ./strokes { Stroke }

pub type World { pub readonly painter: Painter }

pub fn World.new(seed: Int) -> World {
  var painter = Painter(), sketch = Sketch {}, dice = Dice(seed, :scenery)
  hills.paint_sky(edit sketch, edit dice)
  hills.paint_hills(edit sketch, edit dice)
  painter.begin(strokes.cut(sketch.sweeps), :dries, 2)
  World { painter }
}

pub fn World.step(edit self, seconds: F32) { _ = @painter.step(seconds) }

// All that isn't finished paint, from back to front.
pub fn World.moving_strokes(self) -> List<Stroke> { @painter.wet() + @painter.brush.strokes() }
