// The whole painting, as it goes from moment to moment.
import ./cast
import ./guest { Guest }
import ./inn { Inn }
import ./painter { Painter }
import ./scenery
import ./strokes { Stroke }

// The first `arrived` of the guests have been painted.
pub type World {
  pub readonly painter: Painter,
  pub readonly guests: List<Guest>,
  arrived: Size = 0,
  subject: Subject? = :scenery,
}

// What the painter is working on.
type Subject = scenery | guest

pub fn World.new(seed: Int) -> World {
  house = Inn(seed)
  var painter = Painter()
  painter.begin(scenery.paint(seed, house), :dries, 9)
  World { painter, guests: cast.choose(seed, house).map(actor => Guest(actor)) }
}

pub fn World.step(edit self, seconds: F32) {
  if @painter.step(seconds) and @subject.take() == :guest { @arrived += 1 }
  if @painter.is_idle() and @guests.get(@arrived) is some(guest) {
    @painter.begin(guest.strokes(), :stays_wet, 0.6)
    @subject = :guest
  }

  for edit guest in @guests[..@arrived] { guest.step(seconds) }
}

// All that isn't finished paint, from back to front.
pub fn World.moving_strokes(self) -> List<Stroke> {
  @guests[..@arrived].flat_map(guest => guest.strokes()) + @painter.wet() + @painter.brush.strokes()
}
