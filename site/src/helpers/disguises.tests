// Helpers for tests of one disguise: to put him in it, and to measure the tail that he shows.
import shading { Rgb, Vec2, vec2 }
import ./eye
import ../likeness { Likeness }
import ../pigments { fur, sumi, umber }
import ../routes { Stance }
import ../shapes { Shape }
import ../strokes { Stroke }
import ../tanuki { Tanuki }

pub const tail_count = 200

// A shape at the size that it has in an inn.
pub fn in_its_niche(shape: Shape, facing: F32 = 1, at: Vec2 = Vec2.zero()) -> Likeness {
  Likeness(shape, Stance { at, scale: shape.niche.scale, facing })
}

// He has just landed after learning from this many finds, and his tail is about to quiver.
pub fn landed_as(disguise: Likeness, lessons: Size) -> Tanuki {
  var tanuki = Tanuki(disguise)
  tanuki.blow_into(disguise, Vec2.zero(), lessons: lessons)
  tanuki.step(5)
  tanuki
}

pub fn is_like_fur(color: Rgb) -> Bool {
  [fur, umber, sumi].any(own => eye.difference(color, own) < 0.2)
}

// Where his tail comes out from behind him, and where its fur ends.
fn ends_showing(him: [Stroke], disguise: Likeness) -> (Vec2, Vec2) {
  furry = him[..tail_count].filter(stroke => is_like_fur(stroke.paint.color))
  body = eye.solid(eye.near(him[tail_count..], disguise.rump.at, 60))
  line = routes.divided([disguise.rump.at, disguise.rump.place(vec2(37, -20) * 1.2)], 300)
  start = line.first_where(point => not eye.is_painted(body, point)) else panic("it's all covered")
  end = line.last_where(point => eye.is_painted(furry, point)) else panic("he has no tail")
  (start, end)
}

pub fn ends_of_whole_tail(disguise: Likeness) -> (Vec2, Vec2) {
  ends_showing(landed_as(disguise, 0).strokes(), disguise)
}

// The length of tail that he shows at rest, as a share of what an untaught tanuki's would be.
pub fn share_drawn(take tanuki: Tanuki, disguise: Likeness) -> F32 {
  // At the very moment of a fright, it hasn't swung either way.
  tanuki.startle()
  (start, end) = ends_showing(tanuki.strokes(), disguise)
  (whole_start, whole_end) = ends_of_whole_tail(disguise)
  (end - start).length() / (whole_end - whole_start).length()
}
