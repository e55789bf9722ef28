// How he tucks his tail in, as he learns from being found. The part that shows is pressed toward
// the disguise, since sliding it in would push its root out of the far side of a thin one.
import shading { Vec2, vec2 }
import ./routes { Stance }
import ./strokes { Rung, Stroke }

// The way from the root to the tip, in the tail's drawing.
const heading = vec2(0.88, -0.475)

// How much of its length shows after he has learned from this many finds. It closes in on a half,
// since every disguise has to leave a bit of tail showing.
fn share_showing(lessons: Size) -> F32 {
  claim 0.5 <= result <= 1
  claim (result == 1) == (lessons == 0)

  finds = F32(lessons)
  0.5 + 6 / (12 + finds * (finds + 2))
}

pub proof fn more_finds_never_show_more(fewer: Size, more: Size) {
  claim if fewer <= more { share_showing(more) <= share_showing(fewer) }
}

// `lessons` counts the finds that he had learned from when he took a disguise, and `hidden_length`
// is how much of even a whole tail that disguise covers.
pub type Tuck { pub readonly lessons: Size, hidden_length: F32 }

pub fn Tuck.new(lessons: Size, body: [Stroke], rump: Stance) -> Tuck {
  var hidden_length: F32 = 0
  while strokes.have_solid_paint_at(body, rump.place(heading * hidden_length)) {
    hidden_length += 0.5
  }

  Tuck { lessons, hidden_length }
}

// Where a stroke of the tail's drawing goes.
pub fn Tuck.press(self, stroke: Stroke) -> Stroke {
  Stroke { ..stroke, from: @press_rung(stroke.from), to: @press_rung(stroke.to) }
}

fn Tuck.press_rung(self, rung: Rung) -> Rung {
  (left, right) = (@shift(rung.center - rung.reach), @shift(rung.center + rung.reach))
  Rung { ..rung, center: rung.center + (left + right) / 2, reach: rung.reach + (right - left) / 2 }
}

// The root stays where it's hidden, since it has too little rim to be seen against a post.
fn Tuck.shift(self, point: Vec2) -> Vec2 {
  showing = max(point.dot(heading) - @hidden_length, 0)
  heading * (showing * (share_showing(@lessons) - 1))
}
