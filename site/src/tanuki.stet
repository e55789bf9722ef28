// The tanuki's body: one set of strokes, which a sneeze blows from pose to pose.
import shading { Vec2, direction, exp, sin, smoothstep, vec2 }
import ./belly { Belly }
import ./flock { Leg, Sparrow }
import ./likeness { Likeness }
import ./rhythm { cycle, phase }
import ./routes { Stance }
import ./sheet
import ./sketch { Sketch }
import ./strokes { Stroke }
import ./taps
import ./true_form
import ./tuck { Tuck }

const stroke_count = 3000

// The first strokes are his tail's, which is all that they ever are.
const tail_count = 200

// In a flight, his strokes burst out, fall together as his true self, and burst again to land.
// These are the times of that, in seconds.
const first_leg: F32 = 1.65
const unmasked_until: F32 = 2.45
const second_leg: F32 = 1.6
const straggling: F32 = 0.9

// It ends a moment after the last stroke has come to rest.
const flight_seconds = unmasked_until + straggling + second_leg + 0.05

// The next sneeze waits this long after he's painted or lands, so that every disguise is seen.
const settling: F32 = 2

// By this long after he lands, his tail's quiver is far smaller than a pixel.
const quivering: F32 = 4

// Where each stroke lies in one disguise.
pub type Pose { body: List<Stroke>, rump: Stance, belly: Belly, pub readonly tuck: Tuck }
  claim @body.size == stroke_count - tail_count

fn Pose.new(likeness: Likeness, lessons: Size = 0) -> Pose {
  body = strokes.cut_exactly(likeness.sweeps, stroke_count - tail_count)
  Pose {
    body,
    rump: likeness.rump,
    belly: likeness.belly,
    tuck: Tuck(lessons, body, likeness.rump),
  }
}

// The pose is this likeness, cut into as many strokes as his body has.
pub spec fn Pose.shows(self, likeness: Likeness) -> Bool {
  opaque

  likeness.sweeps.size >= 1
    and identical(@body, strokes.cut_exactly(likeness.sweeps, 2800))
    and identical(@rump, likeness.rump)
    and identical(@belly, likeness.belly)
}

type Flight { from: List<Stroke>, start: Vec2, gust: Vec2, age: F32 = 0 }
  claim @from.size == stroke_count

// Each of his strokes, as it lies in his true form and as it flies.
pub data Hair { stroke: Stroke, sparrow: Sparrow }

pub type Tanuki {
  pub readonly coat: List<Hair>,
  tail: List<Stroke>,
  pub readonly pose: Pose,
  flight: Flight? = none,
  pub readonly since_landing: F32 = 0,
  since_fright: F64 = settling,
}
  claim @coat.size == stroke_count and @tail.size == tail_count
  claim if @flight is not none { @since_landing == 0 }
  // His tail has the paint of his coat's first strokes, and each stroke has its own for flying.
  claim every k in 0..tail_count { identical(@tail[k].paint, @coat[k].stroke.paint) }
  claim every hair in @coat {
    identical(hair.sparrow.plumage.color, hair.stroke.paint.color)
  }
  claim every method { identical(@coat, old @coat) and identical(@tail, old @tail) }

pub fn Tanuki.new(disguise: Likeness) -> Tanuki {
  claim result.pose.shows(disguise) and result.pose.tuck.lessons == 0

  var sketch = Sketch {}
  true_form.paint_tail(edit sketch)
  tail = strokes.cut_exactly(sketch.sweeps, tail_count)

  centered = Stance { at: vec2(0, 85), scale: 1.8 }
  himself = Pose(Likeness.drawn(centered, (edit own) => true_form.paint(edit own)))
  whole_tail = strokes.placed(tail, Stance { ..himself.rump, scale: 1.9 })
  fur = whole_tail + himself.body
  coat =
    List.filled_by(stroke_count, k => Hair { stroke: fur[k], sparrow: Sparrow(k, fur[k].paint) })
  Tanuki { coat, tail, pose: Pose(disguise) }
}

pub fn Tanuki.is_flying(self) -> Bool { @flight is not none }

pub fn Tanuki.is_settled(self) -> Bool { @since_landing >= settling }

pub fn Tanuki.has_stopped_quivering(self) -> Bool { @since_landing >= quivering }

// Whether he's in the air, and none of his strokes has begun to settle.
pub fn Tanuki.is_bursting(self) -> Bool {
  @flight is some(flight) and flight.age < unmasked_until + 1
}

// Where he sits, or where he's going to land.
pub fn Tanuki.belly(self) -> Belly { @pose.belly }

// Whether a tap of any kind is on him, or nearly. None is while he's in the air.
pub fn Tanuki.is_touched(self, point: Vec2) -> Bool {
  not @is_flying() and taps.touches(point, @strokes())
}

// Whether a finger's tap is less than `reach` from him.
pub fn Tanuki.is_reached(self, point: Vec2, reach: F32) -> Bool {
  not @is_flying() and taps.reaches(point, reach, @strokes())
}

pub spec fn Tanuki.is_at_most_startled(self, before: Tanuki) -> Bool {
  identical(self, Tanuki { ..before, since_fright: @since_fright })
}

// He keeps his shape, but his tail gives him away.
pub fn Tanuki.startle(edit self) {
  claim @is_at_most_startled(old self)

  @since_fright = 0
}

pub fn Tanuki.blow_into(edit self, disguise: Likeness, gust: Vec2, lessons: Size = 0) {
  claim @pose.shows(disguise) and @pose.tuck.lessons == lessons

  // The flight starts from just the strokes that he was drawn with.
  claim @flight is some(flight) and flight.age == 0 and identical(flight.from, (old self).strokes())

  @flight = Flight { from: @strokes(), start: @pose.belly.center, gust }
  @pose = Pose(disguise, lessons: lessons)
  (@since_landing, @since_fright) = (0, 0)
}

pub fn Tanuki.step(edit self, seconds: F32) {
  claim identical(@pose, old @pose)
  claim if (old self).is_flying() {
    @since_landing == 0
  } else {
    not @is_flying() and identical(@since_landing, old @since_landing + seconds)
  }

  // A flight isn't cut short before its last stroke has come to rest.
  claim if old @flight is some(flown) and flown.age + seconds < 4.96 { @flight is not none }

  if edit @flight is some(flight) {
    flight.age += seconds
    if flight.age >= flight_seconds { @flight = none }
  } else {
    @since_landing += seconds
    @since_fright += seconds
  }
}

// A stroke keeps its number for life. It leaves from just where it lay, becomes the hair of his
// coat that has that number, and comes to rest in that number's place in the new pose.
pub fn Tanuki.strokes(self) -> List<Stroke> {
  claim result.size == 3000
  claim if @flight is some(flight) and flight.age == 0 {
    every k in 0..3000 { identical(result[k], flight.from[k]) }
  }

  claim if @flight is some(flight) and 2.05 <= flight.age <= 2.4 {
    spec tumbling = flight.stance_in_midair(@pose.belly.center)
    every k in 0..3000 { identical(result[k], @coat[k].stroke.placed(tumbling)) }
  }

  claim if @flight is some(flight) and 4.96 <= flight.age <= 5 { @is_resting_as(result) }
  claim if @flight is none { @is_resting_as(result) }

  tail = @tail.map(stroke => @pose.tuck.press(stroke))
  landed = strokes.placed(tail, @pose.rump.jointed(Vec2.zero(), angle: @wag())) + @pose.body
  flight = @flight else return landed
  tumbling = flight.stance_in_midair(@pose.belly.center)
  bursting = Leg { gust: flight.gust, spread: 170 + flight.gust.length() * 0.8, time: flight.age }
  landing = Leg { gust: vec2(0, -40), spread: 200, time: flight.age }
  List.filled_by(stroke_count, k => {
    (sparrow, own) = (@coat[k].sparrow, @coat[k].stroke.placed(tumbling))
    if flight.age < unmasked_until {
      progress = flight.age / (first_leg + sparrow.laziness * 0.35)
      sparrow.between(flight.from[k], own, progress, bursting)
    } else {
      progress = (flight.age - unmasked_until - delay(k, sparrow)) / second_leg
      sparrow.between(own, landed[k], progress, landing)
    }
  })
}

// His own tail comes first, tucked in at the pose's rump, and then the pose's body.
spec fn Tanuki.is_resting_as(self, drawn: [Stroke]) -> Bool {
  wagging = @pose.rump.jointed(Vec2.zero(), angle: @wag())
  drawn.size == 3000
    and every k in 0..200 {
      identical(drawn[k], @pose.tuck.press(@tail[k]).placed(wagging))
    }
    and every k in 200..3000 { identical(drawn[k], @pose.body[k - 200]) }
}

// The tail always arrives last, which is why there's no room left for it.
fn delay(number: Size, sparrow: Sparrow) -> F32 {
  share = if number < tail_count { 0.85 + sparrow.laziness * 0.15 } else { sparrow.laziness * 0.75 }
  share * straggling
}

// His tail quivers after a fright, and he can't help twitching it now and then.
fn Tanuki.wag(self) -> F32 {
  twitch = smoothstep(0.07, 0, (cycle(@since_fright / 7) - 0.9).abs())
  sin(phase(@since_fright * 14)) * (exp(F32(@since_fright) * -1.8) * 0.7 + twitch * 0.25)
}

// He tumbles through a point above the middle of his journey, well inside the paper's edges.
fn Flight.stance_in_midair(self, end: Vec2) -> Stance {
  top = (@start.mix(end, 0.5) - vec2(0, 190)).max(vec2(200, 170)).min(sheet.size - 200)
  drift = (@age - 2.1) * (if end.x < @start.x { -1 } else { 1 })
  Stance { at: top + vec2(drift * 60, drift * drift * 30), turn: direction(drift * 0.7) }
}
