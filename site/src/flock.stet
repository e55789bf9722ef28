// How one of his strokes flies from one resting place to the next, as a sparrow.
import math { pi, tau }
import shading { Vec2, direction, random, sin, smoothstep, vec2 }
import ./strokes { Paint, Stroke }

// The sparrows keep to this many streams, each of which wheels its own way.
const stream_count = 5

// What's a stroke's own for life. Whatever color it has been pretending to be, it flies in its
// `plumage`, which is the color that it has in his fur.
pub data Sparrow { plumage: Paint, wingspan: F32, stream: F32, station: Vec2, laziness: F32 }
  where 0 <= laziness <= 1

pub fn Sparrow.new(number: Int, fur: Paint) -> Sparrow {
  claim identical(result.plumage.color, fur.color)

  wandering = random(4 * number + 2)
  Sparrow {
    plumage: Paint { color: fur.color, grain: random(number) * 90 },
    wingspan: 2.6 + random(4 * number).powi(8) * 11,
    stream: F32(number % stream_count) / stream_count,
    station: direction(random(4 * number + 1) * tau)
      * (wandering.sqrt() * 0.2 + wandering.powi(9) * 0.5),
    laziness: random(4 * number + 3),
  }
}

// What the whole flock shares on one leg of a flight. `gust` blows it off course, and `spread` is
// how widely it scatters.
pub data Leg { gust: Vec2, spread: F32, time: F32 }

// The stroke when it's `progress` of the way from one resting place to the next.
pub fn Sparrow.between(self, from: Stroke, to: Stroke, progress: F32, leg: Leg) -> Stroke {
  claim if progress <= 0 { identical(result, from) }
  claim if progress >= 1 { identical(result, to) }

  if progress <= 0 { return from }
  if progress >= 1 { return to }
  at = @position(from.center(), to.center(), progress, leg)
  ahead = @position(from.center(), to.center(), min(progress + 0.01, 1), leg) - at

  // It banks into its course, but keeps the right way up.
  bank =
    vec2(ahead.x.abs() + ahead.length() * 1.5 + 1e-6, ahead.y * ahead.x.sign()).normalize_or_zero()
  flap = sin(leg.time * 26 + @plumage.grain) * 0.45 - 0.55
  bird = Stroke.dab(at, bank * @wingspan, 0.9 + @wingspan * 0.4, @plumage, flap: flap)
  looseness = smoothstep(0, 0.03, progress) * smoothstep(1, 0.93, progress)
  if looseness >= 1 { return bird }
  resting = (if progress < 0.5 { from } else { to }).moved_to(at)
  resting + (bird - resting) * looseness
}

fn Sparrow.position(self, from: Vec2, to: Vec2, progress: F32, leg: Leg) -> Vec2 {
  // It bolts at the start, and settles gently at the end.
  startled = sin(pi * (1 - (1 - progress) * (1 - progress)))
  wheeling = direction(@stream * tau + progress * 3.5 + @laziness * 1.2) * (0.3 + @laziness * 0.9)
  detour = leg.gust * (0.4 + @laziness) + (wheeling * vec2(1, 0.7) + @station) * leg.spread
  from.mix(to, smoothstep(0, 1, progress)) + detour * startled
}
