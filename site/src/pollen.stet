// Pollen, which drifts on the air until it fades or someone breathes it in.
import shading { Vec2, direction, noise, smoothstep, vec2 }
import ./dice { Dice }
import ./guest { Guest, are_untouched }
import ./pigments { gold, persimmon }
import ./strokes { Paint, Stroke }

pub const most_grains = 600

// A breath draws grains in from this far away.
const breath_reach: F32 = 75

// The eddies start over after this many seconds, long before an F32 gets too coarse to time them.
const eddy_seconds: F32 = 1000

// A grain that's `bound_for` a guest is carried to them by the wind, past everyone else. A sneeze
// can blow it loose, but it's still the breeze's. breeze.stet says why it matters whose it is.
pub data Grain {
  at: Vec2,
  velocity: Vec2,
  size: F32,
  seconds_left: F32,
  bound_for: Size?,
  is_yours: Bool,
}

pub type Pollen { pub readonly grains: List<Grain> = [], time: F32 = 0 }
  claim @grains.size <= most_grains

pub fn Pollen.new() -> Pollen { Pollen {} }

pub spec fn Pollen.has_none_of_yours(self) -> Bool {
  every grain in @grains { not grain.is_yours }
}

// A grain of yours drifts for a few seconds, and anyone may breathe it in.
pub fn Pollen.shed_yours(edit self, edit dice: Dice, from: Vec2) {
  (at, velocity, size) = scatter(edit dice, from, Vec2.zero())
  @add(Grain { at, velocity, size, seconds_left: 3 + size, bound_for: none, is_yours: true })
}

// One of the breeze's lasts long enough to cross the paper to its guest.
pub fn Pollen.shed_on_breeze(edit self, edit dice: Dice, from: Vec2, wind: Vec2, guest: Size) {
  (at, velocity, size) = scatter(edit dice, from, wind)
  @add(Grain { at, velocity, size, seconds_left: 14, bound_for: guest, is_yours: false })
}

// Returns a new grain's place, velocity and size.
fn scatter(edit dice: Dice, from: Vec2, wind: Vec2) -> (Vec2, Vec2, F32) {
  (way, size) = (dice.offset(1, 1), dice.between(1.5, 3))
  (from + way * 8, wind + way * 36, size)
}

fn Pollen.add(edit self, grain: Grain) {
  if @grains.size == most_grains { _ = @grains.remove(0) }
  @grains.push(grain)
}

pub fn Pollen.step(edit self, seconds: F32, edit guests: [Guest]) {
  claim if (old self).has_none_of_yours() and are_untouched(old guests) {
    @has_none_of_yours() and are_untouched(guests)
  }

  @time = (@time + seconds).floor_mod(eddy_seconds)
  noses = guests.map(guest => guest.nose())
  for edit grain in @grains {
    grain.velocity = grain.velocity.mix(grain.air(@time, noses), min(seconds * 2.5, 1))
    grain.at += grain.velocity * seconds
    grain.seconds_left -= seconds
    for k, nose in noses {
      if not grain.is_for(k) or (nose - grain.at).length() > 16 { continue }
      if guests[k].inhale(is_yours: grain.is_yours) or grain.bound_for is not none {
        grain.seconds_left = 0
      }
    }
  }

  @grains.retain(grain => grain.seconds_left > 0)
}

fn Grain.is_for(self, guest: Size) -> Bool { (@bound_for else guest) == guest }

// How the air is moving around this grain.
fn Grain.air(self, time: F32, noses: [Vec2]) -> Vec2 {
  eddy = direction(noise(@at * 0.006 + vec2(time * 0.2, @size * 0.2)) * 12)
  if @bound_for is some(k) {
    toward = noses[k] - @at
    meander = eddy * min(toward.length() / 500, 0.6)
    return (toward.normalize_or_zero() + meander) * min(60 + toward.length() * 1.1, 380)
  }

  var flow = eddy * 20 + vec2(-5, 9)
  for nose in noses {
    flow += (nose - @at).normalize_or_zero()
      * (smoothstep(breath_reach, 30, (nose - @at).length()) * 90)
  }

  flow
}

// A sneeze clears the air around it.
pub fn Pollen.blow_away(edit self, from: Vec2) {
  claim @has_none_of_yours() or not (old self).has_none_of_yours()

  for edit grain in @grains {
    away = grain.at - from
    if away.length() > 170 { continue }
    grain.velocity = away.normalize_or_zero() * 520
    (grain.bound_for, grain.seconds_left) = (none, min(grain.seconds_left, 1.5))
  }
}

pub fn Pollen.strokes(self) -> List<Stroke> {
  @grains.map(grain => {
    paint = Paint {
      color: gold.mix(persimmon, (3 - grain.size) * 0.4),
      strength: min(grain.seconds_left, 1.2),
    }

    span = grain.velocity.normalize_or_zero() * (grain.size * 1.2) + grain.velocity * 0.008
    Stroke.dab(grain.at, span, grain.size, paint)
  })
}
