// Chance that a seed repeats.
import random { Rng }
import shading { Vec2, mix, vec2 }

// Each part of the world has dice of its own, so that a change to one leaves the others alone.
pub type Purpose = inn | cast | places | scenery | weather

pub type Dice { rng: Rng }

pub fn Dice.new(seed: Int, purpose: Purpose) -> Dice {
  Dice { rng: random.stream(seed, Int(purpose)) }
}

pub fn Dice.between(edit self, low: F32, high: F32) -> F32 { mix(low, high, F32(@rng.float())) }

pub fn Dice.below(edit self, limit: Int) -> Int { @rng.below(limit) }

// A point within this far of the origin, across and down.
pub fn Dice.offset(edit self, across: F32, down: F32) -> Vec2 {
  x = @between(-across, across)
  vec2(x, @between(-down, down))
}

// 1 or -1.
pub fn Dice.facing(edit self) -> F32 {
  if @rng.chance(0.5) { 1 } else { -1 }
}

pub fn Dice.pick<T: Copy>(edit self, items: [T]) -> T { items[@rng.below(items.size)] }

pub fn Dice.shuffled<T>(edit self, take items: List<T>) -> List<T> {
  @rng.shuffle(edit items)
  items
}
