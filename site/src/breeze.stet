// When nobody has sneezed for a while, a breeze carries a wisp of pollen from the bough to a guest.
import shading { vec2 }
import ./dice { Dice }
import ./guest { Guest }
import ./pollen { Pollen }
import ./shapes { Force }
import ./tale { Tale }

const source = vec2(1630, 110)
const grains_in_wisp = 60
const grains_a_second = 50

// The seconds from a sneeze to the next wisp.
const lull: F32 = 9

// The first few wisps go to each size of sneeze in turn.
const opening: [Force; _] = [:sniffle, :roar, :squeak, :honk, :roar]

data Wisp { guest: Size, grains_left: F32 = grains_in_wisp }

pub type Breeze { wait: F32, wisp: Wisp? = none }

pub fn Breeze.new() -> Breeze { Breeze { wait: 0 } }

pub fn Breeze.rise(edit self) { @wait = 0 }

pub fn Breeze.drop(edit self) { self = Breeze { wait: lull } }

pub fn Breeze.step(
  edit self,
  seconds: F32,
  edit dice: Dice,
  edit air: Pollen,
  guests: [Guest],
  story: Tale,
) {
  claim air.has_none_of_yours() or not (old air).has_none_of_yours()

  @wait -= seconds
  if @wait <= 0 {
    force = force_wanted(edit dice, story)
    candidates =
      List.filled_by(guests.size, k => k).filter(k => guests[k].actor.character.force == force)

    // If this wisp comes to nothing, there will be another.
    self = Breeze { wait: 2 * lull, wisp: Wisp { guest: dice.pick(candidates) } }
  }

  edit wisp = @wisp else return
  before = wisp.grains_left.to_int_clamped(0, grains_in_wisp)
  wisp.grains_left -= seconds * grains_a_second
  for _ in wisp.grains_left.to_int_clamped(0, grains_in_wisp)..before {
    air.shed(edit dice, source + dice.offset(40, 40), vec2(-120, 0), bound_for: wisp.guest)
  }
}

// The more places are left for a size of sneeze, the likelier it is, so that all run out together.
fn force_wanted(edit dice: Dice, story: Tale) -> Force {
  if opening.get(story.shed.size) is some(force) { return force }
  free = List.filled_by(story.to_furnish, place => place).filter(place => story.is_free(place))
  if free.is_empty() {
    dice.pick(Force.all)
  } else {
    story.roles[dice.pick(free)].usual.niche.force
  }
}
