// When nobody has sneezed for a while, a breeze carries a wisp of pollen from the bough to a guest.
//
// The breeze wastes no sneeze: it never sends him to a hideout while another place is still to be
// furnished. Only your pollen may do that. Tale.would_waste says which sizes would, and then:
//
// 1. Every grain says whose it is, from Pollen.shed_yours or Pollen.shed_on_breeze.
// 2. Guest.inhale keeps count of how much of a tickle is yours.
// 3. At each step, before anyone sneezes, `spare_noses` takes the breeze's part out of any nose
//    whose sneeze would be wasted. So a nose like that stays full only if the sneeze is yours.
//
// World.sneeze has to prove `may_sneeze`, and World claims the rule as `is_left_to_the_breeze`.
import shading { vec2 }
import ./dice { Dice }
import ./guest { Guest, are_untouched, grains_to_sneeze }
import ./pollen { Pollen }
import ./shapes { Force }
import ./tale { Tale }

const source = vec2(1630, 110)
const grains_in_wisp = 60
const grains_a_second = 50

// The seconds from a sneeze to the next wisp.
const lull: F32 = 9

// The first few wisps go to each size of sneeze in turn.
const opening: [Force; _] = [:sniffle, :roar, :squeak, :honk, :roar]

data Wisp { guest: Size, grains_left: F32 = grains_in_wisp }

pub type Breeze { wait: F32, wisp: Wisp? = none }

pub fn Breeze.new() -> Breeze { Breeze { wait: 0 } }

pub fn Breeze.rise(edit self) { @wait = 0 }

pub fn Breeze.drop(edit self) { self = Breeze { wait: lull } }

pub fn Breeze.step(
  edit self,
  seconds: F32,
  edit dice: Dice,
  edit air: Pollen,
  guests: [Guest],
  story: Tale,
) {
  claim air.has_none_of_yours() or not (old air).has_none_of_yours()

  @wait -= seconds
  if @wait <= 0 {
    force = force_wanted(edit dice, story)
    candidates =
      List.filled_by(guests.size, k => k).filter(k => guests[k].actor.character.force == force)

    // If this wisp comes to nothing, there will be another.
    self = Breeze { wait: 2 * lull, wisp: Wisp { guest: dice.pick(candidates) } }
  }

  edit wisp = @wisp else return
  before = wisp.grains_left.to_int_clamped(0, grains_in_wisp)
  wisp.grains_left -= seconds * grains_a_second
  for _ in wisp.grains_left.to_int_clamped(0, grains_in_wisp)..before {
    air.shed_on_breeze(edit dice, source + dice.offset(40, 40), vec2(-120, 0), wisp.guest)
  }
}

// The more places are left for a size of sneeze, the likelier it is, so that all run out together.
fn force_wanted(edit dice: Dice, story: Tale) -> Force {
  if opening.get(story.shed.size) is some(force) { return force }
  free = List.filled_by(story.to_furnish, place => place).filter(place => story.is_free(place))
  if free.is_empty() {
    dice.pick(Force.all)
  } else {
    story.roles[dice.pick(free)].usual.niche.force
  }
}

// ## Wasting no sneeze

// Aiming well isn't enough, since a size can run out while a nose is filling, or once it's full.
pub fn spare_noses(edit guests: [Guest], story: Tale) {
  claim every one in guests {
    one.your_tickle == one.tickle or not story.would_waste(one.actor.character.force)
  }

  claim if are_untouched(old guests) { are_untouched(guests) }

  for edit guest in guests {
    if guest.your_tickle < guest.tickle and story.would_waste(guest.actor.character.force) {
      guest.shake_off_breeze()
    }
  }
}

// Only a sneeze that's all yours may be wasted.
pub spec fn may_sneeze(guest: Guest, story: Tale) -> Bool {
  guest.your_tickle == grains_to_sneeze or not story.would_waste(guest.actor.character.force)
}
