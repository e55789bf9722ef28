// The rules of the tale: where a sneeze sends the tanuki, and what the painter copies.
// Places are only numbers here. plan.stet says where each one is on the paper.
import ./shapes { Force, Shape }

// What he turns into at one place. The spare is for when he arrives in the usual shape.
pub data Role { usual: Shape, spare: Shape } where usual != spare and usual.niche == spare.niche

pub data Thing { place: Size, shape: Shape }

// The places below `to_furnish` each get a copy. The rest are hideouts, which are never painted, so
// that he still has somewhere to go when the places of a size run out.
//
// `shed` has the disguises that he has left behind, oldest first. The first `painted` of them are
// finished copies, and the others are gaps that wait for the painter.
//
// `last_worn` has his latest shape in each place where he has been. He only returns to hideouts.
pub type Tale {
  pub readonly roles: List<Role>,
  pub readonly to_furnish: Size,
  pub readonly disguise: Thing,
  pub readonly shed: List<Thing> = [],
  pub readonly painted: Size = 0,
  last_worn: Map<Size, Shape>,
}
  claim @to_furnish + 2 <= @roles.size and @disguise.place < @roles.size
  claim has_hideouts_enough(@roles, @to_furnish)
  claim @painted <= @shed.size
  // He never sits on a copy or in a gap, and no two of those share a place.
  claim every thing in @shed { thing.place < @to_furnish and thing.place != @disguise.place }
  claim every later in 0..@shed.size {
    every earlier in 0..later { @shed[earlier].place != @shed[later].place }
  }
  // His shape is one that belongs where he is.
  claim @disguise.shape.niche == @roles[@disguise.place].usual.niche
  claim every place, shape in @last_worn {
    place < @roles.size and shape.niche == @roles[place].usual.niche
  }
  claim @last_worn.get(@disguise.place) == @disguise.shape
  // He's in a hideout only when he has been in every other place of its size.
  claim if @disguise.place >= @to_furnish {
    every place in 0..@to_furnish {
      if @roles[place].usual.niche.force == @disguise.shape.niche.force {
        @shed.any(thing => thing.place == place)
      }
    }
  }

// Each size has two, so that a sneeze can move him even if he's in one already.
fn has_hideouts_enough(roles: [Role], to_furnish: Size) -> Bool {
  require to_furnish <= roles.size

  Force.all.all(force => roles[to_furnish..].count(role => role.usual.niche.force == force) >= 2)
}

// He begins in the first place.
pub fn Tale.new(take roles: List<Role>, to_furnish: Size) -> Tale {
  require 1 <= to_furnish <= roles.size - 2 and has_hideouts_enough(roles, to_furnish)
  claim result.shed.is_empty() and not result.last_sneeze_was_wasted()

  disguise = Thing { place: 0, shape: roles[0].usual }
  var last_worn = Map<Size, Shape>()
  last_worn[disguise.place] = disguise.shape
  Tale { roles, to_furnish, disguise, last_worn }
}

pub fn Tale.is_free(self, place: Int) -> Bool {
  place != @disguise.place and not @shed.any(thing => thing.place == place)
}

// Blows him into a new shape somewhere else. Of the places that suit the sneeze equally well, he
// takes the one whose number is nearest to `luck`.
pub fn Tale.sneeze(edit self, force: Force, luck: Size = 0) {
  claim @disguise.place != old @disguise.place and @disguise.shape != old @disguise.shape
  claim if old @disguise.place < @to_furnish {
    @shed == old @shed + [old @disguise]
  } else {
    @shed == old @shed
  }

  claim @painted == old @painted and @roles == old @roles and @to_furnish == old @to_furnish

  // No finished copy is lost or changed, and he doesn't land on one.
  claim every k in 0..@painted {
    @shed[k] == (old @shed)[k] and @shed[k].place != @disguise.place
  }

  claim @suits_sneeze(old self, force)
  claim (old self).would_waste(force) or not @last_sneeze_was_wasted()

  // He never wears what he last wore there, and nothing that he wore elsewhere is forgotten.
  claim (old @last_worn).get(@disguise.place) != @disguise.shape
  claim every other, worn in old @last_worn {
    other == @disguise.place or @last_worn.get(other) == worn
  }

  place = @best_place(force, luck)
  role = if @last_worn.get(place) is some(worn) { role_after(worn) } else { @roles[place] }
  shape = if role.usual == @disguise.shape { role.spare } else { role.usual }
  if @disguise.place < @to_furnish { @shed.push(@disguise) }
  @disguise = Thing { place, shape }
  @last_worn[place] = shape
}

// A place that he has been in before moves on to its niche's next shape.
fn role_after(worn: Shape) -> Role {
  claim result.usual.niche == worn.niche and result.usual != worn and result.spare != worn

  Role { usual: worn.next_in_niche(), spare: worn.next_in_niche().next_in_niche() }
}

pub spec fn Tale.lists_what_he_left(self, before: Tale) -> Bool {
  left = before.disguise
  is_gap = @disguise != left and left.place < before.to_furnish
  if is_gap { @shed == before.shed + [left] } else { @shed == before.shed }
}

// His shape is the size of the sneeze. If a place of that size was still to be furnished, he isn't
// in a hideout.
pub spec fn Tale.suits_sneeze(self, before: Tale, force: Force) -> Bool {
  @disguise.shape.niche.force == force and every place in 0..before.to_furnish {
    if before.is_free(place) and before.roles[place].usual.niche.force == force {
      @disguise.place < before.to_furnish
    }
  }
}

// Whether a place of this size is still to be furnished, other than the one that he's in.
pub fn Tale.has_room_for(self, force: Force) -> Bool {
  for place in 0..@to_furnish {
    if @fits(place, force) { return true }
  }

  false
}

fn Tale.best_place(self, force: Force, luck: Size) -> Size {
  claim result < @roles.size and @fits(result, force)
  claim (result < @to_furnish) == @has_room_for(force)

  // He always has somewhere to go.
  claim never panics

  (start, end) = if @has_room_for(force) { (0, @to_furnish) } else { (@to_furnish, @roles.size) }
  var best: Size? = none
  for place in start..end {
    invariant best is not none or every earlier in start..place { not @fits(earlier, force) }

    if not @fits(place, force) { continue }
    if best is some(other) and (other - luck).abs() <= (place - luck).abs() { continue }
    best = place
  }

  best else panic("he's in two hideouts at once")
}

fn Tale.fits(self, place: Int, force: Force) -> Bool {
  require 0 <= place < @roles.size

  @roles[place].usual.niche.force == force and @is_free(place)
}

// The gap that has waited longest.
pub fn Tale.next_gap(self) -> Thing? { @shed.get(@painted) }

// Records that the painter has filled the next gap. Nothing else changes, least of all the tanuki.
pub fn Tale.finish_copy(edit self) {
  claim @painted == min(old @painted + 1, @shed.size)
  claim identical(self, Tale { ..old self, painted: @painted })

  if @painted < @shed.size { @painted += 1 }
}

pub fn Tale.copies(self) -> [Thing] { @shed[..@painted] }

pub fn Tale.is_furnished(self) -> Bool { @painted == @to_furnish }

// ## Wasted sneezes
// A sneeze is wasted if it sends him to a hideout while some place is still to be furnished.
// breeze.stet tells how the breeze avoids that.

// Whether the next sneeze would be wasted, if it had this size. Once he has been everywhere,
// there's no room for any size, and yet nothing to waste.
pub fn Tale.would_waste(self, force: Force) -> Bool {
  not @has_room_for(force) and not @has_been_everywhere()
}

fn Tale.has_been_everywhere(self) -> Bool {
  for place in 0..@to_furnish {
    if @is_free(place) { return false }
  }

  true
}

pub spec fn Tale.last_sneeze_was_wasted(self) -> Bool {
  @disguise.place >= @to_furnish and any place in 0..@to_furnish { @is_free(place) }
}

// The size of the last sneeze, if it was wasted. The caption then says to try another nose.
pub fn Tale.size_to_advise_against(self) -> Force? {
  spec is_unfinished = any place in 0..@to_furnish { @is_free(place) }
  claim (result is not none) == (@disguise.place >= @to_furnish and is_unfinished)
  claim if result is some(force) { force == @disguise.shape.niche.force }

  // Nobody is sent away from a nose that would still get a copy.
  claim if result is some(force) { not @has_room_for(force) }

  if @disguise.place >= @to_furnish and not @has_been_everywhere() {
    @disguise.shape.niche.force
  } else {
    none
  }
}
