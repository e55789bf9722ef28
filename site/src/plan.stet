// Deals out the shapes among the places, and numbers those places for the tale.
import shading { Vec2 }
import ./dice { Dice }
import ./inn { Inn }
import ./likeness { Likeness }
import ./places { Place }
import ./routes { Stance }
import ./shapes { Niche, Shape }
import ./strokes
import ./tale { Role, Tale, Thing }
import ./taps

// These get the lowest numbers, so each is the first thing that a sneeze of its size brings.
const favorites: [Shape; _] = [:kettle, :lantern, :teacup, :pine_tree, :moon]

// One place of each of these kinds is kept as a hideout, which makes two for each size.
const hideouts: [Niche; _] = [:shelf, :grass, :hook, :roof, :yard, :air, :horizon, :sky]

pub data Part { place: Place, role: Role, is_hideout: Bool }

pub type Plan { pub readonly parts: List<Part> }

pub fn Plan.new(seed: Int, house: Inn) -> Plan {
  var dice = Dice(seed, :places), parts = List<Part>()
  everywhere = dice.shuffled(places.all(house))
  for niche in Niche.all {
    parts.extend(deal(edit dice, niche, everywhere.filter(place => place.niche == niche)))
  }

  Plan { parts: dice.shuffled(parts).sorted_by(part => (part.is_hideout, rank(part.role.usual))) }
}

fn rank(shape: Shape) -> Int { favorites.find(shape) else favorites.size }

// No shape is dealt twice until all of that niche's have been, and a favorite never is.
fn deal(edit dice: Dice, niche: Niche, take spots: List<Place>) -> List<Part> {
  deck = dice.shuffled(Shape.all.filter(shape => shape.niche == niche)).sorted_by(rank)
  cards = deck + deck[1..]

  // The kettle is dealt first, and belongs on the brazier, which is lower than the stove.
  if niche == :hearth {
    spots.sort_by(place => -place.foot.y.to_int_clamped(0, 9999))
  }

  List.filled_by(spots.size, k => {
    role = Role { usual: cards[k], spare: cards[k + 1] }
    Part { place: spots[k], role, is_hideout: k == spots.size - 1 and hideouts.has(niche) }
  })
}

pub fn Plan.begin_tale(self) -> Tale {
  Tale(@parts.map(part => part.role), @parts.count(part => not part.is_hideout))
}

pub fn Plan.place_of(self, thing: Thing) -> Place { @parts[thing.place].place }

pub fn Plan.likeness(self, thing: Thing) -> Likeness {
  place = @place_of(thing)
  Likeness(thing.shape, Stance { at: place.foot, scale: place.niche.scale, facing: place.facing })
}

// Which of these things a tap of any kind is on, or else just beside. The later ones are on top.
pub fn Plan.thing_at(self, point: Vec2, things: [Thing]) -> Thing? {
  // A likeness is slow to make, so the things that are far away are passed over.
  touched = things.filter(thing => {
    @place_of(thing).is_near(point) and taps.touches(point, @likeness(thing).strokes())
  })

  touched.last_where(thing => strokes.have_solid_paint_at(@likeness(thing).strokes(), point))
    else touched.last()
}
