// Who is staying at the inn.
import shading { Rgb, vec2 }
import ./dice { Dice }
import ./garden
import ./inn { Inn }
import ./pigments { indigo, persimmon, pine, slate, vermilion, wisteria }
import ./routes { Stance }
import ./shapes { Force }

pub type Posture = kneeling | standing | bathing

pub table Character | title: Str    | force: Force | posture: Posture | scale: F32 {
  child             | "child"       | :squeak      | :kneeling        | 0.7
  grandmother       | "grandmother" | :sniffle     | :kneeling        | 0.9
  lady              | "lady"        | :sniffle     | :kneeling        | 0.94
  poet              | "poet"        | :sniffle     | :kneeling        | 0.96
  monkey            | "snow monkey" | :sniffle     | :bathing         | 0.9
  monk              | "monk"        | :honk        | :kneeling        | 1.08
  samurai           | "samurai"     | :honk        | :kneeling        | 1.08
  wrestler          | "wrestler"    | :honk        | :bathing         | 1.2
  cook              | "cook"        | :roar        | :standing        | 1.12
}

pub data Actor { character: Character, stance: Stance, robe: Rgb }

// There's one in each room and one in the hot spring, and between them they have every sneeze.
pub fn choose(seed: Int, house: Inn) -> List<Actor> {
  var dice = Dice(seed, :cast), actors = List<Actor>()
  robes = dice.shuffled([vermilion, indigo, pine, wisteria, persimmon, slate])
  snifflers = dice.shuffled([Character.grandmother, Character.lady, Character.poet])
  for k, room in house.rooms() {
    character: Character = match room.kind {
      :kitchen => :cook
      :nursery => :child
      :tea_room => snifflers[0]
      :study => snifflers[1]
      :parlor => dice.pick([Character.monk, Character.samurai])
    }

    stance = room.stance().jointed(vec2(50, 3), scale: character.scale)
    actors.push(Actor { character, stance, robe: robes[k] })
  }

  bather = dice.pick([Character.monkey, Character.wrestler])
  in_water = Stance { at: garden.spring + vec2(0, 14), scale: bather.scale, facing: dice.facing() }
  actors.push(Actor { character: bather, stance: in_water, robe: robes[5] })
  actors
}
