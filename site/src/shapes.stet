// The tanuki's repertoire: what he can pretend to be, and where each thing belongs.

// How hard someone sneezes, which is also how big a thing it blows him into.
pub table Force | verb: Str {
  squeak        | "squeaks"
  sniffle       | "sneezes"
  honk          | "honks"
  roar          | "roars"
}

// A kind of place. Each shape is drawn 100 units high at most, and then scaled to suit its niche.
pub table Niche | force: Force | scale: F32 {
  shelf         | :squeak      | 0.4
  grass         | :squeak      | 0.44
  hearth        | :sniffle     | 0.66
  hook          | :sniffle     | 0.64
  wall          | :sniffle     | 0.64
  stand         | :sniffle     | 0.66
  roof          | :sniffle     | 0.64
  pond          | :sniffle     | 0.72
  floor         | :honk        | 0.92
  yard          | :honk        | 1.15
  air           | :honk        | 1.1
  grove         | :roar        | 2.25
  horizon       | :roar        | 1.75
  sky           | :roar        | 1.5
}

// The louder the sneeze, the bigger the scale.
claim every small: Niche {
  every large: Niche {
    if Int(small.force) < Int(large.force) { small.scale < large.scale }
  }
}

pub table Shape  | noun: Str              | niche: Niche {
  teacup         | "teacup"               | :shelf
  daruma         | "daruma doll"          | :shelf
  sake_flask     | "sake flask"           | :shelf
  rice_bowl      | "rice bowl"            | :shelf
  rice_ball      | "rice ball"            | :shelf
  dumplings      | "plate of dumplings"   | :shelf
  peach          | "peach"                | :shelf
  paper_crane    | "paper crane"          | :shelf
  kokeshi        | "kokeshi doll"         | :shelf
  spinning_top   | "spinning top"         | :shelf
  gourd          | "gourd"                | :shelf
  candle         | "candle"               | :shelf
  mouse          | "mouse"                | :shelf
  frog           | "frog"                 | :grass
  snail          | "snail"                | :grass
  mushroom       | "mushroom"             | :grass
  sparrow        | "sparrow"              | :grass
  tortoise       | "tortoise"             | :grass
  bamboo_shoot   | "bamboo shoot"         | :grass
  rabbit         | "rabbit"               | :grass
  kettle         | "kettle"               | :hearth
  stewpot        | "stewpot"              | :hearth
  steamer        | "steamer"              | :hearth
  lantern        | "lantern"              | :hook
  wind_chime     | "wind chime"           | :hook
  weather_doll   | "weather doll"         | :hook
  birdcage       | "birdcage"             | :hook
  persimmons     | "string of persimmons" | :hook
  puffer_fish    | "puffer fish"          | :hook
  scroll         | "scroll"               | :wall
  fan            | "fan"                  | :wall
  fox_mask       | "fox mask"             | :wall
  straw_hat      | "straw hat"            | :wall
  vase           | "vase of irises"       | :stand
  bonsai         | "bonsai"               | :stand
  lucky_cat      | "lucky cat"            | :stand
  goldfish_bowl  | "goldfish bowl"        | :stand
  cat            | "sleeping cat"         | :roof
  rooster        | "rooster"              | :roof
  owl            | "owl"                  | :roof
  pumpkin        | "pumpkin"              | :roof
  carp           | "carp"                 | :pond
  duck           | "duck"                 | :pond
  lotus          | "lotus"                | :pond
  boat           | "boat"                 | :pond
  drum           | "drum"                 | :floor
  chest          | "chest"                | :floor
  sake_barrel    | "sake barrel"          | :floor
  paper_lamp     | "paper lamp"           | :floor
  lute           | "lute"                 | :floor
  folding_screen | "folding screen"       | :floor
  stone_lantern  | "stone lantern"        | :yard
  parasol        | "parasol"              | :yard
  well           | "well"                 | :yard
  azalea         | "azalea"               | :yard
  crane          | "crane"                | :yard
  scarecrow      | "scarecrow"            | :yard
  statue         | "tanuki statue"        | :yard
  kite           | "kite"                 | :air
  carp_streamer  | "carp streamer"        | :air
  goose          | "wild goose"           | :air
  sky_lantern    | "sky lantern"          | :air
  pine_tree      | "pine tree"            | :grove
  plum_tree      | "plum tree"            | :grove
  willow         | "willow"               | :grove
  maple          | "maple"                | :grove
  mountain       | "mountain"             | :horizon
  pagoda         | "pagoda"               | :horizon
  castle         | "castle"               | :horizon
  moon           | "moon"                 | :sky
  cloud          | "cloud"                | :sky
  crescent       | "crescent moon"        | :sky
}

// The shapes of a niche take turns. After the last comes the first.
pub fn Shape.next_in_niche(self) -> Shape { successors[Int(self)] }

const successors: List<Shape> = Shape.all.map(shape => {
  kin = Shape.all.filter(other => other.niche == shape.niche)
  kin.first_where(other => Int(other) > Int(shape)) else kin[0]
})

// Every niche has three shapes at least, so he can always avoid two.
claim every shape: Shape {
  spec next = shape.next_in_niche()
  next.niche == shape.niche and next != shape and next.next_in_niche() != shape
}

test "from any shape, one turn each goes through all the shapes of its niche" {
  for first in Shape.all {
    kin = Shape.all.filter(shape => shape.niche == first.niche)
    var worn: List<Shape> = [first]
    for k in 1..kin.size { worn.push(worn[k - 1].next_in_niche()) }
    expect worn.sorted_by(shape => Int(shape)) == kin
  }
}
