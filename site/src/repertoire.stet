// Finds the drawing for each shape. Each one stands on (0, 0), fits in a box that's about 100 units
// on a side, and says where its belly is.
import ./belly { Belly }
import ./pigments { sumi }
import ./repertoire/air
import ./repertoire/floor
import ./repertoire/grass
import ./repertoire/grove
import ./repertoire/hearth
import ./repertoire/hook
import ./repertoire/horizon
import ./repertoire/pond
import ./repertoire/roof
import ./repertoire/shelf
import ./repertoire/sky
import ./repertoire/stand
import ./repertoire/wall
import ./repertoire/yard
import ./routes { line }
import ./shapes { Shape }
import ./sketch { Sketch }

pub fn paint(edit sketch: Sketch, shape: Shape) -> Belly {
  if shape.niche is :yard | :grass | :floor | :stand { paint_shadow(edit sketch) }
  match shape {
    :teacup => shelf.teacup(edit sketch)
    :daruma => shelf.daruma(edit sketch)
    :sake_flask => shelf.sake_flask(edit sketch)
    :rice_bowl => shelf.rice_bowl(edit sketch)
    :rice_ball => shelf.rice_ball(edit sketch)
    :dumplings => shelf.dumplings(edit sketch)
    :peach => shelf.peach(edit sketch)
    :paper_crane => shelf.paper_crane(edit sketch)
    :kokeshi => shelf.kokeshi(edit sketch)
    :spinning_top => shelf.spinning_top(edit sketch)
    :gourd => shelf.gourd(edit sketch)
    :candle => shelf.candle(edit sketch)
    :mouse => shelf.mouse(edit sketch)
    :frog => grass.frog(edit sketch)
    :snail => grass.snail(edit sketch)
    :mushroom => grass.mushroom(edit sketch)
    :sparrow => grass.sparrow(edit sketch)
    :tortoise => grass.tortoise(edit sketch)
    :bamboo_shoot => grass.bamboo_shoot(edit sketch)
    :rabbit => grass.rabbit(edit sketch)
    :kettle => hearth.kettle(edit sketch)
    :stewpot => hearth.stewpot(edit sketch)
    :steamer => hearth.steamer(edit sketch)
    :lantern => hook.lantern(edit sketch)
    :wind_chime => hook.wind_chime(edit sketch)
    :weather_doll => hook.weather_doll(edit sketch)
    :birdcage => hook.birdcage(edit sketch)
    :persimmons => hook.persimmons(edit sketch)
    :puffer_fish => hook.puffer_fish(edit sketch)
    :scroll => wall.scroll(edit sketch)
    :fan => wall.fan(edit sketch)
    :fox_mask => wall.fox_mask(edit sketch)
    :straw_hat => wall.straw_hat(edit sketch)
    :vase => stand.vase(edit sketch)
    :bonsai => stand.bonsai(edit sketch)
    :lucky_cat => stand.lucky_cat(edit sketch)
    :goldfish_bowl => stand.goldfish_bowl(edit sketch)
    :cat => roof.cat(edit sketch)
    :rooster => roof.rooster(edit sketch)
    :owl => roof.owl(edit sketch)
    :pumpkin => roof.pumpkin(edit sketch)
    :carp => pond.carp(edit sketch)
    :duck => pond.duck(edit sketch)
    :lotus => pond.lotus(edit sketch)
    :boat => pond.boat(edit sketch)
    :drum => floor.drum(edit sketch)
    :chest => floor.chest(edit sketch)
    :sake_barrel => floor.sake_barrel(edit sketch)
    :paper_lamp => floor.paper_lamp(edit sketch)
    :lute => floor.lute(edit sketch)
    :folding_screen => floor.folding_screen(edit sketch)
    :stone_lantern => yard.stone_lantern(edit sketch)
    :parasol => yard.parasol(edit sketch)
    :well => yard.well(edit sketch)
    :azalea => yard.azalea(edit sketch)
    :crane => yard.crane(edit sketch)
    :scarecrow => yard.scarecrow(edit sketch)
    :statue => yard.statue(edit sketch)
    :kite => air.kite(edit sketch)
    :carp_streamer => air.carp_streamer(edit sketch)
    :goose => air.goose(edit sketch)
    :sky_lantern => air.sky_lantern(edit sketch)
    :pine_tree => grove.pine_tree(edit sketch)
    :plum_tree => grove.plum_tree(edit sketch)
    :willow => grove.willow(edit sketch)
    :maple => grove.maple(edit sketch)
    :mountain => horizon.mountain(edit sketch)
    :pagoda => horizon.pagoda(edit sketch)
    :castle => horizon.castle(edit sketch)
    :moon => sky.moon(edit sketch)
    :cloud => sky.cloud(edit sketch)
    :crescent => sky.crescent(edit sketch)
  }
}

fn paint_shadow(edit sketch: Sketch) { sketch.haze(line(-52, 0, 52, 0), 16, sumi, 0.24) }
