// Finds the drawing for each shape. Each one stands on (0, 0), fits in a box that's about 100 units
// on a side, and says where its belly is.
import ./belly { Belly }
import ./repertoire/floor
import ./repertoire/hearth
import ./repertoire/hook
import ./repertoire/shelf
import ./repertoire/sky
import ./shapes { Shape }
import ./sketch { Sketch }

pub fn paint(edit sketch: Sketch, shape: Shape) -> Belly {
  match shape {
    :teacup => shelf.teacup(edit sketch)
    :daruma => shelf.daruma(edit sketch)
    :kettle => hearth.kettle(edit sketch)
    :stewpot => hearth.stewpot(edit sketch)
    :lantern => hook.lantern(edit sketch)
    :wind_chime => hook.wind_chime(edit sketch)
    :drum => floor.drum(edit sketch)
    :chest => floor.chest(edit sketch)
    :moon => sky.moon(edit sketch)
    :cloud => sky.cloud(edit sketch)
  }
}
