// Every place in the inn and its garden where he can land.
import shading { Vec2, mix, vec2 }
import ./inn { Inn, RoomKind }
import ./routes { lines }
import ./shapes { Niche }

// `foot` is the middle of the bottom of a shape's box, and `facing` is the side for the tail.
pub data Place { niche: Niche, foot: Vec2, facing: F32 }

pub fn all(house: Inn) -> List<Place> {
  var found = on_the_roofs(house) + outdoors()
  for room in house.rooms() {
    for place in indoors(room.kind) {
      // Near the far wall he turns round, so that his tail stays in the room.
      facing = if place.foot.x > 240 { -room.facing } else { room.facing }
      found.push(Place { niche: place.niche, foot: room.stance().place(place.foot), facing })
    }
  }

  found
}

// Neighbors face opposite ways.
fn row(niche: Niche, feet: [Vec2]) -> List<Place> {
  List.filled_by(feet.size, k => Place {
    niche,
    foot: feet[k],
    facing: if k % 2 == 0 { 1 } else { -1 },
  })
}

fn at(niche: Niche, feet: Str) -> List<Place> { row(niche, lines(feet)) }

// These are in the room's own units, and match the fittings in rooms.stet.
fn indoors(kind: RoomKind) -> List<Place> {
  match kind {
    :kitchen => at(:hearth, "157,-43")
      + at(:hook, "152,-112")
      + at(:floor, "252,4")
      + at(:shelf, "221,-119 274,-119")
    :tea_room => at(:hearth, "148,-23")
      + at(:hook, "160,-112")
      + at(:wall, "248,-92")
      + at(:shelf, "26,-135 80,-135 221,-27 274,-27")
    :parlor => at(:hook, "124,-112")
      + at(:wall, "196,-92")
      + at(:stand, "182,0")
      + at(:floor, "260,4")
      + at(:shelf, "126,-27 273,-119")
    :nursery => at(:wall, "48,-104")
      + at(:stand, "168,0")
      + at(:floor, "254,4")
      + at(:shelf, "108,5 221,-119 274,-119")
    :study => at(:hook, "160,-112")
      + at(:wall, "252,-96")
      + at(:stand, "258,0")
      + at(:shelf, "133,-27 186,-27")
  }
}

fn on_the_roofs(house: Inn) -> List<Place> {
  (lower, upper) = (house.lower, house.upper)
  is_left_open = upper.left - lower.left > lower.right - upper.right
  ledge = if is_left_open { lower.left + 110 } else { lower.right - 110 }
  perches = [
    vec2(mix(upper.left, upper.right, 0.25), upper.ridge()),
    vec2(mix(upper.left, upper.right, 0.5), upper.ridge()),
    vec2(mix(upper.left, upper.right, 0.8), upper.ridge()),
    vec2(ledge, lower.ridge()),
  ]

  eaves = [lower, upper].flat_map(storey => {
    [storey.left - 42, storey.right + 42].map(x => vec2(x, storey.ceiling() + 53))
  })

  row(:roof, perches) + row(:hook, eaves)
}

fn outdoors() -> List<Place> {
  at(:grass, "175,812 320,808 490,815 625,922 950,808 1235,932 1530,932")
    + at(:yard, "80,895 255,922 560,880 1020,918 1098,790 1698,900")
    + at(:pond, "1235,845 1345,815 1420,878 1535,838")
    + at(:air, "215,112 420,108 620,110 820,108")
    + at(:grove, "1245,708 1445,722 1648,736")
    + at(:horizon, "1245,462 1440,470 1630,472")
    + at(:sky, "1005,150 1285,288 1350,140 1470,268")
}

pub fn Place.center(self) -> Vec2 { @foot - vec2(0, @radius()) }

pub fn Place.radius(self) -> F32 { 48 * @niche.scale }

// Whether any tap at a point might touch a shape that's here. Some stick out of their boxes.
pub fn Place.is_near(self, point: Vec2) -> Bool {
  (point - @center()).max_abs_component() < 2 * @radius()
}
