// The inn that a seed builds: three rooms below, and two above.
import shading { Rgb, vec2 }
import ./dice { Dice }
import ./pigments { blossom, cedar, celadon, indigo, iron, pine, slate, straw, water }
import ./routes { Stance }

pub const ground_floor: F32 = 700
pub const upper_floor: F32 = 442
pub const room_height: F32 = 178

pub type RoomKind = kitchen | tea_room | parlor | nursery | study

// `facing` is the way that its guest looks, across the room.
pub data Room { kind: RoomKind, left: F32, right: F32, floor: F32, facing: F32, plaster: Rgb }

pub data Storey { rooms: List<Room>, left: F32, right: F32, floor: F32 }

pub data Inn { lower: Storey, upper: Storey, tiles: Rgb }

pub fn Inn.new(seed: Int) -> Inn {
  var dice = Dice(seed, :inn)
  lower = build_storey(edit dice, [:kitchen, :tea_room, :parlor], 85, ground_floor)

  // The upper storey is set well to one side, which leaves room for things on the lower roof.
  upper_left = 255 + dice.facing() * dice.between(100, 118)
  upper = build_storey(edit dice, [:nursery, :study], upper_left, upper_floor)
  tiles = dice.pick([slate, indigo.mix(slate, 0.5), pine.mix(slate, 0.4), cedar.mix(iron, 0.5)])
  Inn { lower, upper, tiles }
}

fn build_storey(edit dice: Dice, take kinds: List<RoomKind>, left: F32, floor: F32) -> Storey {
  plasters = dice.shuffled([straw, celadon, blossom.mix(straw, 0.4), water.mix(celadon, 0.4)])
  var rooms = List<Room>(), edge = left
  for k, kind in dice.shuffled(kinds) {
    right = edge + dice.between(312, 326)
    rooms.push(Room { kind, left: edge, right, floor, facing: dice.facing(), plaster: plasters[k] })
    edge = right
  }

  Storey { rooms, left, right: edge, floor }
}

pub fn Inn.rooms(self) -> List<Room> { @lower.rooms + @upper.rooms }

// A room is furnished in its own units, which run along the floor from 0 at the guest's end to 300.
pub fn Room.stance(self) -> Stance {
  Stance { at: vec2((@left + @right) / 2 - 150 * @facing, @floor), facing: @facing }
}

pub fn Storey.ceiling(self) -> F32 { @floor - room_height }

// The top of the storey's roof.
pub fn Storey.ridge(self) -> F32 {
  @ceiling() - (if @floor == ground_floor { 66 } else { 92 })
}
