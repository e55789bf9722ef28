// Paints the inn's shell: its walls, timbers and roofs.
import shading { Rgb, Vec2, mix, vec2 }
import ./dice { Dice }
import ./inn { Inn, Room, Storey, room_height }
import ./pigments { cedar, leaf, stone, straw, sumi, umber }
import ./rooms
import ./routes { bow, line, oval }
import ./sketch { Sketch }
import ./strokes { Paint }

const overhang: F32 = 68

pub fn paint(edit sketch: Sketch, edit dice: Dice, house: Inn) {
  paint_stilts(edit sketch, house.lower)
  for storey in [house.lower, house.upper] {
    for room in storey.rooms {
      paint_wall(edit sketch, room)
      paint_floor(edit sketch, room)
      rooms.paint_fittings(edit sketch, room)
    }

    paint_timbers(edit sketch, edit dice, storey)
    paint_roof(edit sketch, edit dice, storey, house.tiles)
  }
}

fn paint_stilts(edit sketch: Sketch, storey: Storey) {
  (top, foot) = (storey.floor + 14, storey.floor + 46)
  (left, right) = (storey.left, storey.right)
  shadow = Paint { color: sumi, strength: 0.6, fade: 0.95, dryness: 0.15 }
  sketch.band(line(left, top, right, top), line(left, foot, right, foot), shadow)
  for post in routes.divided(line(left, foot, right, foot), 6) {
    sketch.bar(line(post.x, top, post.x, foot - 4), 10, umber)
    sketch.form(oval(post.x, foot - 1, 14, 6), stone)
  }
}

fn paint_wall(edit sketch: Sketch, room: Room) {
  (left, right, top) = (room.left, room.right, room.floor - room_height)
  ceiling = line(left, top, right, top)
  skirting = line(left, room.floor - 24, right, room.floor - 24)
  sketch.band(ceiling, skirting, Paint { color: room.plaster, strength: 0.25, cover: 1 })
  sketch.band(ceiling, skirting, Paint {
    color: room.plaster,
    strength: 0.4,
    fade: 0.7,
    dryness: 0.4,
  })

  shadow = Paint { color: umber, strength: 0.26, fade: 1, dryness: 0.2 }
  sketch.band(ceiling, line(left, top + 50, right, top + 50), shadow)
}

// The kitchen has boards, and the other rooms have mats.
fn paint_floor(edit sketch: Sketch, room: Room) {
  back = line(room.left, room.floor - 24, room.right, room.floor - 24)
  front = line(room.left, room.floor + 10, room.right, room.floor + 10)
  (color, count) = if room.kind == :kitchen { (cedar, 9) } else { (straw.mix(leaf, 0.3), 4) }
  sketch.band(back, front, Paint { color, strength: 0.8, fade: 0.35, cover: 1, dryness: 0.15 })
  sketch.ink(back, weight: 0.6)
  middle = (room.left + room.right) / 2
  for seam in routes.divided(front, count)[1..count] {
    sketch.brush([seam, vec2(mix(seam.x, middle, 0.14), back[0].y)], 2, umber, strength: 0.6)
  }
}

fn paint_timbers(edit sketch: Sketch, edit dice: Dice, storey: Storey) {
  (top, sill) = (storey.ceiling(), storey.floor + 13)
  for x in storey.rooms.map(room => room.left) + [storey.right] {
    paint_timber(edit sketch, bow(vec2(x, top), vec2(x, sill), dice.between(-1.5, 1.5)))
  }

  paint_timber(edit sketch, bow(vec2(storey.left - 18, sill), vec2(storey.right + 18, sill), 1))
}

fn paint_timber(edit sketch: Sketch, route: [Vec2]) {
  sketch.sweep(route, 12, :even, Paint { color: cedar, cover: 1 })
  sketch.sweep(route, 12, :even, Paint { color: umber, fade: 0.4, dryness: 0.55 })
  sketch.ink(route.map(point => point + 5), weight: 1.1)
}

fn paint_roof(edit sketch: Sketch, edit dice: Dice, storey: Storey, tiles: Rgb) {
  ridge = line(storey.left + 30, storey.ridge() + 5, storey.right - 30, storey.ridge() + 5)
  eave = eave_of(storey)
  sketch.band(ridge, eave, Paint { color: tiles, strength: 1, fade: 0.42, cover: 1 })

  // Each row of tiles runs down from the ridge, and ends in a round cap.
  rows = ((storey.right - storey.left) / 19).to_int_clamped(2, 99)
  (tops, feet) = (routes.divided(ridge, rows), routes.divided(eave, rows))
  dark = tiles.mix(sumi, 0.65)
  for k in 0..=rows {
    route = bow(tops[k], feet[k], (F32(k) / F32(rows) - 0.5) * 5)
    is_hip = k == 0 or k == rows
    width = if is_hip { 11 } else { dice.between(2.5, 5) }
    sketch.brush(route, width, dark, strength: if is_hip { 1 } else { dice.between(0.5, 0.9) })
    sketch.sweep([feet[k] - vec2(5, 5), feet[k] + vec2(5, -5)], 9, :round, Paint { color: dark })
  }

  sketch.sweep(eave.reversed(), 8, :even, Paint { color: sumi, dryness: 0.4 })
  sketch.sweep(ridge, 13, :even, Paint { color: dark, strength: 1, dryness: 0.35 })
  for (end, side) in [(ridge[1], F32(1)), (ridge[0], F32(-1))] {
    sketch.petal(bow(end - vec2(14 * side, 0), end + vec2(20 * side, -20), 8 * side), 14, dark)
  }
}

// The roof's lower edge, which turns up at both ends.
fn eave_of(storey: Storey) -> List<Vec2> {
  (left, right) = (storey.left - overhang, storey.right + overhang)
  List.filled_by(61, k => {
    x = mix(left, right, F32(k) / 60)
    nearness = max(1 - min(x - left, right - x) / 90, 0)
    vec2(x, storey.ceiling() - nearness * nearness * 24)
  })
}
