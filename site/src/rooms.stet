// The few fittings that each room starts with.
import shading { Rgb, vec2 }
import ./inn { Room }
import ./pigments { cedar, gold, indigo, persimmon, shell, stone, sumi, umber, vermilion }
import ./routes { Stance, box, circle, curve, line, oval }
import ./sketch { Sketch }

pub fn paint_fittings(edit sketch: Sketch, room: Room) {
  sketch.stance = room.stance()
  match room.kind {
    :kitchen => {
      paint_curtain(edit sketch)
      paint_stove(edit sketch)
      paint_shelf(edit sketch, 196, 298)
    }
    :tea_room => {
      paint_shelf(edit sketch, 2, 104, y: -133)
      paint_brazier(edit sketch)
      paint_table(edit sketch, 196, 298, vermilion.mix(umber, 0.4))
    }
    :parlor => {
      paint_screen(edit sketch, 4)
      paint_table(edit sketch, 106, 146, sumi)
      paint_shelf(edit sketch, 246, 298)
    }
    :nursery => {
      paint_screen(edit sketch, 102)
      paint_shelf(edit sketch, 196, 298)
    }
    :study => {
      paint_round_window(edit sketch)
      paint_table(edit sketch, 108, 210, umber)
    }
  }

  sketch.stance = Stance {}
}

fn paint_shelf(edit sketch: Sketch, left: F32, right: F32, y: F32 = -117) {
  for x in [left + 12, right - 12] { sketch.brush(line(x, y, x, y + 15), 5, umber) }
  sketch.bar(line(left, y, right, y), 5, umber)
}

fn paint_table(edit sketch: Sketch, left: F32, right: F32, lacquer: Rgb) {
  sketch.haze(line(left - 6, 2, right + 6, 2), 12, sumi, 0.25)
  sketch.bar(routes.bow(vec2(left + 10, -22), vec2(left + 8, 2), 3), 6, lacquer)
  sketch.bar(routes.bow(vec2(right - 10, -22), vec2(right - 8, 2), -3), 6, lacquer)
  sketch.form(box(left, -27, right, -20), lacquer)
}

fn paint_curtain(edit sketch: Sketch) {
  for k in 0..3 {
    left = 2 + F32(k) * 32
    sketch.fill(box(left, -176, left + 29, -118), indigo.mix(shell, 0.25))
    sketch.brush(circle(left + 14.5, -156, 7), 2.5, shell)
  }
}

fn paint_stove(edit sketch: Sketch) {
  sketch.form(curve("157,-44 126,-43 119,-30 117,2! 197,2! 195,-30 188,-43 157,-44"), stone)
  sketch.fill(curve("157,-30 143,-23 140,1! 174,1! 171,-23 157,-30"), sumi)
  sketch.petal(curve("151,1 148,-8 151,-18"), 9, vermilion)
  sketch.petal(curve("163,1 166,-8 164,-19"), 9, persimmon)
  sketch.petal(curve("157,1 158,-10 155,-25"), 10, gold)
}

fn paint_brazier(edit sketch: Sketch) {
  sketch.form(curve("148,-24 118,-24! 120,-8 131,3! 165,3! 176,-8 178,-24! 148,-24"), indigo)
  sketch.brush(curve("124,-13 136,-8 148,-13 160,-8 172,-13"), 3, shell)
  sketch.form(oval(148, -24, 30, 4), persimmon)
}

// A sliding door of paper.
fn paint_screen(edit sketch: Sketch, left: F32) {
  right = left + 84
  sketch.wash(box(left, -176, right, -25), shell, 0.85)
  for at in routes.divided(line(left, -176, right, -176), 3) {
    sketch.brush(line(at.x, -176, at.x, -25), 2.4, cedar)
  }

  for at in routes.divided(line(left, -152, left, -27), 5) {
    sketch.brush(line(left, at.y, right, at.y), 1.8, cedar)
  }
}

fn paint_round_window(edit sketch: Sketch) {
  sketch.fill(circle(54, -112, 46), shell)
  for offset in [F32(-26), F32(-16), F32(20)] {
    half = (46 * 46 - offset * offset).sqrt()
    sketch.brush(line(54 + offset, -112 - half, 54 + offset, -112 + half), 2, cedar)
    sketch.brush(line(54 - half, -112 + offset, 54 + half, -112 + offset), 2, cedar)
  }

  sketch.bar(circle(54, -112, 46), 4, umber)
}
