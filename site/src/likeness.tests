import ./helpers/disguises { in_its_niche }
import ./helpers/eye
import ./pigments
import ./true_form

test "every disguise has a tail that's joined to it, and doesn't hide that tail" {
  likeness = in_its_niche(Shape.all[each(0..Shape.all.size)], facing: each(1, -1))
  body = likeness.strokes()
  expect strokes.have_opaque_paint_at(body, likeness.rump.at)
  expect not strokes.have_opaque_paint_at(body, likeness.rump.place(true_form.tail_middle))
}

test "every shape's paint stays near its box" {
  shape = Shape.all[each(0..Shape.all.size)]
  for stroke in eye.solid(Likeness(shape, Stance {}).strokes()) {
    expect stroke.center().x.abs() < 62 and -104 < stroke.center().y < 8
  }
}

// A shape's width or height on the paper, whichever is greater.
fn extent(shape: Shape) -> F32 {
  body = eye.solid(in_its_niche(shape).strokes())
  var low = body[0].center(), high = low
  for stroke in body {
    low = low.min(stroke.from.center - stroke.from.reach.abs())
    high = high.max(stroke.from.center + stroke.from.reach.abs())
  }

  (high - low).max_abs_component()
}

// The claim in shapes.stet is about scales, and a drawing needn't fill its box.
test "a squeak's shapes are drawn smallest, and a roar's are bigger than any sniffle's" {
  drawn = Shape.all.map(shape => (shape.niche.force, extent(shape)))
  for (soft, small) in drawn {
    for (loud, large) in drawn {
      if (soft == :squeak and loud != :squeak) or (soft == :sniffle and loud == :roar) {
        expect small < large
      }
    }
  }
}

test "no two shapes share a drawing" {
  drawings = Shape.all.map(shape => Likeness(shape, Stance {}))
  for k, drawing in drawings { expect not drawings[..k].has(drawing) }
}

test "even a box comes out round in the belly" {
  crate = Likeness.drawn(Stance {}, (edit sketch) => {
    sketch.fill(routes.turned("30,-100! 30,0"), pigments.cedar)
    Belly(0, -50, 30)
  })

  expect strokes.have_opaque_paint_at(crate.strokes(), vec2(33, -50))
  expect not strokes.have_opaque_paint_at(crate.strokes(), vec2(33, -92))
  expect not strokes.have_opaque_paint_at(crate.strokes(), vec2(38, -50))
}
