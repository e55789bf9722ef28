import shading { vec2 }
import ./helpers/disguises { in_its_niche }
import ./sheet
import ./true_form

fn plan_for(seed: Int) -> Plan { Plan(seed, Inn(seed)) }

test "every tale opens as the brief tells it, beginning in the tea room" (seed: Int) {
  plan = plan_for(seed)
  tea_room = Inn(seed).rooms().first_where(room => room.kind == :tea_room) else panic("no room")
  expect tea_room.left < plan.parts[0].place.foot.x < tea_room.right

  expect plan.parts[..5].map(part => part.role.usual) == favorites
  var story = plan.begin_tale()
  for force in [
    shapes.Force.sniffle,
    shapes.Force.squeak,
    shapes.Force.roar,
    shapes.Force.roar,
    shapes.Force.honk,
  ] {
    story.sneeze(force)
  }

  expect story.shed.map(thing => thing.shape) == [:kettle, :lantern, :teacup, :pine_tree, :moon]
}

test "every place is dealt a shape that belongs there, and the hideouts come last" (seed: Int) {
  plan = plan_for(seed)
  expect plan.parts.all(part => part.role.usual.niche == part.place.niche)
  expect plan.parts.size == 68 and plan.parts.find_where(part => part.is_hideout) == 60
  for force in shapes.Force.all {
    expect plan.parts[60..].count(part => part.place.niche.force == force) == 2
  }
}

test "whoever sneezes, a hideout never repeats its last shape, and comes to give them all" (
  seed: Int,
) {
  var story = plan_for(seed).begin_tale(), dice = Dice(seed, :weather)
  var visits = List.filled(68, List<Shape>())
  for _ in 0..600 {
    force = dice.pick(shapes.Force.all)
    story.sneeze(force, luck: 60 + dice.below(8))
    expect visits[story.disguise.place].last() != story.disguise.shape
    visits[story.disguise.place].push(story.disguise.shape)
  }

  for place in 60..68 {
    suitable = Shape.all.filter(shape => shape.niche == story.roles[place].usual.niche)
    expect Shape.all.filter(shape => visits[place].has(shape)) == suitable
  }
}

test "no two places crowd each other" (seed: Int) {
  spots = places.all(Inn(seed))
  for k, a in spots {
    for b in spots[..k] {
      apart = (a.foot - b.foot - vec2(0, 50) * (a.niche.scale - b.niche.scale)).abs()
      needed = vec2(38, 47) * (a.niche.scale + b.niche.scale)
      expect apart.x > needed.x or apart.y > needed.y
    }
  }
}

test "his tail is on the paper wherever he lands" {
  plan = plan_for(each(1, 2))
  for place, part in plan.parts {
    rump = plan.likeness(Thing { place, shape: part.role.usual }).rump
    expect sheet.distance_outside(rump.place(true_form.tail_middle)) < -5
  }
}

// The world's claims take Plan.likeness on trust.
test "a thing's likeness is its own shape, at its own place" {
  plan = plan_for(each(1, 7))
  for place, part in plan.parts {
    for shape in [part.role.usual, part.role.spare] {
      here = plan.likeness(Thing { place, shape })
      alone = in_its_niche(shape, facing: part.place.facing)
      expect here.sweeps.map(sweep => sweep.paint) == alone.sweeps.map(sweep => sweep.paint)
      expect (here.belly.center - alone.belly.center - part.place.foot).length() < 0.01
      expect (here.belly.center - part.place.center()).max_abs_component() < part.place.radius()
    }
  }
}
