// Five places to furnish, none of them for a honk, and then two hideouts of each size.
fn small_inn() -> Tale {
  hearth = Role { usual: :kettle, spare: :stewpot }
  hook = Role { usual: :lantern, spare: :wind_chime }
  shelf = Role { usual: :teacup, spare: :daruma }
  yard = Role { usual: :well, spare: :crane }
  sky = Role { usual: :moon, spare: :cloud }
  Tale([hearth, hook, shelf, shelf, sky, shelf, shelf, hook, hook, yard, yard, sky, sky], 5)
}

test "the kettle becomes a lantern, and the painter fills its gap with a kettle" {
  var tale = small_inn()
  expect tale.next_gap() is none
  tale.sneeze(:sniffle)
  expect tale.disguise == Thing { place: 1, shape: :lantern }
  expect tale.next_gap() == Thing { place: 0, shape: :kettle }
  expect tale.copies().is_empty()

  tale.finish_copy()
  expect tale.copies() == [Thing { place: 0, shape: :kettle }]
  expect tale.next_gap() is none
}

test "a squeak gets a teacup, and a roar gets a moon" {
  var tale = small_inn()
  tale.sneeze(:squeak)
  expect tale.disguise.shape == :teacup
  tale.sneeze(:roar)
  expect tale.disguise.shape == :moon
}

test "he isn't a teacup twice running, and takes to a small hideout when the shelves are full" {
  var tale = small_inn()
  for (place, shape) in [(2, Shape.teacup), (3, Shape.daruma), (5, Shape.teacup)] {
    tale.sneeze(:squeak)
    expect tale.disguise == Thing { place, shape }
  }
}

test "roars move him between the big hideouts when the sky is full, and leave no gaps there" {
  var tale = small_inn()
  for (place, shape) in [
    (4, Shape.moon),
    (11, Shape.cloud),
    (12, Shape.moon),
    (11, Shape.crescent),
  ] {
    tale.sneeze(:roar)
    expect tale.disguise == Thing { place, shape }
  }

  expect tale.shed.map(thing => thing.place) == [0, 4]
}

test "a hideout moves on to its next shape, and past that if he arrives in it" {
  var tale = small_inn()
  for force in [Force.roar, Force.roar, Force.roar, Force.squeak] { tale.sneeze(force) }

  // He was last a cloud in 11 and a moon in 12.
  for (place, shape) in [(12, Shape.cloud), (11, Shape.crescent), (12, Shape.moon)] {
    tale.sneeze(:roar, luck: 12)
    expect tale.disguise == Thing { place, shape }
  }
}

test "luck chooses between places that suit him equally" {
  var tale = small_inn()
  tale.sneeze(:squeak, luck: 6)
  expect tale.disguise.place == 3
}

test "any sneezes use up the places of their own sizes, and each one that he leaves is copied" (
  sneezes: List<(Force, u8)>,
) {
  var tale = small_inn(), room = [2, 1, 0, 1], is_hiding = false, copies = 0
  for (force, luck) in sneezes {
    tale.sneeze(force, luck: luck)
    tale.finish_copy()
    if not is_hiding { copies += 1 }
    is_hiding = room[Int(force)] == 0
    if not is_hiding { room[Int(force)] -= 1 }
    expect tale.disguise.shape.niche.force == force and (tale.disguise.place >= 5) == is_hiding
  }

  expect tale.painted == copies
  expect tale.is_furnished() == (copies == 5)
}
