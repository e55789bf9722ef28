// Five places to furnish, and then two hideouts.
fn small_inn() -> Tale {
  hearth = Role { usual: :kettle, spare: :stewpot }
  hook = Role { usual: :lantern, spare: :wind_chime }
  shelf = Role { usual: :teacup, spare: :daruma }
  sky = Role { usual: :moon, spare: :cloud }
  Tale([hearth, hook, shelf, shelf, sky, hook, hook], 5)
}

test "the kettle becomes a lantern, and the painter fills its gap with a kettle" {
  var tale = small_inn()
  expect tale.next_gap() is none
  tale.sneeze(:sniffle)
  expect tale.disguise == Thing { place: 1, shape: :lantern }
  expect tale.next_gap() == Thing { place: 0, shape: :kettle }
  expect tale.copies().is_empty()

  tale.finish_copy()
  expect tale.copies() == [Thing { place: 0, shape: :kettle }]
  expect tale.next_gap() is none
}

test "a squeak gets a teacup, and a roar gets a moon" {
  var tale = small_inn()
  tale.sneeze(:squeak)
  expect tale.disguise.shape == :teacup
  tale.sneeze(:roar)
  expect tale.disguise.shape == :moon
}

test "he isn't a teacup twice running, and takes the next size up when the shelves are full" {
  var tale = small_inn()
  for shape in [Shape.teacup, Shape.daruma, Shape.lantern] {
    tale.sneeze(:squeak)
    expect tale.disguise.shape == shape
  }
}

test "a roar takes the next size down when the sky is full" {
  var tale = small_inn()
  for shape in [Shape.moon, Shape.lantern, Shape.teacup] {
    tale.sneeze(:roar)
    expect tale.disguise.shape == shape
  }
}

test "luck chooses between places that suit him equally" {
  var tale = small_inn()
  tale.sneeze(:squeak, luck: 6)
  expect tale.disguise.place == 3
}

test "any five sneezes furnish the inn, and more add nothing" (sneezes: List<(Force, u8)>) {
  var tale = small_inn()
  for (force, luck) in sneezes {
    tale.sneeze(force, luck: luck)
    tale.finish_copy()
  }

  expect tale.painted == min(sneezes.size, 5)
  expect tale.is_furnished() == (sneezes.size >= 5)
}
