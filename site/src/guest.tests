fn cook() -> Guest {
  Guest(Actor { character: :cook, stance: Stance {}, robe: vermilion })
}

fn run_tenths(edit guest: Guest, tenths: Int) {
  for _ in 0..tenths { guest.step(0.1) }
}

test "it takes a full nose and a deep breath to reach the brink" {
  var guest = cook()
  for _ in 1..grains_to_sneeze { expect guest.inhale() }
  run_tenths(edit guest, 100)
  expect not guest.is_on_the_brink()

  expect guest.inhale()
  expect not guest.inhale() and not guest.is_on_the_brink()
  run_tenths(edit guest, 10)
  expect guest.is_on_the_brink() and guest.expression() == :tickled
}

test "a guest rears back, is thrown forward, and ends where they began" {
  var guest = cook()
  at_ease = guest.nose()
  while guest.inhale() {}
  run_tenths(edit guest, 12)
  expect guest.nose().x < at_ease.x - 10

  guest.sneeze()
  run_tenths(edit guest, 2)
  expect guest.nose().x > at_ease.x + 10 and guest.expression() == :sneezing
  expect not guest.inhale()
  run_tenths(edit guest, 30)
  expect (guest.nose() - at_ease).length() < 2
}

test "after 30 days on show, a guest still breathes and blinks" {
  var guest = cook(), noses = List<F32>(), blinks = 0
  guest.step(30 * 24 * 3600)
  for _ in 0..600 {
    was_calm = guest.expression() == :calm
    guest.step(1.0 / 60)
    noses.push(guest.nose().x)
    if was_calm and guest.expression() == :blinking { blinks += 1 }
  }

  expect noses.any(x => (x - noses[0]).abs() > 0.5) and 2 <= blinks <= 3
}

test "when the breeze's tickle passes, a guest eases back, and keeps what your pollen did" {
  var guest = cook()
  for _ in 0..3 { expect guest.inhale() }
  while guest.inhale(is_yours: false) {}
  run_tenths(edit guest, 12)
  expect guest.is_on_the_brink()

  guest.shake_off_breeze()
  run_tenths(edit guest, 1)
  expect guest.tickle == 3 and not guest.is_on_the_brink() and guest.rearing > 0.9
  run_tenths(edit guest, 10)
  expect guest.rearing < 0.1
}
