import ./breeze { Breeze }
import ./cast
import ./inn { Inn }
import ./plan { Plan }

fn company(seed: Int) -> List<Guest> { cast.choose(seed, Inn(seed)).map(actor => Guest(actor)) }

test "pollen under a nose tickles that guest alone, by one for each grain" {
  var guests = company(1), air = Pollen(), dice = Dice(1, :weather)
  for _ in 0..5 { air.shed_yours(edit dice, guests[5].nose() + vec2(0, 30)) }

  air.shed_yours(edit dice, vec2(1400, 300))
  for _ in 0..120 { air.step(1.0 / 60, edit guests) }
  expect guests.map(guest => guest.tickle) == [0, 0, 0, 0, 0, 5]
  expect air.grains.size == 1

  for _ in 0..300 { air.step(1.0 / 60, edit guests) }
  expect air.grains.is_empty()
}

test "a sneeze blows the pollen out of reach" {
  var guests = company(1), air = Pollen(), dice = Dice(1, :weather)
  for _ in 0..20 { air.shed_yours(edit dice, guests[5].nose() + vec2(0, 30)) }

  air.blow_away(guests[5].nose())
  for _ in 0..120 { air.step(1.0 / 60, edit guests) }
  expect guests[5].tickle == 0
}

test "the first breeze fills just one nose, whose sneeze is the size of a lantern" {
  seed = each(1..=5)
  var guests = company(seed), air = Pollen(), dice = Dice(seed, :weather), wind = Breeze()
  story = Plan(seed, Inn(seed)).begin_tale()
  for _ in 0..600 {
    wind.step(1.0 / 60, edit dice, edit air, guests, story)
    air.step(1.0 / 60, edit guests)
  }

  tickled = guests.filter(guest => guest.tickle > 0)
  expect tickled.map(guest => (guest.actor.character.force, Int(guest.tickle))) == [(:sniffle, 14)]
}
