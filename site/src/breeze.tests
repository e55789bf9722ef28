import ./helpers/visits { visit_just_opened }
import ./helpers/worlds { guest_of }
import ./narrator { Narrator }
import ./visit { Visit }

// Sheds no pollen, and presses Breeze after each of these numbers of steps, round and round.
// Returns the seconds until the inn is signed.
fn expect_no_waste(seed: Int, pauses: [Int]) -> ignorable Int {
  var visit = Visit(seed), teller = Narrator(), sneezes = 0, presses = 0, paused = 0
  for step in 0..30 * 60 * 60 {
    paused += 1
    if not pauses.is_empty() and paused >= pauses[presses % pauses.size] {
      visit.call_breeze()
      (presses, paused) = (presses + 1, 0)
    }

    events = visit.step()
    if events.is_empty() { continue }
    for event in events { teller.hear(event) }
    expect not teller.caption(visit.inn.tale).contains("another nose")

    // Each sneeze leaves a gap, until he has been everywhere.
    sneezes += events.count(event => event is :tale(:sneezed(_, _)))
    expect visit.inn.tale.shed.size == min(sneezes, 60)
    if events.has(:tale(:signed)) { return step / 60 }
  }

  panic("the inn wasn't signed in half an hour")
}

test "left alone, an inn is signed in about a quarter of an hour, and no sneeze is wasted" {
  set_time_limit(3m)
  expect 13 * 60 < expect_no_waste(each(288, 31, 39, 86), []) < 16 * 60
}

test "Breeze wastes no sneeze, even if it's pressed every second" {
  set_time_limit(3m)
  expect_no_waste(7, [60])
}

// Breeze can be pressed as often as at every step, or not at all.
test "in any seed, however Breeze is pressed, the inn is signed with no sneeze wasted" (
  seed: Int,
  pauses: List<u8>,
  slowness: u8,
) {
  set_time_limit(10m)
  expect_no_waste(seed, pauses.map(pause => Int(pause) * (1 + slowness % 8)))
}

test "twelve roars of your own still go to the eight big places, and then to the big hideouts" {
  var visit = visit_just_opened(7), teller = Narrator(), roars = 0
  nose = guest_of(visit.inn, :cook).nose()
  while roars < 12 {
    visit.shed_pollen(nose)
    for event in visit.step() {
      teller.hear(event)
      if event is not :tale(:sneezed(:cook, _)) { continue }
      roars += 1
      story = visit.inn.tale
      expect story.disguise.shape.niche.force == :roar
      expect visit.inn.plan.parts[story.disguise.place].is_hideout == (roars > 8)
      expect teller.caption(story).ends_with("so try another nose.") == (roars > 8)
    }
  }
}
