import ./cast { Character }
import ./helpers/visits { caption_after }
import ./inn { Inn }
import ./plan { Plan }

fn tale_after(sneezes: [Force]) -> Tale {
  var story = Plan(7, Inn(7)).begin_tale()
  for force in sneezes { story.sneeze(force) }
  story
}

test "no caption is longer than the one that the page keeps room for" (
  news: News,
  force: Force,
  times: u8,
) {
  expect caption_after(news, tale_after(List.filled(times, force))).size <= longest.size
}

test "nor is any guest's sneeze, whatever shape it bursts" {
  for who in Character.all {
    story = tale_after(List.filled(60, who.force))
    expect Shape.all.all(shape => caption_after(:sneezed(who, shape), story).size <= longest.size)
  }
}

test "from the ninth roar, the caption says to try another nose, until one is tried" {
  plain = "The cook roars, and the cloud takes wing!"
  advice = " There's no room for more roar-sized things, so try another nose."
  roars = List.filled(each(1..=12), Force.roar)
  expected = if roars.size <= 8 { "{plain}" } else { "{plain}{advice}" }
  expect caption_after(:sneezed(:cook, :cloud), tale_after(roars)) == expected
  expect caption_after(:sneezed(:child, :cloud), tale_after(roars + [Force.squeak]))
    == "The child squeaks, and the cloud takes wing!"
}

test "once he has been everywhere, no caption says to try another nose" {
  var story = tale_after(Force.all.flat_map(force => List.filled(60, force)))
  for who in Character.all {
    for _ in 0..3 {
      story.sneeze(who.force)
      expect caption_after(:sneezed(who, :cloud), story).ends_with("takes wing!")
    }
  }
}

fn nine_roars() -> Tale { tale_after(List.filled(9, Force.roar)) }

test "nor is any caption of a game longer than that" (event: Event, is_best: Bool) {
  // A round's result never has the advice after it, and has a test of its own.
  if event is :round_over(_) { return }
  var teller = Narrator()
  teller.hear(event, is_best: is_best)
  expect teller.caption(tale_after(List.filled(60, Force.sniffle))).size <= longest.size
}

test "a round's result names his shape, and any copy whose cost ended it" {
  won = Outcome { round: 2, shape: :owl, score: 9, tap: :caught(:owl) }
  lost = Outcome { ..won, score: 0, tap: none }
  expect describe_outcome(won) == "Found him! He insists that he's an owl. Round 2 scores 9."
  expect describe_outcome(lost) == "Time's up! He was an owl. Round 2 scores 0."
  expect describe_outcome(Outcome { ..lost, tap: :only_a_copy(:moon) })
    == "That's only a moon, if a plump one. Time's up! He was an owl. Round 2 scores 0."
  for shape in Shape.all {
    wordiest = Outcome { ..lost, shape, tap: :only_a_copy(shape) }
    expect describe_outcome(wordiest).size <= longest.size
  }
}

test "the advice to try another nose is left out of a game, and returns afterwards" {
  var teller = Narrator()
  teller.hear(:tale(:only_a_copy(:kettle)))
  expect teller.caption(nine_roars(), is_playing: true) == "That's only a kettle, if a plump one."
  teller.hear(each(Event.stopped, Event.finished(120)))
  expect teller.caption(nine_roars()).ends_with("so try another nose.")
  expect not teller.caption(tale_after([Force.squeak])).contains("nose")
}

test "the total stays for six seconds, and then any news that it has kept waiting is told" {
  var teller = Narrator()
  story = tale_after([])
  teller.hear(:finished(121), is_best: true)
  teller.hear(:tale(:sneezed(:cook, :moon)))
  for _ in 0..6 * 60 {
    expect teller.caption(story) == "You scored 121 out of 200, which beats your best!"
    teller.step()
  }

  expect teller.caption(story) == "The cook roars, and the moon takes wing!"
}

test "a new game doesn't wait for the last one's total" {
  var teller = Narrator()
  teller.hear(:finished(120))
  expect teller.caption(tale_after([])) == "You scored 120 out of 200."
  teller.hear(:hiding(1))
  expect teller.caption(tale_after([]), is_playing: true).starts_with("The screens slide shut")
}
