import ./cast { Character }
import ./inn { Inn }
import ./plan { Plan }

fn tale_after(sneezes: [Force]) -> Tale {
  var story = Plan(7, Inn(7)).begin_tale()
  for force in sneezes { story.sneeze(force) }
  story
}

test "no caption is longer than the one that the page keeps room for" (
  news: News,
  force: Force,
  times: u8,
) {
  expect caption(news, tale_after(List.filled(times, force))).size <= longest.size
}

test "nor is any guest's sneeze, whatever shape it bursts" {
  for who in Character.all {
    story = tale_after(List.filled(60, who.force))
    expect Shape.all.all(shape => caption(:sneezed(who, shape), story).size <= longest.size)
  }
}

test "from the ninth roar, the caption says to try another nose, until one is tried" {
  plain = "The cook roars, and the cloud takes wing!"
  advice = " There's no room for more roar-sized things, so try another nose."
  roars = List.filled(each(1..=12), Force.roar)
  expected = if roars.size <= 8 { "{plain}" } else { "{plain}{advice}" }
  expect caption(:sneezed(:cook, :cloud), tale_after(roars)) == expected
  expect caption(:sneezed(:child, :cloud), tale_after(roars + [Force.squeak]))
    == "The child squeaks, and the cloud takes wing!"
}

test "once he has been everywhere, no caption says to try another nose" {
  var story = tale_after(Force.all.flat_map(force => List.filled(60, force)))
  for who in Character.all {
    for _ in 0..3 {
      story.sneeze(who.force)
      expect caption(:sneezed(who, :cloud), story).ends_with("takes wing!")
    }
  }
}
