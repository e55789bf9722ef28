import ./helpers/worlds { run_seconds, tickle_to_the_brink, world_just_opened }
import ./scenery
import ./shapes { Force }

// The size of each disguise that he has had, oldest first, if none was in a hideout.
fn sizes_worn(inn: World) -> List<Force> {
  (inn.tale.shed + [inn.tale.disguise]).map(thing => thing.shape.niche.force)
}

// His tail may still twitch, so this is for the moment that he's hidden.
fn expect_no_trace(edit inn: World) {
  (drawn, him) = (inn.moving_strokes(), inn.tanuki.strokes())
  expect drawn[drawn.size - him.size..] == him and inn.painter.wet().is_empty()
  expect inn.tale.next_gap() is none
  for _ in 0..30 {
    expect inn.step(F32(step_seconds), is_hushed: true).is_empty()
    for k, stroke in inn.tanuki.strokes() {
      expect (stroke.center() - him[k].center()).length() < 0.1
    }
  }
}

test "wherever the tale has got to, three more sneezes come, and leave no trace" {
  set_time_limit(3m)
  var inn = world_just_opened(7)
  run_seconds(edit inn, each(0..=30))

  // A flight that's under way has already put its gap on the list.
  gaps_made = inn.tale.shed.size
  expect run_ahead(edit inn) == 3
  expect inn.tale.painted == gaps_made + 3
  expect_no_trace(edit inn)
}

// The first wisp sets out before he's painted, so these begin once that's over.
fn hidden_once() -> World {
  var inn = world_just_opened(7)
  run_ahead(edit inn)
  inn
}

test "a full nose goes first, and the breeze chooses the rest" {
  var inn = hidden_once(), untouched = hidden_once()
  tickle_to_the_brink(edit inn, :child)
  run_ahead(edit inn)
  run_ahead(edit untouched)
  expect sizes_worn(untouched)[4..6] == [:honk, :roar]
  expect sizes_worn(inn)[4..6] == [:squeak, :roar]
}

test "six full noses take turns, and three of them wait for the next round" {
  var inn = hidden_once()
  for number in 0..6 {
    tickle_to_the_brink(edit inn, inn.guests[number].actor.character)
  }

  expect run_ahead(edit inn) == 3
  expect inn.guests.map(one => one.is_on_the_brink()) == [false, false, false, true, true, true]
  expect run_ahead(edit inn) == 3
  expect sizes_worn(inn)[4..] == inn.guests.map(one => one.actor.character.force)
}

test "with 58 copied, the last two are painted and the inn is signed, with him in a hideout" {
  set_time_limit(3m)
  var inn = world_just_opened(each(1, 7))
  while inn.tale.painted < 58 or inn.tanuki.is_flying() { _ = inn.step(0.05) }
  expect inn.tale.shed.size == 58
  run_ahead(edit inn)
  expect inn.tale.painted == 60 and inn.plan.parts[inn.tale.disguise.place].is_hideout
  (paint, signature) = (inn.painter.finished, scenery.signature())
  expect paint[paint.size - signature.size..] == signature
  expect_no_trace(edit inn)
}

test "in a full inn, a fourth sneeze comes just when the third has brought him back" {
  set_time_limit(3m)
  var inn = world_just_opened(3), fourths = 0
  while not inn.tale.is_furnished() { run_ahead(edit inn) }
  for _ in 0..40 {
    var watched = copy inn, places: List<Size> = [inn.tale.disguise.place]
    while places.size < 5 {
      if watched.step(F32(step_seconds)).any(news => news is :sneezed(_, _)) {
        places.push(watched.tale.disguise.place)
      }
    }

    sneezes = if places[3] == places[0] { 4 } else { 3 }
    expect run_ahead(edit inn) == sneezes and inn.tale.disguise.place == places[sneezes]
    if sneezes == 4 { fourths += 1 }
  }

  expect fourths > 0
}
