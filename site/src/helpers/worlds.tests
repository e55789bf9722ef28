// Helpers for any test that has a World: to pass time in it, to find things, and to tickle noses.
import shading { Vec2 }
import ../cast { Character }
import ../guest { Guest, grains_to_sneeze }
import ../likeness { Likeness }
import ../world { News, World, step_seconds, steps_a_second }

// ## Passing time

// Takes the very steps that the page does.
pub fn run_seconds(edit inn: World, seconds: Int) -> ignorable List<News> {
  run_at_rate(edit inn, seconds, steps_a_second)
}

// Takes a third as many steps, for tests that have whole inns to get through.
pub fn run_seconds_coarsely(edit inn: World, seconds: Int) -> ignorable List<News> {
  run_at_rate(edit inn, seconds, 20)
}

fn run_at_rate(edit inn: World, seconds: Int, rate: Int) -> List<News> {
  var news = List<News>()
  for _ in 0..seconds * rate { news.append(inn.step(1 / F32(rate))) }
  news
}

// He has been painted this very step, and the first wisp of pollen is on its way.
pub fn world_just_opened(seed: Int) -> World {
  var inn = World(seed)
  while not inn.is_open() { _ = inn.step(F32(step_seconds)) }
  inn
}

// Returns the news of the sneeze.
pub fn await_sneeze(edit inn: World) -> ignorable News {
  loop {
    news = inn.step(F32(step_seconds))
    if news.first_where(item => item is :sneezed(_, _)) is some(sneeze) { return sneeze }
  }
}

// It ends at the very step in which he lands.
pub fn await_landing(edit inn: World) {
  if not inn.tanuki.is_flying() { await_sneeze(edit inn) }
  while inn.tanuki.is_flying() { _ = inn.step(F32(step_seconds)) }
}

// ## Finding things

pub fn guest_of(inn: World, character: Character) -> read Guest {
  inn.guests.first_where(one => one.actor.character == character) else panic("not here")
}

pub fn his_likeness(inn: World) -> Likeness { inn.plan.likeness(inn.tale.disguise) }

pub fn his_belly(inn: World) -> Vec2 { inn.tanuki.belly().center }

// The first copy is always the kettle.
pub fn kettle_copy_belly(inn: World) -> Vec2 {
  inn.plan.likeness(inn.tale.copies()[0]).belly.center
}

// ## Tickling noses

// No time passes, so the guest has yet to breathe it in.
pub fn shed_a_noseful(edit inn: World, character: Character) {
  nose = guest_of(inn, character).nose()
  for _ in 0..grains_to_sneeze { inn.shed_pollen(nose) }
}

// Time passes until the guest is ready to sneeze, and everyone holds it in meanwhile.
pub fn tickle_to_the_brink(edit inn: World, character: Character) {
  loop {
    one = guest_of(inn, character)
    if one.is_on_the_brink() { return }
    if one.tickle < grains_to_sneeze { inn.shed_pollen(one.nose()) }
    _ = inn.step(F32(step_seconds), is_hushed: true)
  }
}
