// Helpers for any test that has a Visit, with or without a game, and for the captions that it gets.
import shading { vec2 }
import ../game { Phase }
import ../narrator { Narrator }
import ../tale { Tale }
import ../visit { Event, Visit }
import ../world { News }

// A point where a tap finds nothing, as seed 7's first round begins.
pub const bare_paper = vec2(1100, 280)

// ## Passing time

pub fn run_steps(edit visit: Visit, steps: Int) -> ignorable List<Event> {
  var events = List<Event>()
  for _ in 0..steps { events.append(visit.step()) }
  events
}

pub fn run_to_phase(edit visit: Visit, phase: Phase) -> ignorable List<Event> {
  var events = List<Event>()
  while visit.game?.phase != phase { events.append(visit.step()) }
  events
}

// ## Places to start from

// He has been painted this very step.
pub fn visit_just_opened(seed: Int) -> Visit {
  var visit = Visit(seed)
  while not visit.inn.is_open() { _ = visit.step() }
  visit
}

// Seed 7 is untouched for 25 seconds, and then a game begins.
pub fn game_just_started() -> Visit {
  var visit = Visit(7)
  run_steps(edit visit, 25 * 60)
  expect visit.inn.tale.disguise.shape == :lantern and visit.inn.tale.next_gap()?.shape == :kettle
  expect visit.start_game() == :hiding(1)
  visit
}

// The screens have just opened on that game.
pub fn in_first_round() -> Visit {
  var visit = game_just_started()
  expect run_to_phase(edit visit, :seeking) == [:seeking(1)]
  visit
}

// ## Captions

// The caption just after this news, outside a game.
pub fn caption_after(news: News, story: Tale) -> Text {
  var teller = Narrator()
  teller.hear(:tale(news))
  teller.caption(story)
}
