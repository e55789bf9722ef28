// What happens behind the screens. It's only the world's own steps, taken all at once, so every
// rule of the tale holds there too.
import ./guest { Guest }
import ./painter
import ./world { World, step_seconds }

const least_sneezes = 3

// Runs the tale on until he's well hidden, and returns the number of sneezes that it took.
pub fn run_ahead(edit inn: World) -> ignorable Int {
  claim result == Guest.sneeze.calls.size and 3 <= result <= 4
  claim inn.tale.disguise.place != old inn.tale.disguise.place
  claim inn.is_calm() and (inn.is_open() or not old inn.is_open())
  claim painter.only_adds(old inn.painter.finished, inn.painter.finished)

  start = inn.tale.disguise.place
  var sneezes = 0
  while sneezes < least_sneezes or inn.tale.disguise.place == start {
    invariant 0 <= sneezes <= 3 or (sneezes == 4 and inn.tale.disguise.place != start)
    invariant Guest.sneeze.calls.size == sneezes

    sneezes += inn.step(F32(step_seconds)).count(news => news is :sneezed(_, _))
  }

  while not inn.is_calm() {
    invariant Guest.sneeze.calls.size == sneezes

    _ = inn.step(F32(step_seconds), is_hushed: true)
  }

  sneezes
}
