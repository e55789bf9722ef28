// Keeps the best total in this browser. A game counts from its fifth score, but its total is told
// only as it ends, so the two moments each have a function here.
import storage
import ./best { Best }
import ./game { Total }

// A game is just as good if this can't be saved, so nobody is told.
live saved = storage.slot("best", Best {}, shows_notice: false)
pub live best_total = @saved.value.total

// The total of the last game that counted, if it beat the best.
var new_best: Total? = none

// The fifth round has scored.
pub fn enter(total: Total) {
  @new_best = if @saved.change(it => it.record(total)) { total } else { none }
}

// The game has ended. Returns whether it beat the best, and no other tab has done better since.
pub fn confirm_new_best() -> Bool {
  total = @new_best else return false
  @saved.read_again()

  // A save that failed gets a second try.
  if @saved.has_failed { _ = @saved.change(it => it.record(total)) }
  @best_total <= total
}
