// The best total of any finished game, in the form that the browser keeps it.
import json { Json }
import ./game { Total }

pub data Best { total: Total = 0 }
pub Best is Json

// Returns whether this total beats the best. Equaling it doesn't.
pub fn Best.record(edit self, total: Total) -> Bool {
  claim result == (total > old @total) and @total == max(old @total, total)

  if total <= @total { return false }
  @total = total
  true
}

test "only a higher total beats the best" {
  var best = Best {}
  expect not best.record(0) and best.record(120)
  expect not best.record(119) and not best.record(120) and best.total == 120
  expect best.record(121) and best.total == 121
}
