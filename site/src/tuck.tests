import ./sketch
import ./true_form

test "the shares are those that README gives" {
  (finds, percent) = each((0, 100), (1, 90), (2, 80), (3, 72), (5, 63), (10, 55), (1_000_000, 50))
  expect (share_showing(finds) * 100).round() == F32(percent)
}

test "each of 200 finds leaves less showing than the last" {
  for finds in 1..=200 { expect share_showing(finds) < share_showing(finds - 1) }
}

test "until he has learned something, his tail is just as it's drawn" {
  tail = sketch.strokes_of((edit drawing) => true_form.paint_tail(edit drawing))
  expect tail.map(stroke => Tuck { lessons: 0, hidden_length: 8 }.press(stroke)) == tail
}
