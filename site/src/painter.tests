import shading { vec2 }
import ./pigments
import ./strokes { Paint }

fn row_of_dabs() -> List<Stroke> {
  paint = Paint { color: pigments.sumi }
  List.filled_by(100, k => Stroke.dab(vec2(F32(k), 50), vec2(1, 0), 1, paint))
}

test "the brush lays strokes in order, and goes where they are" {
  var painter = Painter()
  painter.begin(row_of_dabs(), :dries, 1)
  while painter.finished.size < 50 { expect not painter.step(0.1) }
  expect painter.finished == row_of_dabs()[..50]
  expect (painter.brush.tip - vec2(50, 50)).length() < 1

  while not painter.step(0.1) {}
  expect painter.finished == row_of_dabs() and painter.is_idle()
}

test "paint that stays wet shows while it's painted, and leaves nothing on the paper" {
  var painter = Painter()
  painter.begin(row_of_dabs(), :stays_wet, 1)
  while painter.wet().size < 50 { expect not painter.step(0.1) }
  while not painter.step(0.1) {}
  expect painter.finished.is_empty() and painter.wet().is_empty()
}
