import ./helpers/ruler { is_at }

test "a curve passes through its points, and runs straight into a corner" {
  expect is_at(curve("0,0 10,-5 20,0")[points_per_bend], 10, -5)
  expect length(curve("0,0 30,0! 30,40")).is_near(70, 0.01)
  expect length(curve("0,0 30,0 30,40")) > 70.5
}

test "a route is divided by length, however its points are spaced" {
  [first, second, third, last] = divided(lines("0,0 1,0 1,0 10,0 10,20"), 3) else panic("not four")
  expect is_at(first, 0, 0) and is_at(second, 10, 0)
  expect is_at(third, 10, 10) and is_at(last, 10, 20)
}

test "a turned outline is half way round at the middle of its foot" {
  expect is_at(divided(turned("10,-40 25,-20 8,0"), 2)[1], 0, 0)
}

test "a bow to the right sags down" { expect is_at(bow(vec2(0, 0), vec2(20, 0), 3)[6], 10, 3) }

test "a joint turns with the drawing that it's part of, and is mirrored with it" {
  body = Stance { at: vec2(100, 50), scale: 2, facing: -1 }
  arm = body.jointed(vec2(5, -10), angle: tau / 4)
  expect is_at(arm.at, 90, 30)
  expect is_at(arm.place(vec2(3, 0)), 90, 36)
}
