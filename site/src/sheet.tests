test "the whole sheet shows at first, in a wide window or a tall one" {
  camera = View {}.camera(each(vec2(2000, 500), vec2(390, 800)))
  far_corner = camera.top_left + camera.size
  expect camera.top_left.x < 0 and camera.top_left.y < 0
  expect far_corner.x > size.x and far_corner.y > size.y
}

test "zooming keeps the same point under the pointer" {
  (window, pointer) = (vec2(1788, 968), vec2(500, 700))
  closer = View {}.pinched(window, pointer, pointer, 2)
  expect closer.camera(window).size == window / 2
  expect (closer.point_under(window, pointer) - vec2(486, 686)).length() < 0.01
}

test "the painting can't be dragged out of the window" {
  window = vec2(1788, 968)
  dragged = View { zoom: 2 }.pinched(window, vec2(0, 0), vec2(9000, 9000), 1)
  expect dragged.camera(window).top_left == vec2(-14, -14)
}
