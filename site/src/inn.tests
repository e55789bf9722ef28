test "every inn has each room once, side by side, with the upper ones over the lower" (seed: Int) {
  inn = Inn(seed)
  expect inn.rooms().map(room => Int(room.kind)).sorted() == [0, 1, 2, 3, 4]
  expect inn.lower.left < inn.upper.left and inn.upper.right < inn.lower.right
  for storey in [inn.lower, inn.upper] {
    for k in 1..storey.rooms.size { expect storey.rooms[k].left == storey.rooms[k - 1].right }
  }
}

test "the seed decides the inn" {
  expect Inn(7) == Inn(7)
  layouts = List.filled_by(40, seed => Inn(seed).rooms().map(room => room.kind))
  expect Set.of(layouts).size >= 10
}
