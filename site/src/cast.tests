test "every cast has six different characters, and all four sneezes" (seed: Int) {
  actors = choose(seed, Inn(seed))
  expect Set.of(actors.map(actor => actor.character)).size == 6
  for force in Force.all { expect actors.any(actor => actor.character.force == force) }
}

test "the seed decides the guests, and everyone gets a turn" {
  expect choose(3, Inn(3)) == choose(3, Inn(3))
  casts = List.filled_by(20, seed => choose(seed, Inn(seed)).map(actor => actor.character))
  for character in Character.all { expect casts.any(characters => characters.has(character)) }
}
