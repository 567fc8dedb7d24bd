test "every animal that there can be has a name of its own" {
  expect Set.of(List.filled_by(72, id => name_of(id))).size == 72
}

test "a portrait gives an animal's nest and its place in the chain" {
  world = World.under_way(1)
  expect portrait(0, world).family == "of the western nest"
  expect portrait(30, world).doing.starts_with("The queen.")

  hands = world.crews[0].chain.hands
  expect doing(hands[0], world) == "Passing earth back, as hand 1 of {hands.size}."
  expect doing(hands[hands.size - 1], world).starts_with("Last in the chain")
}
