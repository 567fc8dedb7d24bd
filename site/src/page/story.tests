import ../world { desert_with_families, make_leaver, step_fed, step_without_food, stock }

test "every animal that there can be has a name of its own" {
  expect Set.of(List.filled_by(1000, id => name_of(id))).size == 1000
  expect (name_of(15), name_of(87)) == ("Button", "Button 2")
}

test "a portrait gives an animal's nest and its place in the chain" {
  world = World.under_way(1)
  expect portrait(0, world).family == "of the western nest"
  expect portrait(30, world).doing.starts_with("The queen.")

  hands = world.crews[0].chain.hands
  expect doing(hands[0], world) == "Passing earth back, as hand 1 of {hands.size}."
  expect doing(hands[hands.size - 1], world).starts_with("Last in the chain")
}

test "a portrait says when an animal is leaving, even while it's still in its chain" {
  var world = World.under_way(1)
  id = world.crews[0].chain.hands[0]
  while not world.colony.has_scoop(id) { world.step(0.05) }
  make_leaver(edit world, id)
  expect doing(id, world) == "Leaving for good, once it's rid of its scoop."
  while world.colony.has_scoop(id) { world.step(0.05) }
  expect doing(id, world) == "Leaving for good, by the nearest hole."
}

test "a portrait says when a forager is fetching from relatives, there and back" {
  set_time_limit(120s)
  var world = World.new(1), doings = Set<Text>()
  while world.time() < 300.0 {
    for family, bites in [0.0, 11.0, 5.0] { stock(edit world, family, bites) }
    step_without_food(edit world)
    doings.add(doing(1, world))
  }

  expect doings.has("Off to fetch a bite from relatives in the middle nest.")
  expect doings.has("Bringing a bite home from relatives.")
}

test "a mover's portrait keeps its name, gives its new nest, and says it's moving until it's there" {
  set_time_limit(120s)
  var world = desert_with_families([20, 17, 14])
  id = world.colony.rats.find_where(rat => {
    rat.family == 0 and rat.role == :hauling and world.colony.has_scoop(rat.id)
  }) else panic("a western hand has a scoop")

  name = portrait(id, world).name
  expect world.send(id, 1) is none
  var doings = Set<Text>()
  while not doings.has("Off duty.") {
    card = portrait(id, world)
    expect (card.name, card.family) == (name, "of the middle nest") and world.time() < 780.0
    doings.add(card.doing)
    step_fed(edit world)
  }

  expect doings == Set.of([
    "Moving to the middle nest, once it's rid of its scoop.",
    "Moving to the middle nest.",
    "Off duty.",
  ])
}

test "each refusal has its own words, which name the animal and any nest that's in the way" {
  expect Set.of(Refusal.all.map(why => refusal(15, 2, why))).size == Refusal.all.size
  expect refusal(15, 2, :too_many) == "Button can't go: the eastern nest is full, with 24 members."
  expect refusal(87, 0, :no_tunnel) == "Button 2 can't go: no tunnel leads to the western nest yet."
}
