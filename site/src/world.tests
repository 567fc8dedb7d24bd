import ./colony/paths

test "three families begin in burrows that aren't joined" (seed: u16) {
  world = World.new(seed)
  earth = world.colony.burrow.earth
  nests = world.colony.families.map(family => family.nest[0])
  expect nests.size == 3
  expect paths.between(earth, nests[0], nests[1]) is none
  expect paths.between(earth, nests[1], nests[2]) is none
}
