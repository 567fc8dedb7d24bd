import ./colony/paths
import ./rules/tubers { Buried }

test "three families begin in burrows that aren't joined" (seed: u16) {
  world = World.new(seed)
  earth = world.colony.burrow.earth
  nests = world.colony.families.map(family => family.nest[0])
  expect nests.size == 3
  expect paths.between(earth, nests[0], nests[1]) is none
  expect paths.between(earth, nests[1], nests[2]) is none
}

test "diggers can't sense buried food: with none at all, they dig the same until they touch some" {
  seed = each(1..=4)
  var fed = World.new(seed), barren = World.new(seed)
  while fed.colony.tubers_found == 0 {
    expect fed.colony.burrow.earth.bodies == barren.colony.burrow.earth.bodies
    expect fed.crews.map(crew => crew.course) == barren.crews.map(crew => crew.course)
    barren.garden.buried = Buried.new()
    fed.step(0.05)
    barren.step(0.05)
  }

  expect fed.time() > 3.0 and barren.colony.tubers_found == 0
}
