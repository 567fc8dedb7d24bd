import ../world { World, make_leaver }

test "a leaver comes out of its hole, runs along the ground with no jump, and goes out of sight" {
  var world = World.under_way(each(1..=4)), mounds = Mounds.new()
  id = world.crews[each(0, 5)].chain.hands[0]
  make_leaver(edit world, id)
  while world.colony.rats[id].is_here() {
    expect figure(world.colony.rats[id], world.colony.burrow, mounds) is none
    world.step(0.05)
  }

  mounds.follow(world.colony.burrow.earth, 60)
  hole = world.colony.rats[id].position(world.colony.burrow)
  var last = hole, steps = 0
  while figure(world.colony.rats[id], world.colony.burrow, mounds) is some(seen) {
    expect land.distance(seen.middle, last) < 0.7 and 0 < seen.middle.x < land.width

    // Its back arches over a crest.
    waist = seen.middle + seen.along.normalize_or_zero().perpendicular() * seen.bend
    if steps > 60 {
      expect -0.7 < waist.y + height_at(mounds.heights, waist.x) < 0
    }

    (last, steps) = (seen.middle, steps + 1)
    world.step(0.05)
  }

  expect steps > 200 and (last.x - hole.x).abs() > 30
}
