import ../world { World, make_leaver, starve_west, step_starving, step_without_food, stock }
import ./rat { Role }

// The western larder is emptied ten seconds before the first drought.
const famine_start = 170.0

test "a starving family of fifteen loses a worker every twenty seconds of drought, down to ten" {
  set_time_limit(120s)
  var world = World.new(each(1..=4))
  expect starve_west(edit world, famine_start, 620.0) == [200, 220, 240, 260, 280]
  expect world.colony.families.map(family => family.members) == [10, 15, 15]
  expect world.colony.burrow.earth.census().left == 5 and world.colony.rats[0].role == :queen

  dug = world.colony.families[0].diggings.size
  expect starve_west(edit world, famine_start, 740.0).is_empty()
  expect world.colony.families[0].diggings.size > dug
  expect world.crews.count(crew => crew.family == 0) == 1
}

test "a bite at 195 seconds starts the twenty seconds afresh, from when it's eaten" {
  var world = World.new(1)
  expect starve_west(edit world, famine_start, 195.0).is_empty()
  stock(edit world, 0, 1.0)
  while not world.colony.families[0].is_hungry() { step_starving(edit world, famine_start) }

  emptied = world.time()
  while world.colony.leavers.is_empty() { step_starving(edit world, famine_start) }
  expect emptied > 195.0 and (world.time() - emptied - 20.0).abs() < 0.11
}

test "a drought's last twenty seconds count, and a family that has shrunk grows back to 24" {
  set_time_limit(120s)
  var world = World.new(1)
  while world.time() < 170.0 {
    stock(edit world, 0, 20.0)
    step_without_food(edit world)
  }

  expect world.colony.families[0].members == 21
  expect starve_west(edit world, famine_start, 520.5) == [200, 220, 240, 260, 280, 300, 500, 520]

  while world.time() < 900.0 {
    stock(edit world, 0, 20.0)
    step_without_food(edit world)
  }

  expect world.colony.families[0].members == 24
  expect world.colony.rats.count(rat => rat.family == 0 and rat.is_here()) == 24
}

// ## A worker with a scoop

fn holder(role: Role, world: World) -> RatId? {
  world.colony.rats.find_where(rat => {
    rat.role == role
      and world.colony.has_scoop(rat.id)
      and not world.crews.any(crew => crew.chain.depends_on(rat.id, world.colony))
  })
}

test "a worker that sets out with a scoop gets rid of it by its chain, and then walks to a hole" {
  set_time_limit(120s)
  (role, seed) = (each(Role.hauling, Role.digging), each(1..=8))
  var world = World.under_way(seed)
  while holder(role, world) is none { world.step(0.05) }
  id = holder(role, world) else panic("it was just found")
  make_leaver(edit world, id)
  expect not world.colony.rats[id].is_member()

  while world.colony.has_scoop(id) {
    expect world.crews.any(crew => crew.digger == id or crew.chain.hands.has(id))
    expect world.time() < 70.0
    world.step(0.05)
  }

  while world.colony.rats[id].is_here() {
    expect world.colony.burrow.earth.census().left == 0 and not world.colony.has_scoop(id)
    expect world.time() < 90.0
    world.step(0.05)
  }

  hole = world.colony.burrow.earth.bodies[id].cell
  expect hex.row_of(hole) == 0 and world.colony.burrow.earth.is_open(hole)
  expect world.colony.burrow.earth.census().left == 1

  // A crew that has broken up leaves no hand, scoop or mark of its route behind.
  world.run(30)
  expect not world.crews.any(crew => crew.digger == id or crew.chain.hands.has(id))
  hands = world.crews.flat_map(crew => crew.chain.hands + crew.chain.recruits)
  expect world.colony.rats.all(rat => (rat.role == :hauling) == hands.has(rat.id))
  expect world.colony.burrow.sites.sum(site => site.routes)
    == world.crews.sum(crew => crew.chain.route.size)
}

test "with nobody idle, a hand is spared, but never a chain's only one" {
  var world = World.under_way(1)
  var colony = copy world.colony
  hands = world.crews
    .filter(crew => crew.family == 0)
    .flat_map(crew => crew.chain.hands + crew.chain.recruits)
  for edit rat in colony.rats {
    if rat.role == :resting { rat.role = :pup }
  }

  var spared = 0
  while worker_to_spare(0, colony, world.crews) is some(id) {
    expect hands.has(id)
    colony.rats[id].role = :leaving
    spared += 1
  }

  expect spared > 0 and spared == hands.size - 2
}
