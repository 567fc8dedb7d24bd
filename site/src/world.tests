import ./colony/paths
import ./rules/hex
import ./rules/tubers { Buried }

test "three families begin in burrows that aren't joined" (seed: u16) {
  world = World.new(seed)
  earth = world.colony.burrow.earth
  nests = world.colony.families.map(family => family.nest[0])
  expect nests.size == 3
  expect paths.between(earth, nests[0], nests[1]) is none
  expect paths.between(earth, nests[1], nests[2]) is none
}

test "diggers can't sense buried food: with none at all, they dig the same until they touch some" {
  seed = each(1..=4)
  var fed = World.new(seed), barren = World.new(seed)
  while fed.colony.count_of(:found) == 0 {
    expect fed.colony.burrow.earth.bodies == barren.colony.burrow.earth.bodies
    expect fed.crews.map(crew => crew.course) == barren.crews.map(crew => crew.course)
    barren.garden.buried = Buried.new()
    fed.step(0.05)
    barren.step(0.05)
  }

  expect fed.time() > 3.0 and barren.colony.count_of(:found) == 0
}

// What the proofs leave to the animals' good sense.
fn expect_sound(world: World) {
  (colony, earth) = (world.colony, world.colony.burrow.earth)
  reached = Set.of(colony.families.flat_map(family => paths.survey(earth, family.nest[0]).cells))
  for cell in 0..hex.cell_count {
    if colony.burrow.sites[cell].is_home { expect earth.is_open(cell) }
    if not earth.is_open(cell) { continue }
    expect reached.has(cell)
    expect world.soil.boulders.all(boulder => boulder.distance_to(colony.burrow.point(cell)) > 0)
  }
}

test "for twenty minutes, no tunnel is cut off from a nest and no crew gets stuck" {
  set_time_limit(120s)
  var world = World.new(each(1..=3))
  for _ in 0..20 {
    var has_dug = List.filled(world.crews.size, false)
    for _ in 0..12 {
      for _ in 0..100 {
        world.step(0.05)
        for k, edit flag in has_dug {
          if world.colony.rats[world.crews[k].digger].act == :gathering { flag = true }
        }
      }

      expect_sound(world)
    }

    expect has_dug.all(it => it)
  }

  ledger = world.colony.burrow.earth.ledger()
  expect ledger.packed > 300 and 600 < ledger.piled < 1800
}

type Deed = bury | rain | tap
data Meddling { deed: Deed, x: u8, y: u8, pause: u8 }

test "whatever the viewer does, and wherever, the burrow stays sound" (meddlings: List<Meddling>) {
  set_time_limit(120s)
  var world = World.new(meddlings.size)
  for meddling in meddlings {
    at = vec2(F32(meddling.x) * 0.4 - 9, F32(meddling.y) * 0.2 - 12)
    match meddling.deed {
      :bury => _ = world.bury(at)
      :rain => _ = world.rain(at.x)
      :tap => world.tap(at)
    }

    world.run(Int(meddling.pause % 4))
  }

  expect_sound(world)
}

test "taps can lead a digger to a tuber that it would have missed" {
  var led = World.under_way(1)
  at = vec2(14, 30)
  expect led.bury(at)
  var left_alone = copy led
  for _ in 0..20 {
    if is_buried(at, led) { led.tap(at) }
    led.run(5)
    left_alone.run(5)
  }

  expect not is_buried(at, led) and is_buried(at, left_alone)
}

fn is_buried(at: Vec2, world: World) -> Bool {
  world.garden.buried.tubers.any(tuber => tuber.cell == land.cell_near(at))
}
