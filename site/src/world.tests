import math { tau }
import shading { direction }
import ./colony/fixtures { bare_soil, one_family, open_row }
import ./colony/paths
import ./rules/earth { Census }
import ./rules/hex
import ./rules/tubers { Buried }

test "three families begin in burrows that aren't joined" (seed: u16) {
  world = World.new(seed)
  earth = world.colony.burrow.earth
  nests = world.colony.families.map(family => family.nest[0])
  expect nests.size == 3
  expect paths.between(earth, nests[0], nests[1]) is none
  expect paths.between(earth, nests[1], nests[2]) is none
}

test "wherever the wild tubers are sown, a colony is founded and sets out in the same way" (
  seed: u16,
  food: u16,
) {
  var world = World.new(seed), twin = World.sown(seed, random.stream(food, 3))
  expect world.garden.buried.tubers != twin.garden.buried.tubers and world.soil == twin.soil
  world.step(0.05)
  twin.step(0.05)
  expect world.colony.burrow.earth.fills == twin.colony.burrow.earth.fills
  expect world.colony.burrow.earth.bodies == twin.colony.burrow.earth.bodies
  expect world.colony.families == twin.colony.families
  expect world.crews.map(crew => crew.course) == twin.crews.map(crew => crew.course)
}

test "diggers can't sense buried food: with none at all, they dig the same until they touch some" {
  seed = each(1..=4)
  var fed = World.new(seed), barren = World.new(seed)
  while fed.colony.count_of(:found) == 0 {
    expect fed.colony.burrow.earth.bodies == barren.colony.burrow.earth.bodies
    expect fed.crews.map(crew => crew.course) == barren.crews.map(crew => crew.course)
    barren.garden.buried = Buried.new()
    fed.step(0.05)
    barren.step(0.05)
  }

  expect fed.time() > 3.0 and barren.colony.count_of(:found) == 0
}

// The twin's ground is bare, and each tuber appears in it only for the step in which it's found.
test "long after the first find, diggers go as they would if each tuber appeared only when touched" {
  set_time_limit(120s)
  seed = each(1..=4)
  var fed = World.new(seed), twin = World.new(seed), rng = random.new(seed)
  for _ in 0..600 * 20 {
    if rng.chance(0.02) and rng.choice(fed.crews) is some(crew) {
      at = crew.position(fed.colony) + dice.any_direction(edit rng) * dice.between(edit rng, 1, 8)
      match rng.below(8) {
        0 => expect fed.rain(at.x) == twin.rain(at.x)
        1 => {
          fed.tap(at)
          twin.tap(at)
        }
        else => _ = fed.bury(at)
      }
    }

    hidden = copy fed.garden.buried.tubers
    fed.step(0.05)
    twin.garden.buried = Buried.new()
    for tuber in hidden {
      if not fed.garden.buried.tubers.has(tuber) { expect twin.garden.buried.add(tuber) }
    }

    twin.step(0.05)
    expect fed.colony.burrow.earth.bodies == twin.colony.burrow.earth.bodies
    expect fed.crews.map(crew => crew.course) == twin.crews.map(crew => crew.course)
    expect fed.colony.harvest == twin.colony.harvest
  }

  expect fed.colony.count_of(:found) > 50 and fed.garden.buried.tubers.size > 20
}

test "the digger at a tuber branches there, and one that's beyond a wall knows nothing of it" {
  var colony = one_family(), crews = List<Crew>()
  for (row, from, to) in [(6, 20, 34), (7, 20, 20), (8, 20, 20), (9, 20, 34)] {
    open_row(edit colony, row, from, to)
  }

  for row in [9, 6] {
    crew = Crew.new(0, edit colony) else panic("the family is idle")
    colony.rats[crew.digger].go_to(hex.cell_at(34, row), colony.burrow)
    crews.push(crew)
  }

  for _ in 0..200 { colony.step(0.05) }
  announce([Tuber { cell: hex.cell_at(35, 6), bites: 5 }], edit colony, edit crews, bare_soil)
  expect crews.map(crew => crew.course?.motive) == [none, :search]
}

// What the proofs leave to the animals' good sense.
fn expect_sound(world: World) {
  (colony, earth) = (world.colony, world.colony.burrow.earth)
  reached = Set.of(colony.families.flat_map(family => paths.survey(earth, family.nest[0]).cells))
  for cell in 0..hex.cell_count {
    if earth.homes[cell] { expect earth.is_open(cell) }
    if not earth.is_open(cell) { continue }
    expect reached.has(cell)
    expect world.soil.boulders.all(boulder => boulder.distance_to(colony.burrow.point(cell)) > 0)
  }
}

test "for twenty minutes, no tunnel is cut off from a nest and no crew gets stuck" {
  set_time_limit(120s)
  var world = World.new(each(1..=3))
  for _ in 0..20 {
    var yet_to_dig = world.crews.map(crew => crew.digger)
    for _ in 0..12 {
      for _ in 0..100 {
        world.step(0.05)
        yet_to_dig.retain(id => world.colony.rats[id].act != :gathering)
      }

      expect_sound(world)
    }

    expect yet_to_dig.all(id => not world.colony.rats[id].is_member())
  }

  ledger = world.colony.burrow.earth.ledger()
  expect ledger.packed > 300 and 600 < ledger.piled < 1800
}

test "an old colony fills in enough tunnels to leave room for wild tubers, and goes on finding them" {
  set_time_limit(240s)
  var world = World.new(each(1, 2))
  world.run(40 * 60)
  found = world.colony.count_of(:found)
  world.run(20 * 60)
  expect world.colony.burrow.earth.fills.count(fill => fill.native + fill.packed == 0) < 900
  expect world.colony.count_of(:found) - found >= 30
}

type Deed = bury | rain | tap
data Meddling { deed: Deed, x: u8, y: u8, pause: u8 }

test "whatever the viewer does, and wherever, the burrow stays sound" (meddlings: List<Meddling>) {
  set_time_limit(120s)
  var world = World.new(meddlings.size)
  for meddling in meddlings {
    at = vec2(F32(meddling.x) * 0.4 - 9, F32(meddling.y) * 0.2 - 12)
    match meddling.deed {
      :bury => _ = world.bury(at)
      :rain => _ = world.rain(at.x)
      :tap => world.tap(at)
    }

    world.run(Int(meddling.pause % 4))
  }

  expect_sound(world)
}

test "taps can lead a digger to a tuber that it would have missed" {
  var led = World.under_way(1)
  at = vec2(14, 30)
  expect led.bury(at)
  var left_alone = copy led
  for _ in 0..20 {
    if is_buried(at, led) { led.tap(at) }
    led.run(5)
    left_alone.run(5)
  }

  expect not is_buried(at, led) and is_buried(at, left_alone)
}

// A viewer who follows README.md may be a little late, and a little off.
test "the tuber in README.md's example is found within 75 seconds if it's tapped, and else isn't" {
  set_time_limit(120s)
  var led = opening_at(each(40.0, 45.0, 50.0))
  at = vec2(each(28, 31), each(21, 23))
  expect led.bury(at)
  var left_alone = copy led
  for _ in 0..15 {
    if is_buried(at, led) { led.tap(at) }
    until = led.time() + 5.0
    step_until(edit led, it => it.time() >= until)
    step_until(edit left_alone, it => it.time() >= until)
  }

  expect not is_buried(at, led) and is_buried(at, left_alone)
}

test "a tuber can't be buried on top of one that has been found" {
  var world = World.new(1)
  wall = world.colony.families[0].center + vec2(0, 1.8)
  expect world.bury(wall)
  world.step(0.05)
  expect world.colony.harvest.size == 1 and not world.bury(wall)
}

fn is_buried(at: Vec2, world: World) -> Bool {
  world.garden.buried.tubers.any(tuber => tuber.cell == land.cell_near(at))
}

// ## Every digger keeps digging

// A world that fails the test if a digger goes a minute without taking a scoop. `deadlines` says
// when each digger's minute is up. One that has set out for good is a digger no longer.
type Vigil { world: World, deadlines: Map<RatId, F64> = Map() }

// The world as the page opens it, watched from its founding.
fn Vigil.new(seed: Int) -> Vigil {
  var vigil = Vigil { world: World.new(seed) }
  for _ in 0..40 * 20 { vigil.step(0.05) }
  vigil
}

fn Vigil.step(edit self, seconds: F32) {
  holders = @world.crews.map(crew => crew.digger).filter(id => @world.colony.has_scoop(id))
  @world.step(seconds)
  for crew in @world.crews {
    id = crew.digger
    if not @world.colony.rats[id].is_member() { continue }
    if not @deadlines.has(id) or (@world.colony.has_scoop(id) and not holders.has(id)) {
      @deadlines[id] = @world.time() + 60.0
    }

    expect @world.time() < @deadlines[id]
  }
}

// Time passes in the page's own steps.
fn Vigil.wait(edit self, time: Duration) {
  for _ in 0..time.ms() * 60 / 1000 { @step(page_step) }
}

// A tap gives every digger a fresh minute.
fn Vigil.tap(edit self, at: Vec2) {
  @world.tap(at)
  @deadlines.clear()
}

fn Vigil.digger_at(self, crew: Int) -> Vec2 { @world.crews[crew].position(@world.colony) }

test "diggers that hear one another keep digging, in deserts where several come within earshot" {
  set_time_limit(240s)
  (seed, minutes) =
    each((120, 20), (52, 20), (125, 4), (25, 20), (102, 20), (132, 20), (294, 20), (300, 20))
  var vigil = Vigil.new(seed)
  vigil.wait(1m * minutes - 40s)
}

test "after a minute of taps to its left and right, a digger gets back to work" {
  set_time_limit(120s)
  var vigil = Vigil.new(1)
  crew = each(0..vigil.world.crews.size)
  for k in 0..120 {
    vigil.tap(vigil.digger_at(crew) + vec2(if k % 2 == 0 { -8 } else { 8 }, 0))
    vigil.wait(500ms)
  }

  vigil.wait(1m)
}

test "a digger keeps digging while tubers are buried under its nose" {
  set_time_limit(240s)
  var vigil = Vigil.new(83)
  for quarter in 0..12 * 60 * 4 {
    _ = vigil.world.bury(vigil.digger_at(0) + direction(F32(quarter)))
    vigil.wait(250ms)
  }
}

// Something that keeps happening near one digger, wherever it goes. It's `distance` body lengths
// away, at `hour` on a clock's face, and comes round every so many quarters of a second. With no
// `deed` of the viewer's, it's a relative's thump.
data Bother { deed: Deed?, hour: u8, distance: u8, quarters: u8 }
  where hour < 12 and 1 <= distance <= 20 and 1 <= quarters <= 16

fn Bother.offset(self) -> Vec2 { direction(F32(@hour) * tau / 12) * F32(@distance) }

fn keep_bothering(take vigil: Vigil, bothers: [Bother]) {
  for quarter in 0..90 * 4 {
    for k, bother in bothers {
      if (quarter + k) % Int(bother.quarters) != 0 { continue }
      at = vigil.digger_at(0) + bother.offset()
      match bother.deed {
        none => vigil.world.colony.note(:thumped, at)
        some(:bury) => _ = vigil.world.bury(at)
        some(:rain) => _ = vigil.world.rain(at.x)
        some(:tap) => if quarter < 20 * 4 { vigil.tap(at) }
      }
    }

    vigil.wait(250ms)
  }
}

test "whatever goes on around a digger, it takes a scoop each minute" (
  seed: u16,
  bothers: List<Bother>,
) {
  set_time_limit(240s)
  keep_bothering(Vigil.new(seed), bothers)
}

test "whatever goes on around a digger in a drought, as its family starves, it takes a scoop each minute" (
  seed: u16,
  bothers: List<Bother>,
) {
  set_time_limit(480s)
  var vigil = Vigil.new(seed)
  while vigil.world.time() < 190.0 {
    vigil.world.garden.buried = Buried.new()
    vigil.step(0.05)
  }

  keep_bothering(vigil, bothers)
}

test "a digger between a near thumper and a far one keeps digging" {
  near = Bother { deed: none, hour: 0, distance: 1, quarters: 1 }
  keep_bothering(Vigil.new(0), [near, Bother { ..near, distance: 6 }])
}

test "through twenty minutes of burying and rain, every digger takes a scoop each minute" {
  set_time_limit(240s)
  seed = each(1..=8)
  var vigil = Vigil.new(seed), rng = random.new(seed)
  for _ in 0..5 {
    pick = rng.below(vigil.world.crews.size)
    for _ in 0..4 * 60 * 4 {
      _ = vigil.world.bury(
        vigil.digger_at(pick % vigil.world.crews.size) + dice.any_direction(edit rng)
      )
      if rng.chance(0.003) { _ = vigil.world.rain(dice.between(edit rng, 0, land.width)) }
      vigil.wait(250ms)
    }
  }
}

// Every so many steps, the viewer tries to send away each hand and recruit of one digger.
fn keep_poaching(take vigil: Vigil, pick: Size, steps: Int) {
  for k in 0..4 * 60 * 20 {
    vigil.step(0.05)
    if k % steps != 0 { continue }
    chain = copy vigil.world.crews[pick % vigil.world.crews.size].chain
    for id in chain.hands + chain.recruits {
      for to in 0..3 { _ = vigil.world.send(id, to) }
    }
  }
}

test "a digger takes a scoop each minute, however often its hands are sent away" {
  set_time_limit(240s)
  (seed, steps) = (each(1..=6), each(1, 60, 200))
  var vigil = Vigil.new(seed)
  while vigil.world.time() < 600.0 { vigil.step(0.05) }
  keep_poaching(vigil, seed, steps)
}

fn are_all_joined(world: World) -> Bool {
  survey = paths.survey(world.colony.burrow.earth, world.colony.families[0].nest[0])
  world.colony.families.all(family => survey.steps_to(family.nest[0]) is not none)
}

test "all three burrows join within twenty minutes, and in half of the deserts within two" {
  set_time_limit(240s)
  var times = List<F64>()
  for seed in 1..=30 {
    var vigil = Vigil.new(seed)
    while not are_all_joined(vigil.world) {
      expect vigil.world.time() < 1200.0
      vigil.wait(1s)
    }

    times.push(vigil.world.time())
  }

  expect times.count(time => time <= 120.0) >= 15
}

// ## Seasons

fn wild_tubers_ever(world: World) -> Int {
  world.garden.buried.tubers.size + world.colony.count_of(:found)
}

test "in twenty deserts, no shower starts and no wild tuber comes up in a drought" {
  set_time_limit(240s)
  var showers = 0, sproutings = 0
  for seed in 1..=20 {
    var world = World.new(seed)
    while world.time() < 660.0 {
      (began, tubers) = (world.time(), wild_tubers_ever(world))
      world.step(0.05)
      if world.soil.showers.any(shower => shower.age < 0.06) {
        expect 300.0 <= began < 480.0 or began >= 600.0
        showers += 1
      }

      if wild_tubers_ever(world) > tubers {
        expect not (180.0 <= world.time() < 300.0 or 480.0 <= world.time() < 600.0)
        sproutings += 1
      }
    }
  }

  expect showers > 40 and sproutings > 40
}

// Thirty minutes end with the sixth drought.
test "of twenty deserts left alone, fifteen lose five animals, and fifteen end with 45" {
  set_time_limit(480s)
  var ends = List<Census>()
  for seed in 1..=20 {
    var vigil = Vigil.new(seed)
    while vigil.world.time() < 1800.0 { vigil.step(0.05) }
    ends.push(vigil.world.colony.burrow.earth.census())
  }

  expect ends.count(end => end.left >= 5) >= 15
  expect ends.count(end => end.here >= 45) >= 15
}

// It goes in the nearest free soil that has a tunnel against it.
fn bury_by_tunnel(edit world: World, near: Vec2) {
  walls = land.cells_near(near, 14)
    .filter(cell => not world.colony.burrow.open_neighbors(cell).is_empty())
    .sorted_by(cell => land.distance(land.center_of(cell), near))
  for wall in walls {
    if world.bury(land.center_of(wall)) { return }
  }
}

test "with a tuber by each nest every thirty seconds, nobody leaves any of twenty deserts" {
  set_time_limit(480s)
  var vigil = Vigil.new(each(1..=20))
  for _ in 0..60 {
    for nest in vigil.world.colony.families.map(family => family.center) {
      bury_by_tunnel(edit vigil.world, nest)
    }

    for _ in 0..30 * 20 { vigil.step(0.05) }
  }

  expect vigil.world.colony.leavers.is_empty()
}

test "the viewer can still bury, rain and tap in a drought" {
  var world = World.new(1)
  world.run(200)
  expect world.bury(vec2(14, 30)) and world.rain(14)
  world.tap(vec2(14, 30))
  world.run(10)
  expect world.soil.wetness_at(vec2(14, 3)) == 1 and world.colony.count_of(:tapped) == 1
}
