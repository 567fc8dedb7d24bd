// All that the tests use to stage a world. They import these from ./world, whose private parts this
// file may change, and no build includes it.
import ./colony/colony { Move }
import ./colony/events { What }
import ./colony/rat { Rat }
import ./rules/tubers { Buried }

// ## Time passing

// The page takes sixty steps a second. `World.run` takes twenty, and so do most tests.
pub const page_step: F32 = F32(1.0 / 60.0)

// Time passes in the page's steps.
pub fn step_until(edit world: World, is_time: fn(World) -> Bool) {
  while not is_time(world) { world.step(page_step) }
}

pub fn step_without_food(edit world: World) {
  world.garden.buried = Buried.new()
  world.step(0.05)
}

// Every family has enough to stay, and too little for a pup.
pub fn step_fed(edit world: World) {
  for family in 0..3 { stock(edit world, family, 8.0) }
  world.step(0.05)
}

// Time passes, with every family fed, until some animal is as wanted.
pub fn wait_for(edit world: World, is_wanted: fn(Rat) -> Bool) -> RatId {
  deadline = world.time() + 120.0
  loop {
    if world.colony.rats.find_where(is_wanted) is some(id) { return id }
    expect world.time() < deadline
    step_fed(edit world)
  }
}

pub fn off_duty(family: Size, edit world: World) -> RatId {
  wait_for(edit world, rat => rat.family == family and rat.role == :resting)
}

// ## Deserts to start from

// The desert that the page shows at a time, if it's left alone.
pub fn opening_at(time: F64) -> World {
  var world = World.under_way(1)
  step_until(edit world, it => it.time() >= time)
  world
}

// A desert that's eleven minutes old, with its burrows joined, and its families fed and brought to
// these sizes by magic. The page never shows this one.
pub fn desert_with_families(sizes: [Int]) -> World {
  var world = World.new(1)
  world.run(600)
  for family, size in sizes {
    while world.colony.families[family].members < size { adopt(edit world, family) }
    while world.colony.families[family].members > size { thin_out(edit world, family) }
  }

  for _ in 0..60 * 20 { step_fed(edit world) }
  world
}

// A family gains a grown worker.
fn adopt(edit world: World, family: Size) {
  bed = world.colony.families[family].pantry()
  world.colony.rats.push(Rat.new(edit world.colony.burrow, bed, family, :resting))
  world.colony.families[family].members += 1
}

// A family loses the worker that hunger would choose, as if it had starved since the founding.
fn thin_out(edit world: World, family: Size) {
  stock(edit world, family, 0.0)
  world.colony.families[family].hungry_since = 0.0
  leavers = world.colony.leavers.size
  leaving.drive_away(family, edit world.colony, world.crews)
  expect world.colony.leavers.size == leavers + 1
}

// ## Making things happen

// Something happens by magic, `seconds` from now.
pub fn stage(edit world: World, what: What, seconds: F64) {
  world.colony.burrow.time += seconds
  world.colony.note(what, vec2(42, 10))
}

pub fn stock(edit world: World, family: Size, bites: F64) {
  world.colony.families[family].larder = bites
}

// A worker sets out for good, as if its family had been starving.
pub fn make_leaver(edit world: World, id: RatId) {
  stock(edit world, world.colony.rats[id].family, 0.0)
  world.colony.part_with(id)
}

// Sends the first worker that can go, of one family or of any. It goes to the next nest, unless
// it's given another.
pub fn send_someone(edit world: World, from: Size? = none, to: Size? = none) -> Move? {
  for id in 0..world.colony.rats.size {
    family = world.colony.rats[id].family
    if family == (from else family) and world.send(id, to else (family + 1) % 3) is none {
      return world.colony.moves.last()
    }
  }

  none
}

// ## Hunger

// The western larder is emptied at `from` seconds, and then left alone. There's nothing to find,
// and the other families have too little to share.
pub fn step_starving(edit world: World, from: F64) {
  for family in 0..3 {
    if family > 0 or world.time() < from { stock(edit world, family, 5.0) }
  }

  if from <= world.time() < from + 1.0 { stock(edit world, 0, 0.0) }
  step_without_food(edit world)
}

// Takes such steps up to `end`, and returns the whole seconds at which workers set out for good.
pub fn starve_west(edit world: World, from: F64, end: F64) -> List<Int> {
  var times = List<Int>()
  while world.time() < end {
    (now, leavers) = (world.time(), world.colony.leavers.size)
    step_starving(edit world, from)
    for _ in leavers..world.colony.leavers.size {
      expect now - now.floor() < 0.06
      times.push(now.floor().to_int_clamped())
    }
  }

  times
}
