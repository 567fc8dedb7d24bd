// A desert and the colony under it. Nothing here draws, so a test can run it for as long as it
// likes.
import random { Rng }
import shading { Vec2, vec2 }
import ./colony/colony { Colony }
import ./colony/crew { Crew }
import ./colony/family { Family, crews_for }
import ./colony/forage
import ./colony/guess
import ./colony/leaving
import ./colony/moving { Refusal }
import ./colony/rat { RatId }
import ./colony/silt
import ./desert/dice
import ./desert/garden { Garden }
import ./desert/land
import ./desert/soil { Soil }
import ./rules/hex
import ./rules/season
import ./rules/tubers { Tuber }

pub type World {
  pub readonly soil: Soil,
  pub readonly garden: Garden,
  pub readonly colony: Colony,
  pub readonly crews: List<Crew> = [],
  weather: Rng,
}
  // Each family's nest stays open, so there's always a bed for a pup.
  claim @colony.is_housed()

pub fn World.new(seed: Int) -> World { World.sown(seed, random.stream(seed, 2)) }

// `food` decides where the wild tubers grow, and nothing else.
fn World.sown(seed: Int, take food: Rng) -> World {
  var rng = random.stream(seed, 0)
  nest_centers = List.filled_by(3, k => {
    x = land.width * (0.18 + 0.32 * F32(k)) + dice.between(edit rng, -2, 2)
    vec2(x, dice.between(edit rng, 9, 18))
  })

  soil = Soil.new(edit rng, nest_centers)
  colony = Colony.new(random.stream(seed, 1), nest_centers)
  garden = Garden.new(food, soil, colony.burrow.earth)
  World { soil, garden, colony, weather: rng }
}

// A world as the viewer first sees it, with the first tunnels already begun.
pub fn World.under_way(seed: Int) -> World {
  var world = World.new(seed)
  world.run(40)
  world
}

// Skips ahead, in longer steps than the page takes.
pub fn World.run(edit self, seconds: Int) {
  for _ in 0..seconds * 20 { @step(0.05) }
}

pub fn World.time(self) -> F64 { @colony.burrow.time }

// ## What the viewer does

// Returns false if there's no room for a tuber there.
pub fn World.bury(edit self, at: Vec2) -> Bool {
  claim is_same_but_for_food(self, old self)

  cell = land.cell_near(at) else return false
  if @colony.harvest.any(found => hex.touches(found.cell, cell)) { return false }
  @garden.plant(at, 12, @soil, @colony.burrow.earth)
}

// Returns false if it's raining there already.
pub fn World.rain(edit self, x: F32) -> Bool { @soil.start_shower(x) }

// A tap in the sky lands on the ground below it.
pub fn World.tap(edit self, at: Vec2) {
  @colony.note(
    :tapped,
    vec2(at.x.clamp(1, land.width - 1), at.y.clamp(guess.ceiling, land.depth - 1)),
  )
}

// Sends a worker to live with another family, or else says why it can't go.
pub fn World.send(edit self, id: RatId, to: Size) -> Refusal? {
  require id < @colony.rats.size, to < @colony.families.size
  spec rat = old @colony.rats[id]
  claim if result is not none { identical(self, old self) }
  claim if result is none {
    rat.role is :resting | :hauling
      and @colony.rats[id].family == to
      and @colony.rats[id].role == :moving
      and @colony.families[rat.family].members >= 10
      and @colony.families[to].members <= 24
  }

  claim if rat.role is :resting | :hauling and to != rat.family {
    match result {
      none | some(:no_tunnel | :needed) => true
      some(:too_few) => @colony.families[rat.family].members <= 10
      some(:too_many) => @colony.families[to].members >= 24
      else => false
    }
  }

  // One member changes family. Every larder and every count of hungry seconds is as it was.
  claim @colony.families.size == old @colony.families.size
  claim if result is none {
    every k, was in old @colony.families {
      gain = if k == to { 1 } else if k == rat.family { -1 } else { 0 }
      @colony.families[k].members == was.members + gain
        and identical(Family { ..@colony.families[k], members: was.members }, was)
    }
  }

  // Nobody is made, lost or shifted, and there are as many crews as before.
  claim identical(@colony.burrow, old @colony.burrow) and @colony.rats.size == old @colony.rats.size
  claim @colony.leavers == old @colony.leavers
  claim @colony.count_of(:born) == old @colony.count_of(:born)
  claim @crews.size == old @crews.size

  moving.send(id, to, edit @colony, edit @crews)
}

// ## Time passing

pub fn World.step(edit self, seconds: F32) {
  step_blind(edit @colony, edit @crews, edit @soil, edit @weather, seconds)
  @garden.step(@soil, @colony.burrow.earth, @time(), seconds)
  announce(@garden.buried.uncover(@colony.burrow.earth), edit @colony, edit @crews, @soil)
}

// All that happens without regard to the hidden tubers, which is why it isn't given the World.
fn step_blind(
  edit colony: Colony,
  edit crews: List<Crew>,
  edit soil: Soil,
  edit weather: Rng,
  seconds: F32,
) {
  proved require colony.is_housed()
  claim colony.is_housed()

  step_weather(edit colony, edit soil, edit weather, seconds)
  for family in 0..colony.families.size {
    leaving.drive_away(family, edit colony, crews)
    muster_crew(family, edit colony, edit crews)
  }

  for edit crew in crews { crew.step(edit colony, soil, seconds) }
  crews.retain(crew => not crew.has_broken_up)
  for id in 0..colony.rats.size {
    forage.step(id, edit colony, seconds)
    leaving.step(id, edit colony)
    moving.step(id, edit colony)
  }

  colony.step(seconds)
}

// In the first year, and in every drought, all of the rain is the viewer's.
fn may_rain(time: F64) -> Bool { season.year_at(time) > 1 and season.at(time) == :green }

const seconds_between_showers = 55.0

fn step_weather(edit colony: Colony, edit soil: Soil, edit weather: Rng, seconds: F32) {
  if may_rain(colony.burrow.time) and weather.chance(seconds / seconds_between_showers) {
    _ = soil.start_shower(dice.between(edit weather, 0, land.width))
  }

  soil.step(seconds)
  for shower in soil.showers { silt.step(shower, edit colony, seconds) }
}

// A family that's short of a crew forms one, once it has a few workers to spare.
fn muster_crew(family: Size, edit colony: Colony, edit crews: List<Crew>) {
  if crews.count(crew => crew.family == family) >= crews_for(colony.families[family].members) {
    return
  }

  if colony.rats.count(rat => rat.family == family and rat.role == :resting) < 3 { return }
  if Crew.new(family, edit colony) is some(crew) { crews.push(crew) }
}

// This is the only way that news of a tuber reaches the colony.
fn announce(found: [Tuber], edit colony: Colony, edit crews: List<Crew>, soil: Soil) {
  for tuber in found {
    colony.discover(tuber)
    for edit crew in crews { crew.feel_for(tuber.cell, edit colony, soil) }
  }
}

// ## Diggers never see buried food

// Nothing calls these. Each is proved to return true for any world, and any other hidden tubers.

spec fn is_same_but_for_food(a: World, b: World) -> Bool {
  identical(World { ..a, garden: b.garden }, b)
}

// Swapping the hidden tubers for others changes nothing else in the next step, unless it changes
// which ones the tunnels touch.
pub fn steps_blind(world: World, other_food: Garden, seconds: F32) -> ProofOnly<Bool> {
  claim result

  var a = copy world, b = World { ..world, garden: other_food }
  (touched_in_a, touched_in_b) = (touched_next(a, seconds), touched_next(b, seconds))
  a.step(seconds)
  b.step(seconds)
  proof_only(touched_in_a != touched_in_b or is_same_but_for_food(a, b))
}

// The hidden tubers that will have a tunnel against them after the next step.
fn touched_next(take world: World, seconds: F32) -> List<Tuber> {
  step_blind(edit world.colony, edit world.crews, edit world.soil, edit world.weather, seconds)
  world.garden.step(world.soil, world.colony.burrow.earth, world.time(), seconds)
  world.garden.buried.uncover(world.colony.burrow.earth)
}

// Nor does it change what a shower or a tap does.
pub fn meddles_blind(world: World, other_food: Garden, at: Vec2, is_tap: Bool) -> ProofOnly<Bool> {
  claim result

  var a = copy world, b = World { ..world, garden: other_food }
  if is_tap { a.tap(at) } else { _ = a.rain(at.x) }
  if is_tap { b.tap(at) } else { _ = b.rain(at.x) }
  proof_only(is_same_but_for_food(a, b))
}

// Or what comes of sending a worker to another nest.
pub fn sends_blind(world: World, other_food: Garden, id: RatId, to: Size) -> ProofOnly<Bool> {
  claim result

  var a = copy world, b = World { ..world, garden: other_food }
  (in_a, in_b) = (a.send(id, to), b.send(id, to))
  proof_only(in_a == in_b and is_same_but_for_food(a, b))
}
