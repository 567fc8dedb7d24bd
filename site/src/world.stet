// A desert and the colony under it. Nothing here draws, so a test can run it for as long as it
// likes.
import random { Rng }
import shading { Vec2, vec2 }
import ./colony/colony { Colony }
import ./colony/crew { Crew }
import ./colony/forage
import ./colony/guess
import ./colony/silt
import ./desert/dice
import ./desert/garden { Garden }
import ./desert/land
import ./desert/soil { Soil }
import ./rules/tubers { Tuber }

pub type World {
  pub readonly soil: Soil,
  pub readonly garden: Garden,
  pub readonly colony: Colony,
  pub readonly crews: List<Crew> = [],
  weather: Rng,
}
  // Each family's nest stays open, so there's always a bed for a pup.
  claim @colony.is_housed()

pub fn World.new(seed: Int) -> World {
  var rng = random.stream(seed, 0)
  homes = List.filled_by(3, k => {
    x = land.width * (0.18 + 0.32 * F32(k)) + dice.between(edit rng, -2, 2)
    vec2(x, dice.between(edit rng, 9, 18))
  })

  (soil, colony) = (Soil.new(edit rng, homes), Colony.new(random.stream(seed, 1), homes))
  garden = Garden.new(random.stream(seed, 2), soil, colony.burrow.earth)
  World { soil, garden, colony, weather: rng }
}

// A world as the viewer first sees it, with the first tunnels already begun.
pub fn World.under_way(seed: Int) -> World {
  var world = World.new(seed)
  world.run(40)
  world
}

// Skips ahead, in longer steps than the page takes.
pub fn World.run(edit self, seconds: Int) {
  for _ in 0..seconds * 20 { @step(0.05) }
}

pub fn World.time(self) -> F64 { @colony.burrow.time }

// ## What the viewer does

// Returns false if there's no room for a tuber there.
pub fn World.bury(edit self, at: Vec2) -> Bool {
  @garden.plant(at, 12, @soil, @colony.burrow.earth)
}

// Returns false if it's raining there already.
pub fn World.rain(edit self, x: F32) -> Bool { @soil.start_shower(x) }

// A tap in the sky lands on the ground below it.
pub fn World.tap(edit self, at: Vec2) {
  @colony.note(
    :tapped,
    vec2(at.x.clamp(1, land.width - 1), at.y.clamp(guess.ceiling, land.depth - 1)),
  )
}

// ## Time passing

pub fn World.step(edit self, seconds: F32) {
  @step_weather(seconds)
  for family in 0..@colony.families.size { @muster_crew(family) }
  for edit crew in @crews { crew.step(edit @colony, @soil, seconds) }
  for id in 0..@colony.rats.size { forage.step(id, edit @colony, seconds) }
  @colony.step(seconds)
  @garden.step(@soil, @colony.burrow.earth, seconds)
  for tuber in @garden.buried.uncover(@colony.burrow.earth) { @announce(tuber) }
}

// For the first few minutes, all of the rain is the viewer's.
const dry_season = 300.0
const seconds_between_showers = 55.0

fn World.step_weather(edit self, seconds: F32) {
  if @time() > dry_season and @weather.chance(seconds / seconds_between_showers) {
    _ = @soil.start_shower(dice.between(edit @weather, 0, land.width))
  }

  @soil.step(seconds)
  for shower in @soil.showers { silt.step(shower, edit @colony, seconds) }
}

// A family fields one crew for every seven members, once it has a few to spare.
fn World.muster_crew(edit self, family: Size) {
  if @crews.count(crew => crew.family == family) >= @colony.families[family].members / 7 { return }
  if @colony.rats.count(rat => rat.family == family and rat.role == :resting) < 3 { return }
  if Crew.new(family, edit @colony) is some(crew) { @crews.push(crew) }
}

// This is the only way that news of a tuber reaches the colony.
fn World.announce(edit self, tuber: Tuber) {
  @colony.discover(tuber)
  at = land.center_of(tuber.cell)
  finder = @crews.find_where(crew => land.distance(crew.position(@colony), at) < 3) else return
  @crews[finder].strike(at, edit @colony, @soil)
}
