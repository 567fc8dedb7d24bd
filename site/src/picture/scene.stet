// Draws a world. A Scene keeps only what's needed to make changes look smooth.
import browser
import graphics { Frame }
import shading { Camera2d, black, exp, mix }
import ../colony/colony { Colony }
import ../colony/rat { RatId }
import ../rules/hex { Cell }
import ../world { World }
import ./boulders
import ./clouds { Cloud }
import ./food { Bulb }
import ./ground
import ./hollows
import ./leavers
import ./mole_rat { Figure }
import ./mounds { Mounds }
import ./nests
import ./paint { Look }
import ./plants { Plants }
import ./puppets { Puppet }
import ./signs { Guide, Ring }
import ./sky { Sky }
import ./specks { Speck }

// `swells` says how far each hidden tuber has grown to its full size.
pub type Scene {
  plants: Plants,
  mounds: Mounds = Mounds.new(),
  clouds: List<Cloud> = [],
  puppets: List<Puppet> = [],
  swells: Map<Cell, F32> = Map(),
}

// A minute is long enough for everything to settle into place.
pub fn Scene.new(world: World) -> Scene {
  var scene = Scene { plants: Plants.new(world.soil) }
  scene.follow(world, 60)
  scene
}

// Catches up with a world that has moved on by `seconds`.
pub fn Scene.follow(edit self, world: World, seconds: F32) {
  @mounds.follow(world.colony.burrow.earth, seconds)
  @plants.follow(world.soil, @mounds, seconds)
  @clouds = clouds.following(@clouds, world.soil.showers, seconds)
  @swells = Map.of(
    world.garden.buried.tubers,
    tuber => (tuber.cell, mix(1, @swells.get(tuber.cell) else 0, exp(-seconds * 6))),
  )

  for rat in world.colony.rats {
    if rat.id == @puppets.size { @puppets.push(Puppet.of(rat, world.colony.burrow)) }
    if rat.is_here() { @puppets[rat.id].follow(rat, world.colony.burrow, seconds) }
  }
}

pub fn Scene.draw(
  self,
  world: World,
  canvas: HTMLCanvasElement,
  camera: Camera2d,
  watched: RatId?,
) {
  (colony, soil, sky) = (world.colony, world.soil, Sky.at(world.time()))
  var frame = Frame.new(canvas)

  // An F32 would lose the fractions of a second in a long visit, so the shaders' clock wraps.
  time = F32(world.time() - (world.time() / 7200.0).floor() * 7200.0)
  look = Look {
    time,
    pixel: camera.size.y / F32(frame.height),
    daylight: sky.daylight(),
    drought: sky.drought,
  }

  map = hollows.draw_map(edit frame, colony.burrow, @mounds, soil.showers)

  frame.render_to_screen(black, (edit pass) => {
    pass.camera = camera
    sky.draw(edit pass, look)
    @plants.draw(edit pass, look)
    clouds.draw(edit pass, @clouds, look)
    ground.draw(edit pass, soil.layers, map, @mounds, look)
    boulders.draw(edit pass, soil.boulders, look)
    nests.draw(edit pass, colony.families.map(family => family.center), map, look)
    specks.draw(edit pass, larders(colony), look)
    signs.draw_guides(edit pass, world.crews.filter_map(crew => Guide.of(try crew.course)), look)
    food.draw(edit pass, @bulbs(world), look)
    mole_rat.draw(edit pass, @figures(colony), map, look)
    specks.draw(edit pass, @loose_things(colony, time), look)
    signs.draw_rings(edit pass, @rings(colony, watched), look)
  })
}

fn Scene.bulbs(self, world: World) -> List<Bulb> {
  hidden = world.garden.buried.tubers.map(tuber => Bulb {
    ..Bulb.of(tuber, false),
    swell: @swells.get(tuber.cell) else 0,
  })

  hidden + world.colony.harvest.map(tuber => Bulb.of(tuber, true))
}

// The queens come last, so that they lie on top of the heap.
fn Scene.figures(self, colony: Colony) -> List<Figure> {
  figures = colony.rats.filter_map(rat => {
    if not rat.is_here() { return leavers.figure(rat, colony.burrow, @mounds) }
    Figure.of(rat, @puppets[rat.id], colony.burrow)
  })

  figures.sorted_by(it => it.size)
}

fn larders(colony: Colony) -> List<Speck> {
  var found = List<Speck>()
  for family in colony.families {
    specks.add_larder(edit found, colony.burrow.point(family.pantry()), family.bites())
  }

  found
}

fn Scene.loose_things(self, colony: Colony, time: F32) -> List<Speck> {
  var found = List<Speck>()
  for rat in colony.rats {
    (at, puppet) = (rat.position(colony.burrow), @puppets[rat.id])
    if colony.has_scoop(rat.id) { found.push(specks.scoop(at + puppet.load)) }
    if rat.has_bite() { found.push(specks.morsel(at + puppet.nose * 1.3)) }
    if rat.act == :gnawing {
      specks.add_crumbs(edit found, at + puppet.nose, rat.facing, time)
    }
  }

  for event in colony.events {
    age = F32(colony.burrow.time - event.time)
    match event.what {
      :packed => found.push(specks.puff(event.at, age))
      :silted => found.push(specks.splash(event.at, age))
      :kicked => specks.add_eruption(edit found, event, age, @mounds)
      else => {}
    }
  }

  found
}

fn Scene.rings(self, colony: Colony, watched: RatId?) -> List<Ring> {
  var rings = colony.events.filter_map(it => signs.ring_of(it, F32(colony.burrow.time - it.time)))
  if watched is some(id) {
    rings.push(signs.halo(colony.rats[id].position(colony.burrow) + @puppets[id].waist))
  }

  rings
}
