// Draws a world. A Scene keeps only what's needed to make changes look smooth.
import browser
import gpu
import graphics { Frame }
import shading { Camera2d, black, exp, mix }
import ../colony/colony { Colony }
import ../colony/rat { RatId }
import ../desert/land
import ../rules/hex { Cell }
import ../world { World }
import ./clouds
import ./food { Bulb }
import ./ground
import ./hollows
import ./mole_rat { Figure }
import ./paint { Look }
import ./puppets { Puppet }
import ./signs { Guide, Ring }
import ./sky { Sky }
import ./specks { Speck }

pub type Scene {
  mound_heights: List<F32>,
  puppets: List<Puppet> = [],
  swells: Map<Cell, F32> = Map(),
}

pub fn Scene.new(world: World) -> Scene {
  earth = world.colony.burrow.earth
  var scene = Scene {
    mound_heights: List.filled_by(hex.columns, k => ground.pile_height(earth, k)),
  }

  scene.follow(world, 60)
  scene
}

// Catches up with a world that has moved on by `seconds`.
pub fn Scene.follow(edit self, world: World, seconds: F32) {
  for column, edit height in @mound_heights {
    height = mix(ground.pile_height(world.colony.burrow.earth, column), height, exp(-seconds))
  }

  @swells = Map.of(
    world.garden.buried.tubers,
    tuber => (tuber.cell, mix(1, @swells.get(tuber.cell) else 0, exp(-seconds * 6))),
  )

  for rat in world.colony.rats {
    if rat.id == @puppets.size { @puppets.push(Puppet.of(rat, world.colony.burrow)) }
    @puppets[rat.id].follow(rat, world.colony.burrow, seconds)
  }
}

pub fn Scene.draw(
  self,
  world: World,
  canvas: HTMLCanvasElement,
  camera: Camera2d,
  watched: RatId?,
) {
  var frame = Frame.new(canvas)
  sky = Sky.at(world.time())

  // An F32 would lose the fractions of a second in a long visit, so the shaders' clock wraps.
  time = F32(world.time() - (world.time() / 7200.0).floor() * 7200.0)
  look = Look { time, pixel: camera.size.y / F32(frame.height), daylight: sky.daylight() }
  map = hollows.draw_map(
    edit frame,
    hollows.hollows_of(world.colony.burrow, @mound_heights),
    world.soil.showers,
  )
  (layers, heights) = (world.soil.layers, gpu.Buffer.of(@mound_heights))

  frame.render_to_screen(black, (edit pass) => {
    pass.camera = camera
    pass.fill(pixel => {
      at = pixel.position_2d()
      if at.y > 0.5 { black } else { sky.color_at(at, look) }
    })

    pass.draw_quads(
      gpu.Buffer.of(world.soil.showers),
      :premultiplied,
      shower => clouds.quad(shower),
      (pixel, shower) => clouds.color_at(shower, pixel.position_2d(), look),
    )
    pass.fill_with_alpha(
      :premultiplied,
      pixel => ground.color_at(pixel.position_2d(), layers, map, heights, look),
    )
    pass.draw_quads(
      gpu.Buffer.of(world.soil.boulders),
      :premultiplied,
      boulder => ground.boulder_quad(boulder),
      (pixel, boulder) => ground.boulder_color(boulder, pixel.position_2d(), look),
    )
    pass.draw_quads(
      gpu.Buffer.of(world.crews.filter_map(crew => Guide.of(try crew.course))),
      :premultiplied,
      guide => guide.quad(),
      (pixel, guide) => guide.color_at(pixel.position_2d(), look),
    )
    pass.draw_quads(
      gpu.Buffer.of(@bulbs(world)),
      :premultiplied,
      bulb => bulb.quad(),
      (pixel, bulb) => bulb.color_at(pixel.position_2d(), look),
    )
    pass.draw_quads(
      gpu.Buffer.of(@figures(world.colony)),
      :premultiplied,
      figure => figure.quad(),
      (pixel, figure) => {
        at = pixel.position_2d()
        figure.color_at(at, look) * hollows.openness_at(map, at)
      },
    )
    pass.draw_quads(
      gpu.Buffer.of(@loose_things(world.colony, time)),
      :premultiplied,
      speck => speck.quad(),
      (pixel, speck) => {
        at = pixel.position_2d()
        speck.color_at(at, look) * ground.light_at(at, look).opaque()
      },
    )
    pass.draw_quads(
      gpu.Buffer.of(@rings(world.colony, watched)),
      :premultiplied,
      ring => ring.quad(),
      (pixel, ring) => ring.color_at(pixel.position_2d(), look),
    )
  })
}

fn Scene.bulbs(self, world: World) -> List<Bulb> {
  hidden = world.garden.buried.tubers.map(tuber => Bulb {
    ..Bulb.of(tuber, false),
    swell: @swells.get(tuber.cell) else 0,
  })

  hidden + world.colony.harvest.map(tuber => Bulb.of(tuber, true))
}

// The queens come last, so that they lie on top of the heap.
fn Scene.figures(self, colony: Colony) -> List<Figure> {
  colony.rats.map(rat => Figure.of(rat, @puppets[rat.id], colony.burrow)).sorted_by(it => it.size)
}

fn Scene.loose_things(self, colony: Colony, time: F32) -> List<Speck> {
  var found = List<Speck>()
  for family in colony.families {
    specks.add_larder(edit found, colony.burrow.point(family.pantry()), family.bites())
  }

  for rat in colony.rats {
    (at, puppet) = (rat.position(colony.burrow), @puppets[rat.id])
    if colony.has_scoop(rat.id) { found.push(specks.scoop(at + puppet.load)) }
    if rat.role == :foraging(:bringing) { found.push(specks.morsel(at + puppet.nose * 1.3)) }
    if rat.act == :gnawing {
      specks.add_crumbs(edit found, at + puppet.nose, rat.facing, time)
    }
  }

  for event in colony.events {
    age = F32(colony.burrow.time - event.time)
    match event.what {
      :packed => found.push(specks.puff(event.at, age))
      :silted => found.push(specks.splash(event.at, age))
      :kicked =>
        specks.add_eruption(edit found, event, age, x => -@mound_heights[land.column_near(x)])
      else => {}
    }
  }

  found
}

fn Scene.rings(self, colony: Colony, watched: RatId?) -> List<Ring> {
  var rings = colony.events.filter_map(it => signs.ring_of(it, F32(colony.burrow.time - it.time)))
  if watched is some(id) {
    rings.push(signs.halo(colony.rats[id].position(colony.burrow) + @puppets[id].waist))
  }

  rings
}
