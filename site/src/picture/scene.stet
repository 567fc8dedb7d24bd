// Draws a world. A Scene keeps only what's needed to make changes look smooth.
import browser
import gpu
import graphics { Frame }
import shading { Camera2d, black, exp, mix }
import ../colony/colony { Colony }
import ../world { World }
import ./ground
import ./hollows
import ./mole_rat { Figure }
import ./paint { Look }
import ./puppets { Puppet }
import ./sky { Sky }

pub type Scene { mound_heights: List<F32>, puppets: List<Puppet> = [] }

pub fn Scene.new(world: World) -> Scene {
  piles = world.colony.burrow.earth.piles
  var scene = Scene { mound_heights: piles.map(scoops => F32(scoops) * ground.scoop_height) }
  scene.follow(world, 0)
  scene
}

// Catches up with a world that has moved on by `seconds`.
pub fn Scene.follow(edit self, world: World, seconds: F32) {
  for column, scoops in world.colony.burrow.earth.piles {
    height = F32(scoops) * ground.scoop_height
    @mound_heights[column] = mix(height, @mound_heights[column], exp(-seconds * 1.5))
  }

  for rat in world.colony.rats {
    if rat.id == @puppets.size { @puppets.push(Puppet.of(rat, world.colony.burrow)) }
    @puppets[rat.id].follow(rat, world.colony.burrow, seconds)
  }
}

pub fn Scene.draw(self, world: World, canvas: HTMLCanvasElement, camera: Camera2d) {
  var frame = Frame.new(canvas)
  sky = Sky.at(world.time())

  // An F32 would lose the fractions of a second in a long visit, so the shaders' clock wraps.
  time = F32(world.time() - (world.time() / 7200.0).floor() * 7200.0)
  look = Look { time, pixel: camera.size.y / F32(frame.height), daylight: sky.daylight() }
  map = hollows.draw_map(edit frame, hollows.hollows_of(world.colony.burrow, @mound_heights))
  (layers, heights) = (world.soil.layers, gpu.Buffer.of(@mound_heights))

  frame.render_to_screen(black, (edit pass) => {
    pass.camera = camera
    pass.fill(pixel => {
      at = pixel.position_2d()
      if at.y > 0.5 { black } else { sky.color_at(at, look) }
    })

    pass.fill_with_alpha(
      :premultiplied,
      pixel => ground.color_at(pixel.position_2d(), layers, map, heights, look),
    )
    pass.draw_quads(
      gpu.Buffer.of(world.soil.boulders),
      :premultiplied,
      boulder => ground.boulder_quad(boulder),
      (pixel, boulder) => ground.boulder_color(boulder, pixel.position_2d(), look),
    )
    pass.draw_quads(
      gpu.Buffer.of(@figures(world.colony)),
      :premultiplied,
      figure => figure.quad(),
      (pixel, figure) => {
        at = pixel.position_2d()
        figure.color_at(at, look) * hollows.openness_at(map, at)
      },
    )
  })
}

// The queens come last, so that they lie on top of the heap.
fn Scene.figures(self, colony: Colony) -> List<Figure> {
  colony.rats.map(rat => Figure.of(rat, @puppets[rat.id], colony.burrow)).sorted_by(it => it.size)
}
