// Draws the boulders that tunnels have to go round.
import gpu
import graphics { RenderPass }
import shading { Quad, Rgba, Vec2, black, floor, noise, saturate, smoothstep, srgb }
import ../desert/soil { Boulder }
import ./paint { Look, over }

const stone = srgb(0x8f7868)

pub fn draw(edit pass: RenderPass, boulders: [Boulder], look: Look) {
  pass.draw_quads(
    gpu.Buffer.of(boulders),
    :premultiplied,
    boulder => Quad.rectangle(boulder.center, boulder.radii * 2 + 1.6, boulder.tilt),
    (pixel, boulder) => color_at(boulder, pixel.position_2d(), look),
  )
}

fn color_at(boulder: Boulder, at: Vec2, look: Look) -> Rgba {
  distance = boulder.distance_to(at) + (noise(at * 0.9) - 0.4) * 0.35
  local = (at - boulder.center) / boulder.radii.y
  facets = floor((noise(at * 0.8 + 9) - local.y * 0.45 - local.x * 0.15) * 4) / 4
  shade = (0.72 + facets * 0.42 + noise(at * 9) * 0.14) * (1 - smoothstep(-0.14, 0, distance) * 0.4)
  shadow = smoothstep(0.35, 0, distance) * saturate(0.2 + local.y * 0.2)
  over(black.opaque() * shadow, stone * look.light_at(at) * shade, look.cover(distance))
}
