// Draws the bed of shredded roots in each nest.
import gpu
import graphics { RenderPass, Texture }
import shading { Quad, Rgba, Vec2, direction, noise, smoothstep, srgb, vec2 }
import ../colony/burrow { nest_radii }
import ./hollows { openness_at }
import ./paint { Look }

const straw = srgb(0x9c7434)

pub fn draw(edit pass: RenderPass, centers: [Vec2], map: Texture, look: Look) {
  pass.draw_quads(
    gpu.Buffer.of(centers),
    :premultiplied,
    center => Quad.rectangle(center, nest_radii * 2.5, 0),
    (pixel, center) => {
      at = pixel.position_2d()
      color_at(at - center, look) * openness_at(map, at)
    },
  )
}

// Strands lie every which way, and the bed rises at its ends like a bowl.
fn color_at(p: Vec2, look: Look) -> Rgba {
  strands = max(strand(p, 0.4), max(strand(p + 7, -0.35), strand(p + 3, 0.05)))
  top = 0.72 - p.x * p.x * 0.045 - strands * 0.22
  rim = smoothstep(1.25, 1.1, (p / vec2(nest_radii.x - 0.5, nest_radii.y)).length() * 0.92)
  (straw * (0.16 + strands * 0.6)).opaque() * (look.cover(top - p.y) * rim)
}

fn strand(p: Vec2, angle: F32) -> F32 {
  smoothstep(0.55, 0.8, noise(p.rotate(direction(angle)) * vec2(1.6, 15)))
}
