// Draws tubers, which the viewer can see through the soil though the colony can't.
import gpu
import graphics { RenderPass }
import shading {
  Quad, Rgba, Vec2, abs, direction, noise, random, sin, smoothstep, srgb, transparent, vec2,
}
import ../desert/land
import ../rules/tubers { Tuber }
import ./paint { Look, over, to_ellipse }

pub const skin = srgb(0xa8306e)
pub const flesh = srgb(0xfff0b8)
const root = srgb(0xf6e3b4)
const shoot = srgb(0x9dc24e)

// A tuber that has been found is drawn cut open. `swell` goes from 0 to 1 as a new one grows.
pub data Bulb { at: Vec2, radius: F32, quirk: F32, is_found: Bool, swell: F32 = 1 }

pub fn Bulb.of(tuber: Tuber, is_found: Bool) -> Bulb {
  radius = 0.25 + F32(tuber.bites).sqrt() * 0.16
  Bulb { at: land.center_of(tuber.cell), radius, quirk: random(tuber.cell), is_found }
}

pub fn draw(edit pass: RenderPass, bulbs: [Bulb], look: Look) {
  pass.draw_quads(
    gpu.Buffer.of(bulbs),
    :premultiplied,
    bulb => bulb.quad(),
    (pixel, bulb) => bulb.color_at(pixel.position_2d(), look),
  )
}

fn Bulb.quad(self) -> Quad { Quad.square(@at, @radius * 2.6) }

fn Bulb.color_at(self, at: Vec2, look: Look) -> Rgba {
  size = @radius * max(@swell, 0.01)
  p = (at - @at).rotate(direction((@quirk - 0.5) * 0.9)) / size
  lumps = noise(p * 1.2 + @quirk * 50) - 0.5

  // It's shaped like a turnip, drawn out to a point below.
  taper = smoothstep(0.2, 1.5, p.y) * smoothstep(0.7, 0, abs(p.x)) * 0.3
  body = (to_ellipse(p, vec2(1.08, 0.9)) + lumps * 0.25 - taper) * size

  var color = over(transparent, root, look.cover(to_roots(p, @quirk) * size) * 0.75)
  if not @is_found { color = over(color, shoot, look.cover(to_shoot(p) * size)) }
  color = over(color, skin * 0.22, look.cover(body - 0.06))
  shine = smoothstep(0.9, 0, (p + vec2(0.35, 0.4)).length())
  stripes = sin(p.y * 11 + p.x * p.x * 3 + lumps * 6) * 0.08
  color = over(color, skin * (0.7 + shine * 0.7 + stripes) + shine * shine * 0.16, look.cover(body))
  if not @is_found { return color }
  over(color, flesh * (0.88 + sin(body / size * 18) * 0.1), look.cover(body + 0.13))
}

// A taproot and a thinner one on each side.
fn to_roots(p: Vec2, quirk: F32) -> F32 {
  if p.y < 0.3 { return 1 }
  wiggle = sin(p.y * 4 + quirk * 30) * 0.09
  tap = abs(p.x + wiggle) - (2.4 - p.y) * 0.06
  side = abs(abs(p.x - wiggle) - p.y * 0.75) - (1.7 - p.y) * 0.06
  min(max(tap, p.y - 2.4), max(side, p.y - 1.7))
}

// Two leaves, curling apart.
fn to_shoot(p: Vec2) -> F32 {
  up = -p.y - 0.7
  max(abs(abs(p.x) - up * up * 0.45) - (1.05 - up) * 0.16, abs(up - 0.5) - 0.55)
}
