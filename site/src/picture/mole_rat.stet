// Draws a mole rat: a wrinkled pink sausage with no eyes to speak of, and teeth outside its lips.
import gpu
import graphics { RenderPass, Texture }
import shading {
  Quad, Rgba, Vec2, abs, cos, mix, noise, random, sin, smoothstep, srgb, transparent, vec2,
}
import ../colony/burrow { Burrow }
import ../colony/rat { Rat }
import ./hollows { openness_at }
import ./paint { Look, along_stroke, over, to_ellipse, to_stroke }
import ./puppets { Puppet }

const pink = srgb(0xf7b9a6)
const dusky = srgb(0xc98f8c)
const crease = srgb(0x8a4440)
const ivory = srgb(0xfffbe8)

// `along` runs from the middle to the nose, and `bend` is how far the waist is from that line.
// `gait` is the angle that the legs have reached in their cycle. `kick` flings the hind legs
// back, and `bite` opens the jaws. It's only drawn inside a tunnel, unless it's `outdoors`, which
// falls from 1 as it fades from sight.
pub data Figure {
  middle: Vec2,
  along: Vec2,
  bend: F32,
  belly: F32,
  size: F32,
  gait: F32,
  kick: F32,
  bite: F32,
  quirk: F32,
  outdoors: F32 = 0,
}

pub fn Figure.of(rat: Rat, puppet: Puppet, burrow: Burrow) -> Figure {
  beat = F32((burrow.time * 22.0 + F64(rat.id)).sin())
  bite = if rat.act is :gnawing | :nibbling { 0.5 + beat / 2 } else { 0 }
  roof = puppet.nose.normalize_or_zero().perpendicular() * -puppet.belly
  nod: F32 = match rat.act {
    :thumping => 0.15 + beat * 0.2
    :listening => 0.25
    else => 0
  }

  nose = puppet.nose * (1 - bite * 0.15) + roof * nod
  (middle, along) = ((nose + puppet.rump) / 2, (nose - puppet.rump) / 2)
  Figure {
    middle: rat.position(burrow) + middle,
    along,
    bend: along.normalize_or_zero().cross(puppet.waist - middle),
    belly: puppet.belly,
    size: rat.size(),
    gait: rat.distance_run * 7,
    kick: if rat.act is :kicking | :gathering { 0.6 + beat * 0.4 } else { 0 },
    bite,
    quirk: random(rat.id),
  }
}

pub fn draw(edit pass: RenderPass, figures: [Figure], map: Texture, look: Look) {
  pass.draw_quads(
    gpu.Buffer.of(figures),
    :premultiplied,
    figure => figure.quad(),
    (pixel, figure) => {
      at = pixel.position_2d()
      figure.color_at(at, look)
        * (if figure.outdoors > 0 { figure.outdoors } else { openness_at(map, at) })
    },
  )
}

fn Figure.quad(self) -> Quad {
  Quad {
    center: @middle,
    across: @along * 1.5,
    down: @along.normalize_or_zero().perpendicular() * (0.62 * @size + abs(@bend)),
  }
}

// Straightens the body out, so that x goes from -1 at the rump to 1 at the nose, and y is toward
// the belly.
fn Figure.unbend(self, at: Vec2) -> Vec2 {
  length = max(@along.length(), 0.01)
  x = (at - @middle).dot(@along) / (length * length)
  aside = @along.cross(at - @middle) / length - @bend * max(1 - x * x, -0.3)
  vec2(x, aside * @belly / @size)
}

fn Figure.color_at(self, at: Vec2, look: Look) -> Rgba {
  p = @unbend(at)
  skin = pink.mix(dusky, @quirk * 0.55)
  var color = over(transparent, skin * 0.5, look.cover(@to_legs(p, @gait + 3.1)))

  tail_tip = vec2(-1.36, 0.1 + sin(look.time * 3 + @quirk * 40 + @gait) * 0.09)
  color = over(color, skin * 0.8, look.cover(to_stroke(p, vec2(-0.9, 0.02), tail_tip) - 0.03))

  breath = sin(look.time * 2.2 + @quirk * 50) * 0.012
  trunk = to_stroke(p, vec2(-0.62, 0), vec2(0.2, 0)) - 0.345 - breath
  body = smooth_min(trunk, to_head(p))
  color = over(color, crease * 0.45, look.cover(body - 0.035))
  color = over(color, skin * shading_at(p, body), look.cover(body))
  color = over(color, skin * 0.92, look.cover(@to_legs(p, @gait)))
  @with_face(color, p, look)
}

fn to_head(p: Vec2) -> F32 {
  (nape, snout) = (vec2(0.48, -0.01), vec2(0.8, 0.02))
  to_stroke(p, nape, snout) - mix(0.29, 0.17, along_stroke(p, nape, snout))
}

fn smooth_min(a: F32, b: F32) -> F32 {
  overlap = max(0.08 - abs(a - b), 0)
  min(a, b) - overlap * overlap * 3
}

// The back is darker than the flank, and the loose skin gathers in folds.
fn shading_at(p: Vec2, body: F32) -> shading.Rgb {
  folds = sin(p.x * 30 + p.y * p.y * 26 + noise(p * 4) * 4)
  wrinkles = smoothstep(0.55, 1, folds) * smoothstep(0.55, 0.35, p.x) * smoothstep(0.3, -0.1, p.y)
  roundness = 0.72 + smoothstep(0, -0.2, body) * 0.3
  back = shading.white.mix(shading.rgb(0.72, 0.7, 0.8), smoothstep(0.05, -0.3, p.y))
  back * (roundness * (1 - wrinkles * 0.24))
}

// The distance to a front leg or a hind one, which swing opposite ways.
fn Figure.to_legs(self, p: Vec2, gait: F32) -> F32 {
  (swing, lift) = (sin(gait) * 0.14, cos(gait) * 0.04)
  front = to_leg(p, vec2(0.3, 0.22), vec2(0.34 + swing, 0.45 - lift))
  hind = to_leg(p, vec2(-0.6, 0.2), vec2(-0.62 - swing, 0.45 + lift).mix(vec2(-1.15, 0.25), @kick))
  min(front, hind)
}

fn to_leg(p: Vec2, hip: Vec2, heel: Vec2) -> F32 {
  shank = to_stroke(p, hip, heel) - mix(0.09, 0.04, along_stroke(p, hip, heel))
  min(shank, to_stroke(p, heel, heel + vec2(0.12, 0.02)) - 0.035)
}

fn Figure.with_face(self, head: Rgba, p: Vec2, look: Look) -> Rgba {
  upper = to_stroke(p, vec2(0.95, 0.05), vec2(1.02, 0.19))
  lower = to_stroke(p, vec2(0.83, 0.2), vec2(0.98, 0.25 + @bite * 0.13))
  shut_eye = to_stroke(p, vec2(0.66, -0.075), vec2(0.73, -0.06)) - 0.016
  ear = abs((p - vec2(0.45, -0.11)).length() - 0.035) - 0.012
  nostril = to_ellipse(p - vec2(0.92, -0.035), vec2(0.03, 0.04))
  marked = over(head, crease * 0.7, look.cover(min(min(shut_eye, ear), nostril)) * 0.85)
  over(marked, ivory, look.cover(min(upper, lower) - 0.034))
}
