// What grows on the surface. It's only scenery, but the flowers open wherever it has rained, and
// the rest withers in a drought.
import gpu
import graphics { RenderPass }
import shading {
  Quad, Rgba, Vec2, abs, cos, direction, exp, mix, random, sin, smoothstep, srgb, transparent, vec2,
}
import ../desert/land
import ../desert/soil { Soil }
import ./mounds { Mounds }
import ./paint { Look, along_stroke, over, to_stroke }

const bark = srgb(0xc9a368)
const leaves = srgb(0x5f8258)
const dead_leaves = srgb(0x8a5a2c)
const dead_grass = srgb(0x7a5628)
const green_grass = srgb(0x74923a)
const fresh_grass = srgb(0x5da03c)
const orange = srgb(0xff7a1c)
const magenta = srgb(0xf060c0)
const yellow = srgb(0xffe14a)

type Kind = quiver_tree | grass | flower

// `bloom` follows the wetness of the soil, slowly.
data Plant { kind: Kind, root: Vec2, height: F32, quirk: F32, bloom: F32 = 0 }

pub type Plants { all: List<Plant> }

pub fn Plants.new(soil: Soil) -> Plants {
  seed = (soil.layers.shift * 1000).to_int_clamped(0, 999_999)
  trees = scatter(:quiver_tree, 5, 5.6, seed)
  Plants {
    all: trees + scatter(:grass, 34, 1.2, seed + 100) + scatter(:flower, 96, 1.5, seed + 300),
  }
}

// One plant stands somewhere in each of `count` equal stretches of the ground.
fn scatter(kind: Kind, count: Size, height: F32, seed: Int) -> List<Plant> {
  List.filled_by(count, k => {
    (place, quirk) = (random(seed + 2 * k), random(seed + 2 * k + 1))
    x = (F32(k) + place * 0.8 + 0.1) * land.width / F32(count)
    Plant { kind, root: vec2(x, 0.1), height: height * (0.6 + quirk * 0.5), quirk }
  })
}

// Spoil buries the grass and the feet of the trees, but flowers come up on top of it.
pub fn Plants.follow(edit self, soil: Soil, mounds: Mounds, seconds: F32) {
  for edit plant in @all {
    plant.bloom = mix(soil.wetness_at(vec2(plant.root.x, 4)), plant.bloom, exp(-seconds * 0.25))
    if plant.kind == :flower { plant.root.y = 0.4 - mounds.height_near(plant.root.x) }
  }
}

pub fn Plants.draw(self, edit pass: RenderPass, look: Look) {
  pass.draw_quads(
    gpu.Buffer.of(@all.filter(plant => plant.kind != :flower or plant.bloom > 0.02)),
    :premultiplied,
    plant => Quad.square(plant.root - vec2(0, plant.height * 0.55), plant.height * 0.65),
    (pixel, plant) => plant.color_at(pixel.position_2d(), look) * (look.daylight + 0.04).opaque(),
  )
}

// Each is drawn one unit tall with y upward, and leans in the wind.
fn Plant.color_at(self, at: Vec2, look: Look) -> Rgba {
  upright = (at - @root) / vec2(@height, -@height)
  gust = sin(look.time * 1.3 + @root.x * 0.4) * 0.09 / @height
  p = upright - vec2(upright.y * upright.y * gust, 0)
  wilt = look.drought * (1 - @bloom)
  small = Look { ..look, pixel: look.pixel / @height }
  match @kind {
    :quiver_tree => @tree_color(p, wilt, small)
    :grass => {
      color = green_grass.mix(fresh_grass, @bloom).mix(dead_grass, wilt)
      over(transparent, color, small.cover(@to_blades(drooping(p, wilt))))
    }
    :flower => @flower_color(p, small)
  }
}

// Blades sink, and bend over at their tips.
fn drooping(p: Vec2, wilt: F32) -> Vec2 {
  vec2(p.x * (1 - wilt * 0.25), p.y * (1 + wilt * 0.7) + p.x * p.x * wilt * 1.6)
}

// A quiver tree's trunk forks three times over, and each twig ends in a rosette.
fn Plant.tree_color(self, p: Vec2, wilt: F32, look: Look) -> Rgba {
  fork = vec2(0, 0.42)
  var wood = to_stroke(p, Vec2.zero(), fork) - mix(0.07, 0.04, along_stroke(p, Vec2.zero(), fork))
  var local = p - fork, length: F32 = 0.22, spread = 0.6 + @quirk * 0.15
  for level in 0..3 {
    local = vec2(abs(local.x), local.y).rotate(direction(spread))
    wood = min(wood, to_stroke(local, Vec2.zero(), vec2(0, length)) - 0.03 + F32(level) * 0.008)
    local = (local - vec2(0, length)).rotate(direction(-spread * 0.35))
    (length, spread) = (length * 0.76, spread * 0.72)
  }

  spikes = abs(sin(local.x.atan2(local.y + 0.0001) * 4.5))
  rosette =
    local.length() - (0.085 - spikes * 0.05) * (1 - wilt * 0.45) * smoothstep(-0.06, 0.02, local.y)
  trunk = over(transparent, bark * (0.75 - p.x * 0.6 - abs(p.x) * 0.4), look.cover(wood))
  over(trunk, leaves.mix(dead_leaves, wilt) * (0.6 + local.length() * 8), look.cover(rosette))
}

fn Plant.to_blades(self, p: Vec2) -> F32 {
  var distance: F32 = 1
  for k in 0..7 {
    lean = (F32(k) - 3) * 0.17 + sin(@quirk * 60 + F32(k) * 2) * 0.06
    length = 0.75 - abs(lean) * 0.5 + cos(@quirk * 90 + F32(k) * 5) * 0.2
    aside = abs(p.x - lean * (0.15 + p.y * (0.5 + p.y * 0.9)))
    distance = min(distance, max(aside - (length - p.y) * 0.04, p.y - length))
  }

  distance
}

// The stem comes up first, and then the petals open.
fn Plant.flower_color(self, p: Vec2, look: Look) -> Rgba {
  head = vec2((@quirk - 0.5) * 0.3, smoothstep(0, 0.5, @bloom) * 0.85)
  radius = smoothstep(0.3, 0.75, @bloom) * 0.22
  local = p - head
  petals = local.length() - radius * (0.6 + abs(cos(local.x.atan2(local.y + 0.0001) * 3.5)) * 0.4)
  hue = shading.fract(@quirk * 17)
  petal_color = if hue < 0.45 { orange } else if hue < 0.75 { magenta } else { yellow }

  var color =
    over(transparent, fresh_grass * 0.7, look.cover(to_stroke(p, Vec2.zero(), head) - 0.025))
  color = over(color, petal_color, look.cover(petals))
  over(color, bark * 0.15, look.cover(local.length() - radius * 0.28))
}
