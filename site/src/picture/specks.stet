// Loose earth: the scoops that are being carried, the crumbs that fly from a digger's teeth, and
// the spray from a volcano.
import gpu
import graphics { RenderPass }
import shading {
  Quad, Rgb, Rgba, Vec2, direction, fract, noise, random, smoothstep, srgb, transparent, vec2,
}
import ../colony/events { Event }
import ./food
import ./mounds { Mounds }
import ./paint { Look, over }

const fresh_earth = srgb(0xe8a044)
const muddy_water = srgb(0x8fb4c4)
const shadow = srgb(0x53300f)
const dust = srgb(0xf0c590)

// A `haze` of 0 makes a solid lump, and one of 1 a soft cloud.
pub data Speck {
  at: Vec2,
  radius: F32,
  color: Rgb,
  rim: Rgb = shadow,
  opacity: F32 = 1,
  haze: F32 = 0,
}

pub fn draw(edit pass: RenderPass, specks: [Speck], look: Look) {
  pass.draw_quads(
    gpu.Buffer.of(specks),
    :premultiplied,
    speck => speck.quad(),
    (pixel, speck) => speck.color_at(pixel.position_2d(), look) * look.light_at(speck.at).opaque(),
  )
}

fn Speck.quad(self) -> Quad { Quad.square(@at, @radius * 1.4 + 0.1) }

fn Speck.color_at(self, at: Vec2, look: Look) -> Rgba {
  local = (at - @at) / @radius
  if @haze > 0 {
    return @color.opaque() * (smoothstep(1.3, 0, local.length()) * @opacity)
  }

  lumps = noise(local * 2.2 + @at * 1.5)
  distance = (local.length() - 0.72 - lumps * 0.5) * @radius
  shade = 0.55 + lumps * 0.35 + noise(local * 5 + @at) * 0.35 - local.y * 0.22
  outline = over(transparent, @rim, look.cover(distance - @radius * 0.16))
  over(outline, @color * shade, look.cover(distance)) * @opacity
}

pub fn scoop(at: Vec2) -> Speck { Speck { at, radius: 0.36, color: fresh_earth } }

pub fn morsel(at: Vec2) -> Speck {
  Speck { at, radius: 0.22, color: food.flesh, rim: food.skin }
}

// A larder is heaped in rows, each shorter than the one below.
pub fn add_larder(edit specks: List<Speck>, floor: Vec2, bites: Int) {
  var left = bites
  for row in 0..5 {
    for k in 0..min(7 - row, left) {
      from_wall = F32(k) + F32(row) * 0.35 + random(row * 9 + k) * 0.3
      specks.push(morsel(floor + vec2(1.35 - from_wall * 0.36, 0.32 - F32(row) * 0.29)))
    }

    left = max(left - (7 - row), 0)
  }
}

pub fn add_crumbs(edit specks: List<Speck>, teeth: Vec2, facing: Vec2, time: F32) {
  for k in 0..5 {
    cycles = time * 2.6 + F32(k) / 5
    way = -facing.rotate(direction(random(cycles.to_int_clamped(0, 99999) * 5 + k) * 2.6 - 1.3))
    age = fract(cycles)
    at = teeth + way * (age * 0.6) + vec2(0, age * age * 0.2)
    specks.push(Speck { at, radius: 0.07, color: fresh_earth, opacity: 1 - age * age })
  }
}

pub fn puff(at: Vec2, age: F32) -> Speck {
  Speck {
    at,
    radius: 0.5 + age * 0.6,
    color: dust,
    opacity: smoothstep(0.9, 0, age) * 0.6,
    haze: 1,
  }
}

pub fn splash(at: Vec2, age: F32) -> Speck { Speck { ..puff(at, age), color: muddy_water } }

const gravity: F32 = 11
const chimney_seconds: F32 = 0.3

// A kicked scoop flies up the chimney, bursts from the crater, and rains on the slopes.
pub fn add_eruption(edit specks: List<Speck>, kick: Event, age: F32, mounds: Mounds) {
  crater = vec2(kick.at.x, -mounds.height_near(kick.at.x))
  if age < chimney_seconds {
    return specks.push(scoop((kick.at - vec2(0, 1.2)).mix(crater, age / chimney_seconds)))
  }

  (flight, seed) = (age - chimney_seconds, (kick.time * 6000.0).to_int_clamped())
  cloud = crater + vec2(flight * 0.35, -0.8 - flight.sqrt() * 1.3)
  opacity = smoothstep(0, 0.15, flight) * smoothstep(2.6, 0.2, flight) * 0.5
  specks.push(Speck { at: cloud, radius: 0.6 + flight * 0.6, color: dust, opacity, haze: 1 })

  for k in 0..30 {
    (aim, force) = (random(seed +% k), random(seed +% k +% 50))
    velocity = vec2((aim - 0.5) * 4.2, -3.6 - force * 4.6)
    at = crater + velocity * flight + vec2(0, gravity * flight * flight / 2)
    color = fresh_earth * (0.35 + random(seed +% k +% 99) * 0.5)
    if at.y > 0.1 - mounds.height_near(at.x) { continue }
    specks.push(Speck { at, radius: 0.15 - force * 0.08, color, rim: color })
  }
}
