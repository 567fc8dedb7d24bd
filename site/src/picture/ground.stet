// The cutaway: layers of soil, the tunnels in them, and the spoil heaped on top.
import gpu
import graphics { RenderPass, Texture }
import shading {
  Quad, Rgb, Rgba, Vec2, abs, direction, exp, floor, fract, mix, noise, rgb, saturate, sin,
  smoothstep, srgb, transparent, vec2, white,
}
import ../desert/land
import ../desert/soil { Layers }
import ./hollows { walls_at }
import ./mounds { Mounds }
import ./paint { Look, square_random, to_ellipse }

const crust = srgb(0xe0a95e)
const baked = srgb(0xf2dcb0)
const sand = srgb(0xd6913f)
const loam = srgb(0xc27433)
const clay = srgb(0xa4552c)
const bedrock = srgb(0x4d2a22)
const hardpan = srgb(0xdfbd8c)
const spoil = srgb(0xc9773a)
const backfill = srgb(0x8a5236)
const tunnel = srgb(0x4a2415)
const water = srgb(0x8ccbea)
const damp = rgb(0.42, 0.4, 0.56)

pub fn draw(edit pass: RenderPass, layers: Layers, map: Texture, spoil_heaps: Mounds, look: Look) {
  heights = gpu.Buffer.of(spoil_heaps.heights)
  pass.fill_with_alpha(
    :premultiplied,
    pixel => color_at(pixel.position_2d(), layers, map, heights, look),
  )
}

// The ground at a place, premultiplied. It's clear in the sky.
fn color_at(at: Vec2, layers: Layers, map: Texture, heights: gpu.Buffer<F32>, look: Look) -> Rgba {
  mound = mounds.height_at(heights.items(), at.x)
  if at.y < -mound - 0.5 { return transparent }

  rough = (noise(at * 2.3) - 0.5) * 0.13 + (noise(at * 7) - 0.5) * 0.06
  walls = walls_at(map, at)
  slope =
    mounds.height_at(heights.items(), at.x + 0.4) - mounds.height_at(heights.items(), at.x - 0.4)
  soil =
    parched(soil_color(at, layers, look), at, look.drought * (1 - saturate(walls.wetness)), look)
  var color = heap_color(at, mound, slope).mix(soil, look.cover(rough - at.y))
  scar = look.cover(walls.packed + rough) * (0.22 + walls.freshness * 0.78)
  color = color.mix(backfill.mix(color, 0.55) * crumbs(at) * 0.66, scar)

  color = soaked(color, at, walls.wetness * (1 + rough * 4), look)

  // Passing bodies press and darken the earth around a tunnel.
  wall = walls.open + rough
  color *= 1 - smoothstep(0.9, -0.2, wall) * 0.22 - smoothstep(0.16, 0.04, wall) * 0.2
  color = color.mix(tunnel_color(at, wall, map), look.cover(wall))

  (color * look.light_at(at)).opaque() * look.cover(rough - mound - at.y)
}

fn soil_color(at: Vec2, layers: Layers, look: Look) -> Rgb {
  level = layers.level_at(at) + (noise(at * 1.7) - 0.5) * 0.25
  var color = crust.mix(sand, smoothstep(1.7, 2.1, level))
  color = color.mix(loam, smoothstep(6.5, 7, level) * 0.45 + smoothstep(15.5, 16, level) * 0.55)
  color = color.mix(clay, smoothstep(20, 20.4, level) * 0.4 + smoothstep(27, 27.5, level) * 0.6)
  color *= 0.87
    + noise(vec2(at.x * 0.04, level * 1.1)) * 0.16
    + noise(vec2(at.x * 0.2, level * 5)) * 0.1

  nodules = noise(at * vec2(1.3, 2.6))
  chalk = hardpan * (0.78 + smoothstep(0.02, 0.09, abs(nodules - 0.5)) * 0.14 + nodules * 0.12)
  color =
    color.mix(chalk, smoothstep(0.3, 0.5, layers.hardpan_at(at) * (0.6 + nodules * 0.8)) * 0.8)

  // Nobody digs beyond the edges, where the soil gives way to rock.
  outside = max(at.y - land.depth, abs(at.x - land.width / 2) - land.width / 2 - 2.5)
  color = color.mix(bedrock, smoothstep(-1.5, 5, outside + nodules * 0.6) * 0.85)
  with_pebbles(color, at * 0.8, look) * (0.94 + noise(at * 13) * 0.12)
}

fn with_pebbles(soil: Rgb, at: Vec2, look: Look) -> Rgb {
  size = square_random(at, 4)
  if size < 0.72 { return soil }
  place = vec2(square_random(at, 5), square_random(at, 6))
  local = at.map(fract) - place * 0.6 - 0.2
  radii = vec2(1.35, 0.9) * (size - 0.62) * 0.36
  distance = to_ellipse(local.rotate(direction(place.x * 2 - 1)), radii)
  soil.mix(soil * (0.6 + place.y * 0.75 - local.y * 2.2) + 0.015, look.cover(distance))
}

// A drought bleaches the crust, and cracks work their way down through it, splitting it into
// plates.
fn parched(soil: Rgb, at: Vec2, drought: F32, look: Look) -> Rgb {
  if drought <= 0 or at.y > 4.5 { return soil }
  across = at.x / 1.9 + (noise(at * vec2(0.7, 1.9)) - 0.5) * 0.55
  depth = (2 + square_random(vec2(across, 0), 7) * 2.2) * drought
  fissure = abs(fract(across) - 0.5) * 1.9 - (depth - at.y) * 0.055
  seam =
    abs(at.y - 0.7 - square_random(vec2(across + 0.5, 0), 8) * 1.1 - noise(at * 1.6) * 0.4) - 0.04
  cracks = max(look.cover(max(fissure, at.y - depth)), look.cover(seam) * drought * drought)
  soil
    .mix(baked, smoothstep(4.5, 1.5, at.y) * drought * 0.75)
    .mix(tunnel, cracks * min(drought * 4, 0.9))
}

// Wet earth has a clear edge, and beads of water creep down through it.
fn soaked(dry: Rgb, at: Vec2, wetness: F32, look: Look) -> Rgb {
  if wetness <= 0 { return dry }
  darkened = dry * white.mix(damp, smoothstep(0.08, 0.2, wetness) * 0.5 + saturate(wetness) * 0.5)
  beads = noise(vec2(at.x * 5, at.y * 2.2 - look.time * 0.9)) * noise(at * 3.1)
  darkened.mix(water, smoothstep(0.6, 0.72, beads) * saturate(wetness) * 0.6)
}

fn crumbs(at: Vec2) -> F32 {
  0.74 + smoothstep(0.3, 0.7, noise(at * 5.5)) * 0.3 + noise(at * 12) * 0.16
}

// Each day's spoil lies over the last's, so a heap has layers that follow its slopes.
fn heap_color(at: Vec2, mound: F32, slope: F32) -> Rgb {
  buried = at.y + mound
  layered = 0.92 + noise(vec2(buried * 3.2, at.x * 0.3)) * 0.2 + smoothstep(0.3, 0, buried) * 0.3
  spoil * (layered * mix(1, crumbs(at), 0.6) * (1 + slope * 0.3))
}

// The far wall of a tunnel, in the shadow of its roof, and scored by teeth.
fn tunnel_color(at: Vec2, wall: F32, map: Texture) -> Rgb {
  under_roof = smoothstep(-0.45, 0.25, walls_at(map, at - vec2(0.1, 0.42)).open)
  scored = 0.85 + noise(at * vec2(6, 2.5)) * 0.3
  tunnel * (scored * (1 - under_roof * 0.62) * (1 - smoothstep(-0.25, 0, wall) * 0.25))
}
