// Draws a rain cloud and what falls from it.
import gpu
import graphics { RenderPass }
import shading {
  Quad, Rgba, Vec2, abs, floor, fract, noise, random, smoothstep, srgb, transparent, vec2,
}
import ../desert/rain { Shower, falling_seconds, half_width }
import ./paint { Look, over }

const cloud_base: F32 = -7.6
const cloud_seconds = falling_seconds + 2.5
const sunlit = srgb(0xd9dfe8)
const heavy = srgb(0x55617c)
const drops = srgb(0xdff1ff)

// A cloud gathers by `seconds_seen`, which go on while the world is paused.
pub data Cloud { shower: Shower, seconds_seen: F32 }

// The clouds that there are `seconds` after those in `before`. A new shower may start just where an
// old one is clearing, so the place alone doesn't say which cloud is which.
pub fn following(before: [Cloud], showers: [Shower], seconds: F32) -> List<Cloud> {
  showers.filter(shower => shower.age < cloud_seconds).map(shower => {
    same = before.first_where(it => it.shower.x == shower.x and it.shower.age <= shower.age)
    Cloud { shower, seconds_seen: (same?.seconds_seen else 0) + seconds }
  })
}

pub fn draw(edit pass: RenderPass, clouds: [Cloud], look: Look) {
  pass.draw_quads(
    gpu.Buffer.of(clouds),
    :premultiplied,
    cloud => quad(cloud.shower),
    (pixel, cloud) => color_at(cloud, pixel.position_2d(), look),
  )
}

fn quad(shower: Shower) -> Quad {
  Quad.rectangle(vec2(shower.x, -6.4), vec2(half_width * 2 + 7, 13.4), 0)
}

fn color_at(cloud: Cloud, at: Vec2, look: Look) -> Rgba {
  shower = cloud.shower
  gathered = smoothstep(0, 0.5, cloud.seconds_seen)
  presence = gathered * smoothstep(cloud_seconds, falling_seconds, shower.age)
  light = look.daylight * 0.8 + 0.16
  x = at.x - shower.x

  // The air darkens as the cloud gathers, which shows even if a panel hides the cloud. The first
  // drops take a moment to reach the ground, and so do the last.
  fall_time = shower.age - (at.y - cloud_base) / 16
  curtain = smoothstep(half_width + 0.6, half_width - 1, abs(x))
    * smoothstep(-0.5, 0, at.y - cloud_base)
    * smoothstep(falling_seconds, falling_seconds - 1, fall_time)
  var color = over(transparent, heavy * light, curtain * gathered * 0.4)
  color =
    over(color, drops * light, curtain * smoothstep(0, 0.2, fall_time) * streaks(at, look) * 0.8)

  billows = to_billows(vec2(x, at.y - cloud_base) / (0.7 + presence * 0.3), shower)
  shade = smoothstep(0.3, -3.2, at.y - cloud_base) * (0.55 + smoothstep(-1.1, 0, billows) * 0.45)
  over(color, heavy.mix(sunlit, shade * shade) * light, look.cover(billows) * presence)
}

// A row of puffs, biggest in the middle, over a base that's nearly flat.
fn to_billows(at: Vec2, shower: Shower) -> F32 {
  var distance: F32 = 9
  for k in 0..7 {
    place = F32(k - 3)
    swell = noise(vec2(place * 3.1 + shower.x, shower.age * 0.25))
    radius = 2.1 - abs(place) * 0.42 + swell * 0.7
    distance = min(distance, (at - vec2(place * 1.7, -radius * 0.55)).length() - radius)
  }

  max(distance, at.y - 0.2 - noise(vec2(at.x * 0.8, shower.x)) * 0.3)
}

fn streaks(at: Vec2, look: Look) -> F32 {
  across = (at.x + at.y * 0.12) * 3
  phase = random(floor(across).to_int_clamped(-999, 999))
  dash = fract(at.y * 0.28 - look.time * (4 + phase) + phase * 9)
  look.cover(abs(fract(across) - 0.5) / 3 - 0.025) * smoothstep(0.6, 1, dash)
}
