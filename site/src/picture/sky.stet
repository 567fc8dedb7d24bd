// The sky through a day and a night, and the hills on the horizon.
import graphics { RenderPass }
import math { tau }
import shading { Rgb, Vec2, abs, cos, exp, fract, noise, rgb, sin, smoothstep, srgb, vec2 }
import ../desert/land
import ../rules/season
import ./paint { Look, square_random }

pub const day_seconds = 240.0

const noon_top = srgb(0x2f8cc0)
const noon_low = srgb(0xe6ead6)
const dusk_top = srgb(0x4a4f8c)
const dusk_low = srgb(0xff9d52)
const night_top = srgb(0x0a1030)
const night_low = srgb(0x2b3562)
const dust_by_night = srgb(0x86735f)
const dust_at_dusk = srgb(0xe8b98a)
const dust_at_noon = srgb(0xf6ecd2)
const mesa_color = srgb(0xb98a94)
const hill_color = srgb(0xe9b07a)

// `sun` is how high it stands, from -1 to 1, and `sun_x` is where. A `drought` of 1 bleaches it.
pub data Sky { sun: F32, sun_x: F32, drought: F32 }

// The viewer arrives in the morning, and the nights are shorter than the days.
pub fn Sky.at(time: F64) -> Sky {
  angle = fract(F32(time / day_seconds) - 0.09) * tau
  Sky {
    sun: sin(angle) * 0.74 + 0.26,
    sun_x: land.width * (0.5 - cos(angle) * 0.42),
    drought: drought_at(time),
  }
}

// A season takes this many seconds to show in full.
const turning_seconds: F32 = 16

fn drought_at(time: F64) -> F32 {
  turned = smoothstep(0, turning_seconds, F32(time - season.start_of(time)))
  if season.at(time) == :drought {
    turned
  } else if season.year_at(time) > 1 {
    1 - turned
  } else {
    0
  }
}

fn Sky.by_hour(self, night: Rgb, dusk: Rgb, noon: Rgb) -> Rgb {
  night.mix(dusk, smoothstep(-0.3, 0.02, @sun)).mix(noon, smoothstep(0.08, 0.6, @sun))
}

pub fn Sky.daylight(self) -> Rgb {
  night = rgb(0.13, 0.16, 0.32).mix(rgb(0.3, 0.28, 0.3), @drought)
  @by_hour(night, rgb(0.8, 0.5, 0.4), rgb(1.05, 1, 0.95))
}

pub fn Sky.draw(self, edit pass: RenderPass, look: Look) {
  pass.fill(pixel => {
    at = pixel.position_2d()

    // The ground will cover this, so it isn't worth working out.
    if at.y > 0.5 { shading.black } else { @color_at(at, look) }
  })
}

fn Sky.color_at(self, at: Vec2, look: Look) -> Rgb {
  dust = @by_hour(dust_by_night, dust_at_dusk, dust_at_noon)
  low = @by_hour(night_low, dusk_low, noon_low).mix(dust, @drought)
  top = @by_hour(night_top, dusk_top, noon_top).mix(dust * 0.85, @drought * 0.85)
  var color = top.mix(low, exp(min(at.y + 1, 0) * 0.26))
  color += stars(at, look) * (smoothstep(-0.05, -0.3, @sun) * (1 - @drought * 0.7))
  color = @with_sun_and_moon(color, at, look)

  drift = vec2(at.x * 0.05 + look.time * 0.006, at.y * 0.55)
  wisps = noise(drift) * 0.65 + noise(drift * 3.1) * 0.35
  cloud_color = @by_hour(night_low * 1.4, rgb(1, 0.45, 0.3), rgb(1, 0.98, 0.94))
  color = color.mix(
    cloud_color,
    smoothstep(0.56, 0.85, wisps) * smoothstep(-3, -7, at.y) * 0.6 * (1 - @drought),
  )

  hills = hill_color * look.daylight
  mesa = (mesa_color * look.daylight * (0.9 + noise(at * vec2(0.1, 2.2)) * 0.2)).mix(low, 0.3)
  color = color.mix(mesa, look.cover(-at.y - mesa_height(at.x)))
  color = color.mix(hills.mix(low, 0.42), look.cover(-at.y - dune_height(at.x, 0.07) * 3.1))
  color.mix(hills.mix(low, 0.18), look.cover(-at.y - dune_height(at.x + 40, 0.11) * 1.5))
}

fn Sky.with_sun_and_moon(self, sky: Rgb, at: Vec2, look: Look) -> Rgb {
  to_sun = (at - vec2(@sun_x, -1.5 - @sun * 9)).length()
  sunlight = rgb(1, 0.4, 0.12).mix(rgb(1, 0.9, 0.65), smoothstep(0, 0.6, @sun))
  halo = (exp(-to_sun * 0.5) * 0.7 + exp(-to_sun * 0.09) * 0.16) * smoothstep(-0.35, 0, @sun)
  lit = (sky + sunlight * halo).mix(sunlight + 0.6, look.cover(to_sun - 1.1))

  moon = at - vec2(land.width - @sun_x, 2 + @sun * 23)
  crescent = max(moon.length() - 0.85, 0.75 - (moon - vec2(0.4, -0.18)).length())
  moonlight = rgb(0.85, 0.9, 1)
  glow = moonlight * (exp(-moon.length() * 0.6) * 0.06 * smoothstep(0, -0.2, @sun))
  (lit + glow).mix(moonlight, look.cover(crescent))
}

fn stars(at: Vec2, look: Look) -> Rgb {
  place = vec2(square_random(at, 1), square_random(at, 2)) * 0.7 + 0.15
  size = square_random(at, 3)
  twinkle = 0.75 + sin(look.time * 2 + place.x * 90) * 0.25
  shine = look.cover((at.map(fract) - place).length() - size * 0.04) * smoothstep(0.6, 1, size)
  rgb(0.9, 0.9, 1) * (shine * twinkle)
}

// Flat tops, with a cliff and then a slope of scree.
fn mesa_height(x: F32) -> F32 {
  rise = noise(vec2(x * 0.075, 3.7)) + noise(vec2(x * 0.6, 1.2)) * 0.03
  0.3 + smoothstep(0.2, 0.62, rise) * 2.8 + smoothstep(0.59, 0.63, rise) * 1.5 + rise * 0.4
}

fn dune_height(x: F32, frequency: F32) -> F32 { noise(vec2(x * frequency, 8.3)) }
