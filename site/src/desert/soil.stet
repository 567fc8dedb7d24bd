// How hard the ground is. The shaders color it by these same formulas, so what looks hard is.
import random { Rng }
import shading { Vec2, direction, mix, noise, smoothstep, vec2 }
import ../rules/season { Season }
import ./dice
import ./land
import ./rain { Shower }

// `shift` picks one desert's layers out of the endless noise.
pub data Layers { shift: F32 }

// The depth that a place had before the layers were folded.
pub fn Layers.level_at(self, at: Vec2) -> F32 {
  fold = noise(vec2(at.x * 0.035 + @shift, at.y * 0.03)) - 0.5
  ripple = noise(vec2(at.x * 0.16, at.y * 0.1 + @shift)) - 0.5
  at.y + (fold * 7 + ripple * 1.3) * smoothstep(-1, 9, at.y)
}

// From 0 to 1, how much of a place is hardpan, which lies in two broken sheets.
pub fn Layers.hardpan_at(self, at: Vec2) -> F32 {
  level = @level_at(at)
  sheet: F32 = if level < 18 { 12 } else { 24 }
  thickness = noise(vec2(at.x * 0.09 - @shift, sheet + @shift)) * 4.2 - 1.6
  smoothstep(-0.3, 0.3, thickness - (level - sheet).abs())
}

// Loose sand has a hardness of 1. The sun bakes a crust on top, and the weight above firms up
// what's deep.
pub fn Layers.hardness_at(self, at: Vec2) -> F32 {
  1 + smoothstep(3, 1, at.y) * 0.8 + smoothstep(14, 34, at.y) * 0.7 + @hardpan_at(at) * 2
}

// No teeth can cut a boulder.
pub data Boulder { center: Vec2, radii: Vec2, tilt: F32 }

// Roughly how far a place is outside the boulder. It's negative inside.
pub fn Boulder.distance_to(self, at: Vec2) -> F32 {
  local = (at - @center).rotate(direction(-@tilt))
  ((local / @radii).length() - 1) * @radii.y
}

pub data Soil { layers: Layers, boulders: List<Boulder>, showers: List<Shower> = [] }

const boulder_count = 11

// The boulders keep away from the places in `clearings`, and from the ground above those.
pub fn Soil.new(edit rng: Rng, clearings: [Vec2]) -> Soil {
  layers = Layers { shift: dice.between(edit rng, 0, 200) }
  var boulders = List<Boulder>()
  while boulders.size < boulder_count {
    x = dice.between(edit rng, 1, land.width - 1)
    center = vec2(x, dice.between(edit rng, 6, land.depth - 1))
    if clearings.any(at => (at.x - x).abs() < 8 and center.y < at.y + 6) { continue }
    if boulders.any(other => land.distance(other.center, center) < 8) { continue }

    height = dice.between(edit rng, 0.8, 1.5)
    radii = vec2(height * dice.between(edit rng, 1.2, 1.7), height)
    boulders.push(Boulder { center, radii, tilt: dice.between(edit rng, -0.5, 0.5) })
  }

  Soil { layers, boulders }
}

// Whether a tunnel here would cut into a boulder.
pub fn Soil.is_rock(self, at: Vec2) -> Bool {
  @boulders.any(boulder => boulder.distance_to(at) < 0.6)
}

// Soaked hardpan is softer than dry sand. A drought bakes only what's dry.
pub fn Soil.hardness_at(self, at: Vec2, baked_by: Season = :green) -> F32 {
  dry = @layers.hardness_at(at)
  mix(if baked_by == :drought { dry * 2 } else { dry }, 0.3 + dry * 0.1, @wetness_at(at))
}

pub fn Soil.wetness_at(self, at: Vec2) -> F32 {
  var wettest: F32 = 0
  for shower in @showers { wettest = max(wettest, shower.wetness_at(at)) }
  wettest
}

// Returns false if it's raining there already. That leaves room for 19 showers to fall at once, and
// for about 160 to be drying.
pub fn Soil.start_shower(edit self, near: F32) -> Bool {
  // New rain never dries what's wet already.
  claim @showers.size == old @showers.size + (if result { 1 } else { 0 })
  claim every k, shower in old @showers { identical(@showers[k], shower) }

  x = near.clamp(rain.half_width, land.width - rain.half_width)
  if @showers.any(shower => shower.is_falling() and (shower.x - x).abs() < 4) { return false }
  @showers.push(Shower { x })
  true
}

pub fn Soil.step(edit self, seconds: F32) {
  for edit shower in @showers { shower.age += seconds }
  @showers.retain(shower => shower.age < rain.drying_seconds)
}
