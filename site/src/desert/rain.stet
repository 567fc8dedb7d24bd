// A shower, and the plume of damp earth that sinks below it.
import shading { Vec2, abs, exp, noise, smoothstep, vec2 }

pub const falling_seconds: F32 = 11
pub const drying_seconds: F32 = 90
pub const half_width: F32 = 5

// No soil gets wet that's this far to one side of a shower.
pub const reach = half_width + 2

pub const deepest: F32 = 30

// `age` is the seconds since it began.
pub data Shower { x: F32, age: F32 = 0 }

pub fn Shower.is_falling(self) -> Bool { @age < falling_seconds }

// From 0 to 1. The water works its way down in fingers, and the plume dries from its edges in.
pub fn Shower.wetness_at(self, at: Vec2) -> F32 {
  if abs(at.x - @x) >= reach { return 0 }
  fingers = noise(vec2(at.x * 0.55, @x + at.y * 0.05))
  front = deepest * (1 - exp(-@age / 8)) * (0.7 + fingers * 0.3)
  aside = abs(at.x - @x) + (noise(vec2(at.y * 0.3, at.x * 0.2 + @x)) - 0.5) * 2
  soaked = smoothstep(half_width + 1, half_width - 1.5, aside)
    * smoothstep(0, 2.5, front * (1 - aside * aside * 0.012) - max(at.y, 0))
  soaked * smoothstep(drying_seconds, 35, @age + max(aside, 0) * 3)
}
