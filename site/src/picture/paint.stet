// Small tools that the shaders share.
import shading { Rgb, Rgba, Vec2, floor, random, rgb, saturate, smoothstep }

// What every shader needs to know of the moment. `pixel` is the width of one, in the world's units.
// `daylight` is the color of the light above ground, and `drought` goes from 0 to 1 as the land
// dries out.
pub data Look { time: F32, pixel: F32, daylight: Rgb, drought: F32 }

// How much of a pixel a shape covers, given the distance to its edge, which is negative inside.
pub fn Look.cover(self, distance: F32) -> F32 { saturate(0.5 - distance / @pixel) }

// The cutaway is lit as if by a lamp, so that the colony can be watched at night.
pub fn Look.light_at(self, at: Vec2) -> Rgb {
  lamp = rgb(0.82, 0.78, 0.78).mix(@daylight, 0.3) * 1.12
  @daylight.mix(lamp, smoothstep(-1.5, 3.5, at.y) * 0.9 + 0.1)
}

// Lays paint over a premultiplied color.
pub fn over(below: Rgba, color: Rgb, amount: F32) -> Rgba { below.mix(color.opaque(), amount) }

// How far along the stroke from a to b its nearest point is, from 0 to 1.
pub fn along_stroke(at: Vec2, a: Vec2, b: Vec2) -> F32 {
  saturate((at - a).dot(b - a) / max((b - a).length_squared(), 0.00001))
}

pub fn to_stroke(at: Vec2, a: Vec2, b: Vec2) -> F32 {
  (at - a.mix(b, along_stroke(at, a, b))).length()
}

// Roughly the distance to the edge of an ellipse that's centered on the origin.
pub fn to_ellipse(at: Vec2, radii: Vec2) -> F32 {
  ((at / radii).length() - 1) * min(radii.x, radii.y)
}

// A random number for the unit square that a place is in. Each `salt` gives another.
pub fn square_random(at: Vec2, salt: Int) -> F32 {
  (x, y) = (floor(at.x).to_int_clamped(-9999, 9999), floor(at.y).to_int_clamped(-9999, 9999))
  random(x * 7919 + y * 104729 +% salt)
}
