// Things that the viewer is shown but that aren't really there: the spread of a sound, the place
// of a find or a meeting, and the way that each digger means to go.
import gpu
import graphics { RenderPass }
import shading { Quad, Rgb, Rgba, Vec2, abs, exp, fract, rgb, smoothstep, srgb, vec2 }
import ../colony/course { Course }
import ../colony/events { Event }
import ../colony/hearing
import ./paint { Look, along_stroke }

const thump_color = srgb(0xfff3dc)
const tap_color = srgb(0x7fe8ff)
const find_color = srgb(0xffe45c)
const meeting_color = srgb(0xb6ff9c)
const fooled_color = srgb(0x30160c)

pub data Ring { center: Vec2, radius: F32, color: Rgb, opacity: F32, echo: F32 = 1 }

// A sound's ring is where the sound has got to, so a digger reacts just as the ring reaches it.
pub fn ring_of(event: Event, age: F32) -> Ring? {
  range = hearing.range_of(event.what)
  ring = if range > 0 {
    // A tap's ring starts out big enough to see, since the world may be paused.
    (color, strength, least_radius) = if event.what == :tapped {
      (tap_color, F32(1), F32(0.8))
    } else {
      (thump_color, F32(0.5), F32(0))
    }

    radius = max(age * hearing.sound_speed, least_radius)
    Ring { center: event.at, radius, color, opacity: strength * max(1 - radius / range, 0).powi(2) }
  } else {
    color = match event.what {
      :found => find_color
      :joined | :met => meeting_color
      :fooled => fooled_color
      else => return none
    }

    Ring {
      center: event.at,
      radius: 3.2 - exp(-age * 2.5) * 2.8,
      color,
      opacity: smoothstep(2.2, 0.3, age),
    }
  }

  if ring.opacity > 0 { ring } else { none }
}

// The ring around the animal that's being watched.
pub fn halo(center: Vec2) -> Ring {
  Ring { center, radius: 1.5, color: thump_color, opacity: 0.45, echo: 0 }
}

pub fn draw_rings(edit pass: RenderPass, rings: [Ring], look: Look) {
  pass.draw_quads(
    gpu.Buffer.of(rings),
    :premultiplied,
    ring => ring.quad(),
    (pixel, ring) => ring.color_at(pixel.position_2d(), look),
  )
}

fn Ring.quad(self) -> Quad { Quad.square(@center, @radius + 0.4) }

// Fainter echoes follow the leading edge.
fn Ring.color_at(self, at: Vec2, look: Look) -> Rgba {
  behind = @radius - (at - @center).length()
  edge = look.cover(abs(behind) - 0.03 - @echo * 0.06)
  wake = look.cover(abs(behind - 0.7) - 0.05) * 0.55
    + smoothstep(-0.1, 0, behind) * exp(-max(behind, 0) * 0.9) * 0.2
  @color.opaque() * (min(edge + wake * @echo, 1) * @opacity * smoothstep(-0.2, 0.2, at.y))
}

// A dotted line, which ends in a circle if it `has_target`.
pub data Guide { from: Vec2, to: Vec2, color: Rgb, has_target: Bool = false }

pub fn Guide.of(course: Course) -> Guide {
  line = course.line
  match course.motive {
    :answer(target) => Guide { from: line.at(1), to: target, color: tap_color, has_target: true }
    :search => Guide { from: line.at(1), to: line.at(4), color: find_color }
    :prospect | :vent => Guide { from: line.at(1), to: line.at(6), color: thump_color }
  }
}

pub fn draw_guides(edit pass: RenderPass, guides: [Guide], look: Look) {
  pass.draw_quads(
    gpu.Buffer.of(guides),
    :premultiplied,
    guide => guide.quad(),
    (pixel, guide) => guide.color_at(pixel.position_2d(), look),
  )
}

fn Guide.quad(self) -> Quad { Quad.stroke(@from, @to + 0.001, 0.8) }

fn Guide.color_at(self, at: Vec2, look: Look) -> Rgba {
  along = along_stroke(at, @from, @to)
  aside = (at - @from.mix(@to, along)).length()
  from_dot = (fract(along * (@to - @from).length() / 0.7 - look.time * 0.8) - 0.5) * 0.7
  dots = look.cover(vec2(from_dot, aside).length() - 0.1) * smoothstep(0, 0.03, along)
  if not @has_target { return @color.opaque() * (dots * (1 - along) * 0.9) }
  @color.opaque() * (max(dots, look.cover(abs((at - @to).length() - 0.5) - 0.06)) * 0.9)
}
