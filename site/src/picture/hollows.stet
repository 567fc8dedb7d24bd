// A picture of how far each place is from a tunnel's wall, which the ground's shader carves by. It
// holds distances and not colors, so edges stay sharp however far the viewer zooms in. It also
// records how wet the soil is.
import gpu
import graphics { Frame, Texture }
import shading { Camera2d, Quad, Vec2, exp, mix, rgba, smoothstep, transparent, vec2 }
import ../colony/burrow { Burrow }
import ../desert/rain { Shower }
import ../rules/earth { scoops_per_cell }
import ../rules/hex { Cell }
import ./mounds { Mounds }
import ./paint { along_stroke }

pub const tunnel_radius: F32 = 0.56

// Nothing farther than this from a wall is recorded.
const reach: F32 = 1.1

const area = Camera2d { top_left: vec2(-2, -14), size: vec2(88, 50) }
const texels_per_unit = 12

// A stretch of tunnel, which may widen toward its end, and may have been packed with spoil.
// Backfill's `freshness` falls from 1 as it settles, so that old scars don't muddy the picture.
pub data Hollow {
  from: Vec2,
  to: Vec2,
  end_radius: F32 = tunnel_radius,
  is_packed: Bool = false,
  freshness: F32 = 0,
}

// Each tunnel is drawn between the very points that the animals walk between.
fn hollows_of(burrow: Burrow, mounds: Mounds) -> List<Hollow> {
  var hollows = List<Hollow>()
  for cell, fill in burrow.earth.fills {
    if burrow.nook_in(cell) is some((from, to)) { hollows.push(Hollow { from, to }) }
    if fill.native == scoops_per_cell { continue }
    for side in 0..6 {
      next = hex.neighbor(cell, side) else continue
      if link(burrow, cell, next) is some(hollow) { hollows.push(hollow) }
    }

    if hex.row_of(cell) == 0 and fill.native == 0 {
      shaft = chimney(burrow.point(cell), mounds.heights[hex.column_of(cell)])
      hollows.push(Hollow {
        ..shaft,
        is_packed: fill.packed > 0,
        freshness: freshness(cell, burrow),
      })
    }
  }

  hollows
}

// What's drawn from `cell` toward `next`. A whole link is left to the later of the two cells.
fn link(burrow: Burrow, cell: Cell, next: Cell) -> Hollow? {
  (here, there) = (burrow.point(cell), burrow.point(next))
  earth = burrow.earth
  if earth.is_open(cell) and earth.is_open(next) {
    return if cell > next { Hollow { from: here, to: there } } else { none }
  }

  if earth.fills[cell].packed == 0 or earth.fills[next].native > 0 { return none }
  Hollow { from: here, to: there, is_packed: true, freshness: freshness(cell, burrow) }
}

fn freshness(cell: Cell, burrow: Burrow) -> F32 {
  exp(F32(burrow.sites[cell].last_worked - burrow.time) / 200)
}

fn chimney(hole: Vec2, mound_height: F32) -> Hollow {
  Hollow { from: hole, to: vec2(hole.x, -mound_height - 0.6), end_radius: 1.0 }
}

pub data Walls { open: F32, packed: F32, wetness: F32, freshness: F32 }

// The distances to the nearest open tunnel and the nearest packed one, which are negative inside.
pub fn walls_at(map: Texture, at: Vec2) -> Walls {
  texel = map.sample((at - area.top_left) / area.size)
  Walls { open: reach - texel.r, packed: reach - texel.g, wetness: texel.b, freshness: texel.a }
}

// A whisker or a tail that would poke into a wall fades out there.
pub fn openness_at(map: Texture, at: Vec2) -> F32 { smoothstep(0.12, 0.02, walls_at(map, at).open) }

pub fn draw_map(edit frame: Frame, burrow: Burrow, mounds: Mounds, showers: [Shower]) -> Texture {
  frame.render_to_texture(88 * texels_per_unit, 50 * texels_per_unit, transparent, (edit pass) => {
    pass.camera = area
    pass.draw_quads(
      gpu.Buffer.of(showers),
      :max,
      shower => Quad.rectangle(vec2(shower.x, 11), vec2(rain.reach * 2, area.size.y), 0),
      (pixel, shower) => rgba(0, 0, shower.wetness_at(pixel.position_2d()), 0),
    )
    pass.draw_quads(
      gpu.Buffer.of(hollows_of(burrow, mounds)),
      :max,
      hollow => Quad.stroke(hollow.from, hollow.to, hollow.end_radius + reach),
      (pixel, hollow) => {
        at = pixel.position_2d()
        along = along_stroke(at, hollow.from, hollow.to)
        radius = mix(tunnel_radius, hollow.end_radius, along * along * along)
        nearness = reach + radius - (at - hollow.from.mix(hollow.to, along)).length()
        if not hollow.is_packed { return rgba(nearness, 0, 0, 0) }
        rgba(0, nearness, 0, hollow.freshness * smoothstep(-0.4, -0.1, nearness - reach))
      },
    )
  })
}
