// The outline of the spoil on the surface.
import shading { exp, floor, fract, mix }
import ../desert/land
import ../rules/earth { Earth }
import ../rules/hex { Column }

// How much a scoop adds to the height of a pile.
const scoop_height: F32 = 0.125

// Each column's height eases toward its pile's, as a kicked scoop takes a while to land.
pub type Mounds { pub readonly heights: List<F32> = List.filled(hex.columns, 0) }

pub fn Mounds.new() -> Mounds { Mounds {} }

pub fn Mounds.follow(edit self, earth: Earth, seconds: F32) {
  for column, edit height in @heights {
    height = mix(pile_height(earth, column), height, exp(-seconds))
  }
}

// Over an open hole a pile dips, which makes the crater.
fn pile_height(earth: Earth, column: Column) -> F32 {
  height = F32(earth.piles[column]) * scoop_height
  if earth.is_open(hex.cell_at(column, 0)) { max(height - 0.9, height * 0.6) } else { height }
}

pub fn Mounds.height_near(self, x: F32) -> F32 { @heights[land.column_near(x)] }

// A smooth curve through the columns' heights.
pub fn height_at(heights: [F32], x: F32) -> F32 {
  column = floor(x + 0.25).to_int_clamped(-99, hex.columns + 99)
  t = fract(x + 0.25)
  here = height_of(heights, column)
  left = mix(height_of(heights, column - 1), here, 0.5 + t / 2)
  mix(left, mix(here, height_of(heights, column + 1), t / 2), t)
}

// Past the edge of the world, a pile slopes away.
fn height_of(heights: [F32], column: Int) -> F32 {
  inside = column.clamp(0, hex.columns - 1)
  max(heights[inside] - F32((column - inside).abs()) * 0.6, 0)
}
