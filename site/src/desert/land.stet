// Where the cells lie. Neighboring cells are one unit apart, the surface is at y = 0, and y grows
// downward.
import shading { Vec2, vec2 }
import ../rules/hex { Cell, Column, Row }

const row_height: F32 = 0.866
const top_row_depth: F32 = 0.5

pub const width = F32(hex.columns)
pub const depth = top_row_depth + F32(hex.rows) * row_height

pub fn center_of(cell: Cell) -> Vec2 {
  vec2(F32(hex.halves_across(cell)) / 2 + 0.25, top_row_depth + F32(hex.row_of(cell)) * row_height)
}

// The cell at a place, or none if that's in the sky or beyond the edge of the world.
pub fn cell_near(at: Vec2) -> Cell? {
  if at.y < 0 { return none }
  row = try Row.of(try (max(at.y - top_row_depth, 0) / row_height).round().to_int())
  column = try Column.of(try (at.x - 0.25 - F32(row % 2) / 2).round().to_int())
  hex.cell_at(column, row)
}

pub fn cells_near(at: Vec2, radius: F32) -> List<Cell> {
  (low, high) = (at - radius - 1, at + radius + 1)
  var cells = List<Cell>()
  for row in row_near(low.y)..=row_near(high.y) {
    for column in column_near(low.x)..=column_near(high.x) {
      cell = hex.cell_at(column, row)
      if distance(center_of(cell), at) < radius { cells.push(cell) }
    }
  }

  cells
}

fn row_near(y: F32) -> Row { (y / row_height).to_int_clamped(0, hex.rows - 1) }

pub fn column_near(x: F32) -> Column { (x + 0.25).to_int_clamped(0, hex.columns - 1) }

pub fn distance(a: Vec2, b: Vec2) -> F32 { (a - b).length() }
