// The ground is a honeycomb of cells, each about as wide as a tunnel. Hexagons that touch always
// share a wall, so nothing can slip diagonally between two solid cells, as it could among squares.
// Row 0 lies just under the surface, and odd rows are shifted half a cell to the right.

pub const columns = 84
pub const rows = 38
pub const cell_count = columns * rows

pub type Cell = Int where 0 <= it < cell_count
pub type Column = Int where 0 <= it < columns
pub type Row = Int where 0 <= it < rows

pub fn cell_at(column: Column, row: Row) -> Cell { row * columns + column }

pub fn column_of(cell: Cell) -> Column { cell % columns }

pub fn row_of(cell: Cell) -> Row { cell / columns }

// How far a cell is from the left edge, in half cells.
pub fn halves_across(cell: Cell) -> Int { 2 * column_of(cell) + row_of(cell) % 2 }

pub fn share_wall(a: Cell, b: Cell) -> Bool {
  across = (halves_across(a) - halves_across(b)).abs()
  down = (row_of(a) - row_of(b)).abs()
  (down == 0 and across == 2) or (down == 1 and across == 1)
}

pub fn touches(a: Cell, b: Cell) -> Bool { a == b or share_wall(a, b) }

// The six sides, clockwise from the right, as half cells across and rows down.
const sides: [(Int, Int); 6] = [(2, 0), (1, 1), (-1, 1), (-2, 0), (-1, -1), (1, -1)]

pub type Side = Int where 0 <= it < 6

// The cell beyond one side, or none at the edge of the world.
pub fn neighbor(cell: Cell, side: Side) -> Cell? {
  claim if result is some(other) { share_wall(cell, other) }

  halves = halves_across(cell) + sides[side].0
  if halves < 0 { return none }
  cell_at(try Column.of(halves / 2), try Row.of(row_of(cell) + sides[side].1))
}

pub proof fn every_wall_is_a_side(cell: Cell, other: Cell) {
  require share_wall(cell, other)

  claim any side in 0..6 { neighbor(cell, side) == other }
}

pub fn neighbors(cell: Cell) -> List<Cell> {
  claim every other: Cell { result.has(other) == share_wall(cell, other) }

  var found = List<Cell>()
  for side in 0..6 {
    if neighbor(cell, side) is some(other) { found.push(other) }
  }

  found
}
