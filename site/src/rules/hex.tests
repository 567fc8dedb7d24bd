expect neighbors(cell_at(5, 2))
  == [cell_at(6, 2), cell_at(5, 3), cell_at(4, 3), cell_at(4, 2), cell_at(4, 1), cell_at(5, 1)]

expect neighbors(cell_at(5, 3))
  == [cell_at(6, 3), cell_at(6, 4), cell_at(5, 4), cell_at(4, 3), cell_at(5, 2), cell_at(6, 2)]

test "the left and right edges don't join" {
  expect neighbors(cell_at(0, 0)) == [cell_at(1, 0), cell_at(0, 1)]
  expect not share_wall(cell_at(columns - 1, 4), cell_at(0, 5))
}

test "a cell's neighbors are all the cells that share a wall with it" (cell: Cell) {
  around = neighbors(cell)
  for other in 0..cell_count { expect around.has(other) == share_wall(cell, other) }
}
