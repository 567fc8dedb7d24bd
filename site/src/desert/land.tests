test "a cell is found at its own center, one unit from each neighbor" (cell: Cell) {
  expect cell_near(center_of(cell)) == cell
  for next in hex.neighbors(cell) {
    expect (distance(center_of(cell), center_of(next)) - 1).abs() < 0.001
  }
}

test "there are no cells in the sky or beyond the edges" {
  for at in [vec2(10, -0.1), vec2(-1, 5), vec2(width + 1, 5), vec2(10, depth + 1)] {
    expect cell_near(at) is none
  }
}
