import ./paths

test "a nest is joined to the surface, and its earth is piled by the hole" {
  lean = each(-6, 0, 5)
  var burrow = Burrow.new()
  nest = burrow.found_nest(hex.cell_at(40, 18), F32(lean))
  reached = paths.survey(burrow.earth, nest[0]).cells
  hole = reached.first_where(cell => hex.row_of(cell) == 0) else panic("there's no way out")

  expect (burrow.point(hole).x - 40.25 - F32(lean)).abs() < 0.6
  expect burrow.earth.piles[hex.column_of(hole) - 2..hex.column_of(hole) + 3].sum()
    == reached.size * 2
}
