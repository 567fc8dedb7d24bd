import ../desert/rain { Shower }
import ./fixtures { bare_soil }
import ./paths

test "a nest is joined to the surface, and its earth is piled by the hole" {
  lean = each(-6, 0, 5)
  var burrow = Burrow.new()
  nest = burrow.found_nest(hex.cell_at(40, 18), F32(lean))
  reached = paths.survey(burrow.earth, nest[0]).cells
  hole = reached.first_where(cell => hex.row_of(cell) == 0) else panic("there's no way out")

  expect (burrow.point(hole).x - 40.25 - F32(lean)).abs() < 0.6
  expect burrow.earth.piles[hex.column_of(hole) - 2..hex.column_of(hole) + 3].sum()
    == reached.size * 2
}

test "a nest can be founded at any depth and lean, and all of it is one home" (
  column: u8,
  row: u8,
  lean: u8,
) {
  var burrow = Burrow.new()
  middle = hex.cell_at(12 + Int(column) % 60, 6 + Int(row) % 20)
  nest = burrow.found_nest(middle, F32(lean) / 255 * 12 - 6)
  reached = paths.survey(burrow.earth, middle).cells
  expect nest.size == 19 and nest.all(cell => reached.has(cell))
  expect reached.any(cell => hex.row_of(cell) == 0)
  for cell, is_home in burrow.earth.homes { expect is_home == reached.has(cell) }
}

test "a drought doubles the effort of any dry, undug cell, and never that of packed spoil" (
  cell: Cell,
  shower_age: u8,
) {
  var green = Burrow.new(), drought = Burrow.new()
  (green.time, drought.time) = (100.0, 200.0)
  expect drought.effort_at(cell, bare_soil) == green.effort_at(cell, bare_soil) * 2

  damp = Soil { ..bare_soil, showers: [Shower { x: green.point(cell).x, age: F32(shower_age) }] }
  earth.carve(edit green.earth, cell, 0)
  expect green.earth.wash(0, cell)
  drought.earth = green.earth
  expect drought.effort_at(cell, damp) == green.effort_at(cell, damp)
}
