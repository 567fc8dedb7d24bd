import shading { vec2 }
import ../rules/hex { cell_at }
import ./fixtures { one_family, open_row }

test "a thump takes time to arrive, fades with distance, and is heard once" {
  thump = [Event { what: :thumped, at: vec2(10, 10), time: 5.0 }]
  expect latest_at(vec2(25, 10), thump, 0.0, 5.9) is none
  expect latest_at(vec2(25, 10), thump, 0.0, 6.1)?.loudness == 0.25
  expect latest_at(vec2(25, 10), thump, 5.0, 6.2) is none
  expect latest_at(vec2(31, 10), thump, 0.0, 8.0) is none
}

test "a sound seems a shortcut unless there's already a good way there" {
  var colony = one_family()
  open_row(edit colony, 6, 20, 50)
  open_row(edit colony, 10, 20, 50)
  for row in 7..10 { open_row(edit colony, row, 20, 20) }
  survey = paths.survey(colony.burrow.earth, cell_at(50, 6))

  expect not seems_shortcut(land.center_of(cell_at(40, 6)), survey, colony.burrow)
  expect seems_shortcut(land.center_of(cell_at(50, 10)), survey, colony.burrow)
  expect seems_shortcut(land.center_of(cell_at(60, 6)), survey, colony.burrow)
}
