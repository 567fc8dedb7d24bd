import ../rules/earth { carve }
import ../rules/hex { cell_at }

// A ring of six cells around (10, 10), and a pocket that's joined to nothing.
fn ring() -> Earth {
  var earth = Earth.new()
  for cell in hex.neighbors(cell_at(10, 10)) { carve(edit earth, cell, 0) }
  carve(edit earth, cell_at(20, 10), 0)
  earth
}

test "a path takes the short way round, or the long way if that's barred" {
  (start, middle, goal) = (cell_at(9, 10), cell_at(9, 9), cell_at(10, 9))
  expect between(ring(), start, goal) == [start, middle, goal]
  expect between(ring(), start, goal, avoiding: middle)
    == [start, cell_at(9, 11), cell_at(10, 11), cell_at(11, 10), goal]
}

test "there's no path through solid earth" {
  expect between(ring(), cell_at(9, 10), cell_at(20, 10)) is none
  found = survey(ring(), cell_at(9, 10))
  expect found.cells.size == 6 and found.steps_to(cell_at(11, 10)) == 3
  expect found.steps_to(cell_at(20, 10)) is none
}

test "a survey can be cut down to what's close by" {
  near = survey(ring(), cell_at(9, 10)).within(2)
  expect near.cells.size == 5 and near.steps_to(cell_at(10, 9)) == 2
  expect near.steps_to(cell_at(11, 10)) is none
}
