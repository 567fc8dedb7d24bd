import ./earth { carve }
import ./hex { cell_at }

test "a tuber stays hidden until a tunnel touches it, and is found only once" {
  var earth = Earth.new(), buried = Buried.new()
  tuber = Tuber { cell: cell_at(20, 10), bites: 5 }
  expect buried.add(tuber)

  carve(edit earth, cell_at(18, 10), 18)
  expect buried.uncover(earth).is_empty()
  carve(edit earth, cell_at(19, 10), 18)
  expect buried.uncover(earth) == [tuber]
  expect buried.uncover(earth).is_empty()
}

test "tubers aren't buried on top of one another" {
  var buried = Buried.new()
  expect buried.add(Tuber { cell: cell_at(20, 10), bites: 5 })
  expect not buried.add(Tuber { cell: cell_at(21, 10), bites: 5 })
  expect buried.add(Tuber { cell: cell_at(22, 10), bites: 5 })
}
