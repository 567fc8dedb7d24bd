import ../rules/hex { cell_at }
import ../rules/tubers { Tuber }
import ./fixtures { one_family, open_row }

test "rain washes a pile into the disused tunnel under it, from the far end" {
  // The tunnel's spoil is in column 70.
  var colony = one_family()
  open_row(edit colony, 6, 20, 72)
  colony.burrow.time = 60.0
  before = colony.burrow.earth.ledger()
  for _ in 0..200 {
    step(Shower { x: 70 }, edit colony, 0.05)
    colony.step(0.05)
  }

  earth = colony.burrow.earth
  expect earth.ledger().packed > 20 and earth.ledger().packed == before.piled - earth.ledger().piled
  expect not earth.is_open(cell_at(72, 6)) and earth.is_open(cell_at(50, 6))
}

test "mud doesn't fill the way to a tuber that has only just been found" {
  var colony = one_family()
  open_row(edit colony, 6, 20, 72)
  colony.burrow.time = 60.0
  colony.discover(Tuber { cell: cell_at(73, 6), bites: 5 })
  for _ in 0..200 { step(Shower { x: 70 }, edit colony, 0.05) }
  expect colony.burrow.earth.is_open(cell_at(72, 6))
}
