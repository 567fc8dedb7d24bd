import ./hex { cell_at }

// Opens a cell by magic, as only a test can, and piles its earth in a column.
pub fn carve(edit earth: Earth, cell: Cell, column: Column) {
  earth.piles[column] += earth.scoops_in(cell)
  earth.fills[cell] = Fill { native: 0, packed: 0 }
}

// A level tunnel just under the surface, from column 10 to 14, with an animal at each given column.
fn tunnel_with(animals: [Column]) -> Earth {
  var earth = Earth.new()
  for column in 10..=14 { carve(edit earth, cell_at(column, 0), 12) }
  for column in animals { expect earth.add_animal(cell_at(column, 0)) }
  earth
}

test "a scoop is dug, passed back and kicked out" {
  var earth = tunnel_with([14, 12])
  expect earth.dig(0, cell_at(15, 0))
  expect earth.ledger() == Ledger { dug: 11, carried: 1, piled: 10 }
  expect earth.pass(0, 1) and earth.kick_out(1, 10)
  expect earth.ledger() == Ledger { dug: 11, piled: 11 }
}

test "spoil that's packed away and dug again is only counted once" {
  var earth = tunnel_with([13])
  expect earth.dig(0, cell_at(13, 1)) and earth.pack(0, cell_at(14, 0))
  expect earth.ledger() == Ledger { dug: 11, packed: 1, piled: 10 }
  expect earth.dig(0, cell_at(14, 0))
  expect earth.ledger() == Ledger { dug: 11, carried: 1, piled: 10 }
}

test "a half-dug cell is still solid" {
  var earth = tunnel_with([14])
  expect earth.dig(0, cell_at(15, 0))
  expect not earth.stride(0, cell_at(15, 0))
  expect earth.kick_out(0, 14) and earth.dig(0, cell_at(15, 0))
  expect earth.stride(0, cell_at(15, 0))
}

test "nobody is buried, even by the tail" {
  var earth = tunnel_with([12, 13])
  for column in 12..=13 { carve(edit earth, cell_at(column, 1), 12) }
  expect earth.dig(0, cell_at(11, 1)) and earth.stride(1, cell_at(14, 0))
  expect not earth.pack(0, cell_at(13, 0))
  earth.arrive(1)
  expect earth.pack(0, cell_at(13, 0))
}

test "a scoop can't be passed through a wall, or from far off" {
  var earth = tunnel_with([14, 11])
  carve(edit earth, cell_at(16, 0), 12)
  expect earth.add_animal(cell_at(16, 0)) and earth.dig(0, cell_at(14, 1))
  expect not earth.pass(0, 1) and not earth.pass(0, 2)
}

test "a tall pile slumps into a cone" {
  var earth = Earth.new()
  for cell in 0..40 { carve(edit earth, cell, 30) }
  for _ in 0..100 { earth.slump() }
  expect earth.piles.max() == earth.piles[30]
  for k in 1..hex.columns {
    expect (earth.piles[k] - earth.piles[k - 1]).abs() <= steepest
  }
}

test "once there's an animal, only digging opens a cell" {
  var earth = Earth.new()
  expect earth.excavate(cell_at(10, 0), 12) and earth.add_animal(cell_at(10, 0))
  expect not earth.excavate(cell_at(11, 0), 12)
  expect earth.ledger() == Ledger { dug: 2, piled: 2 }
}

test "a home is dug from the surface down" {
  var earth = Earth.new()
  expect not earth.excavate(cell_at(10, 1), 12)
  expect earth.excavate(cell_at(10, 0), 12) and earth.excavate(cell_at(10, 1), 12)
  expect not earth.excavate(cell_at(10, 3), 12)
}

test "neither an animal nor the rain can fill in a home" {
  var earth = Earth.new()
  expect earth.excavate(cell_at(10, 0), 12) and earth.excavate(cell_at(11, 0), 12)
  expect earth.add_animal(cell_at(10, 0)) and earth.dig(0, cell_at(9, 0))
  expect not earth.pack(0, cell_at(11, 0)) and not earth.wash(12, cell_at(11, 0))
  expect earth.pack(0, cell_at(9, 0))
}

test "the only way to somewhere can't be filled in, but a dead end or one side of a loop can" {
  var earth = tunnel_with([11])
  expect earth.dig(0, cell_at(11, 1))
  expect not earth.pack(0, cell_at(12, 0)) and not earth.wash(12, cell_at(12, 0))
  expect earth.has_room(cell_at(14, 0))

  for cell in [cell_at(10, 1), cell_at(11, 2), cell_at(12, 2), cell_at(13, 2)] {
    carve(edit earth, cell, 12)
  }

  expect not earth.has_room(cell_at(12, 0))
  carve(edit earth, cell_at(13, 1), 12)
  expect earth.pack(0, cell_at(12, 0))
  expect not earth.wash(12, cell_at(12, 2))
}

test "an animal only leaves when it's standing in a hole with empty paws" {
  var earth = tunnel_with([14, 12, 11])
  carve(edit earth, cell_at(12, 1), 12)
  expect earth.dig(0, cell_at(15, 0)) and not earth.climb_out(0)
  expect earth.stride(1, cell_at(12, 1))
  earth.arrive(1)
  expect not earth.climb_out(1)
  expect earth.stride(1, cell_at(12, 0)) and not earth.climb_out(1)
  expect earth.census() == Census { here: 3, left: 0 }

  earth.arrive(1)
  expect earth.climb_out(1) and earth.census() == Census { here: 2, left: 1 }
}

test "an animal that has left does nothing more, and is in nobody's way" {
  var earth = tunnel_with([14, 13])
  expect earth.dig(1, cell_at(13, 1)) and not earth.has_room(cell_at(14, 0))
  expect earth.climb_out(0) and not earth.climb_out(0)
  expect not earth.stride(0, cell_at(13, 0)) and not earth.dig(0, cell_at(15, 0))
  expect not earth.pass(1, 0) and earth.pack(1, cell_at(14, 0))
}
