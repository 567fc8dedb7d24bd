import ../rules/earth { carve }
import ../rules/hex { cell_at }

fn corridor() -> Burrow {
  var burrow = Burrow.new()
  for column in 10..=30 { carve(edit burrow.earth, cell_at(column, 4), 0) }
  burrow
}

test "a rat runs along a tunnel at its pace, and stops at its goal" {
  var burrow = corridor()
  var rat = Rat.new(edit burrow, cell_at(10, 4), 0, :resting)
  rat.go_to(cell_at(30, 4), burrow)
  for _ in 0..20 { rat.walk(edit burrow, 0.05) }
  expect (rat.position(burrow).x - 14.75).abs() < 0.01 and rat.facing.x > 0.99

  rat.walk(edit burrow, 10)
  expect rat.is_at(cell_at(30, 4), burrow) and rat.is_still(burrow)
}

test "a rat that backs up keeps facing the way it came" {
  var burrow = corridor()
  var rat = Rat.new(edit burrow, cell_at(10, 4), 0, :resting)
  rat.go_to(cell_at(30, 4), burrow, is_backing: true)
  rat.walk(edit burrow, 1)
  expect rat.facing.x < -0.99
}

test "a rat stops short of a plug that wasn't there when it set off" {
  // The Earth only takes a plug if there's a way round it.
  var burrow = corridor()
  for column in 19..=20 { carve(edit burrow.earth, cell_at(column, 3), 0) }
  var rat = Rat.new(edit burrow, cell_at(10, 4), 0, :resting)
  packer = Rat.new(edit burrow, cell_at(21, 4), 0, :resting)
  rat.go_to(cell_at(30, 4), burrow)
  expect burrow.earth.dig(packer.id, cell_at(21, 5))
    and burrow.earth.pack(packer.id, cell_at(20, 4))
  rat.walk(edit burrow, 10)
  expect rat.is_at(cell_at(19, 4), burrow) and rat.is_still(burrow)
}

test "a cell is in use from the moment that a rat sets foot in it, unless the rat is hauling" {
  var burrow = corridor()
  var rat = Rat.new(edit burrow, cell_at(10, 4), 0, :resting)
  burrow.time = 50.0
  rat.go_to(cell_at(30, 4), burrow)
  rat.step(edit burrow, 0.05)
  rat.role = :hauling
  rat.step(edit burrow, 1)
  expect burrow.sites[cell_at(11, 4)].last_used == 50.0
  expect burrow.sites[cell_at(12, 4)].last_used == 0.0
}
