import ../rules/hex { cell_at }
import ../rules/tubers { Tuber }
import ./fixtures { one_family, open_row }

fn forage_for(edit colony: Colony, seconds: Int) {
  for _ in 0..seconds * 20 {
    for id in 0..colony.rats.size { step(id, edit colony, 0.05) }
    colony.step(0.05)
  }
}

test "three foragers share a tuber, and every bite reaches the larder once" {
  var colony = one_family()
  open_row(edit colony, 6, 20, 35)
  colony.families[0].larder = 4.0
  colony.discover(Tuber { cell: cell_at(36, 6), bites: 7 })
  forage_for(edit colony, 60)

  // Fifteen animals eat three bites in that minute.
  expect colony.harvest.is_empty() and (colony.families[0].larder - 8.0).abs() < 0.0001
}

test "a tuber in a burrow that they can't walk to is left alone" {
  var colony = one_family()
  open_row(edit colony, 6, 30, 35)
  colony.discover(Tuber { cell: cell_at(36, 6), bites: 7 })
  forage_for(edit colony, 30)
  expect colony.harvest[0].bites == 7
}
