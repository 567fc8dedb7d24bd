import ../rules/hex { cell_at }
import ./colony { Colony }
import ./fixtures { one_family, open_row }

// A tunnel that runs east from the nest to column 70, as it is `idle` seconds after it was dug.
fn long_tunnel(idle: F64) -> Colony {
  var colony = one_family()
  open_row(edit colony, 6, 20, 70)
  colony.burrow.time = idle
  colony
}

fn packable(colony: Colony, from: Cell) -> List<Cell> {
  on_offer(paths.survey(colony.burrow.earth, from), colony.burrow)
    .filter_map(dump => if dump is :backfill(cell, _) { cell } else { none })
}

test "spoil goes into a dead end close by, but only once it's disused" {
  (fresh, stale) = (long_tunnel(10.0), long_tunnel(40.0))
  survey = paths.survey(fresh.burrow.earth, cell_at(66, 6))
  expect choose(survey, fresh.burrow, none) is :hole(_)
  expect choose(survey, stale.burrow, none) == :backfill(cell_at(70, 6), cell_at(69, 6))
}

test "a nest, its shaft and the only way to somewhere are never packed" {
  expect packable(long_tunnel(1000.0), cell_at(40, 6)) == [cell_at(70, 6)]
}

test "a loop is plugged at its far end, after a longer wait" {
  var colony = long_tunnel(40.0)
  open_row(edit colony, 8, 60, 70)
  for column in [60, 70] { open_row(edit colony, 7, column, column) }
  expect packable(colony, cell_at(40, 6)).all(cell => hex.column_of(cell) <= 61)

  colony.burrow.time = 120.0
  expect packable(colony, cell_at(40, 6)).any(cell => hex.column_of(cell) >= 69)
}
