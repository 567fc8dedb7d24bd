fn calendar(time: F64) -> (Int, Season, F64, F64) {
  (year_at(time), at(time), start_of(time), end_of(time))
}

test "a year has three minutes of green season, and then two of drought" {
  expect calendar(0.0) == (1, :green, 0.0, 180.0)
  expect calendar(179.99) == (1, :green, 0.0, 180.0)
  expect calendar(180.0) == (1, :drought, 180.0, 300.0)
  expect calendar(299.99) == (1, :drought, 180.0, 300.0)
  expect calendar(300.0) == (2, :green, 300.0, 480.0)
  expect calendar(480.0) == (2, :drought, 480.0, 600.0)
  expect calendar(600.0) == (3, :green, 600.0, 780.0)
  expect calendar(3_000_179.5) == (10_001, :green, 3_000_000.0, 3_000_180.0)
}

test "twenty seconds of drought have to fit in one drought" {
  (from, end) = each(
    (0.0, 200.0),
    (170.0, 200.0),
    (195.0, 215.0),
    (280.0, 300.0),
    (280.5, 500.0),
    (300.0, 500.0),
  )
  expect after_drought(from, 20.0) == end
}
