import ../world { page_step, stock }

test "the calendar counts each season down" {
  (time, year, now, left) = each(
    (40.0, 1, Season.green, 140),
    (179.5, 1, Season.green, 1),
    (180.0, 1, Season.drought, 120),
    (300.0, 2, Season.green, 180),
  )

  expect Calendar.at(time) == Calendar { year, season: now, seconds_left: left }
}

test "only a family with nothing at all in store is hungry" {
  var world = World.new(1)
  for family, bites in [0.0, 0.2, 18.0] { stock(edit world, family, bites) }
  households = Figures.of(world).households
  expect households.map(it => (it.bites, it.is_hungry)) == [(0, true), (1, false), (18, false)]
}

test "the opening desert's figures, after 33,600 of the page's steps" {
  set_time_limit(120s)
  var world = World.under_way(1)
  for _ in 0..33_600 { world.step(page_step) }
  figures = Figures.of(world)
  expect (world.time() - 600.0).abs() < 0.001
  expect figures.ledger == Ledger { dug: 1322, carried: 14, packed: 287, piled: 1021 }
  expect (figures.census.here, figures.born, figures.census.left) == (50, 8, 3)
  expect figures.households.map(it => (it.members, it.bites)) == [(16, 8), (20, 7), (14, 3)]
}
