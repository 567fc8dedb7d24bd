import ../world { stage }

test "the first meeting of two burrows is in the news at once" {
  var world = World.under_way(1)
  var report = Report.of(world)
  while world.colony.count_of(:joined) == 0 {
    expect report.news != "Two burrows have met, and are now one."
    world.step(0.05)
    report = report.updated(world)
  }

  expect report.news == "Two burrows have met, and are now one."
  expect report.meetings == world.colony.count_of(:met) + 1
}

test "a meeting of two burrows isn't crowded out by a find in the same frame" {
  var world = World.new(1)
  report = Report.of(world)
  stage(edit world, :joined, 10.0)
  stage(edit world, :found, 0.0)
  expect report.updated(world).news == "Two burrows have met, and are now one."
}
