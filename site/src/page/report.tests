import ../world { stage }

test "the first meeting of two burrows is in the news at once" {
  var world = World.under_way(1)
  var report = Report.of(world)
  while world.colony.count_of(:joined) == 0 {
    expect report.news != "Two burrows have met, and are now one."
    world.step(0.05)
    report = report.updated(world)
  }

  expect report.news == "Two burrows have met, and are now one."
  expect report.meetings == world.colony.count_of(:met) + 1
}

test "a meeting of two burrows isn't crowded out by a find in the same frame" {
  var world = World.new(1)
  report = Report.of(world)
  stage(edit world, :joined, 10.0)
  stage(edit world, :found, 0.0)
  expect report.updated(world).news == "Two burrows have met, and are now one."
}

// Something happens, so many eighths of a second after the last thing, and then a frame may end.
data Happening { what: What, eighths: u8, ends_frame: Bool }

test "whatever else happens, a frame in which two burrows meet says so" (
  happenings: List<Happening>,
) {
  var world = World.new(1), has_met = false
  var report = Report.of(world)
  for happening in happenings {
    stage(edit world, happening.what, F64(happening.eighths) / 8.0)
    if happening.what == :joined { has_met = true }
    if not happening.ends_frame { continue }
    report = report.updated(world)
    if has_met {
      expect report.news == "Two burrows have met, and are now one."
    }

    has_met = false
  }
}
