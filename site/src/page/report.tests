import ../world { stage, stock }

test "the first meeting of two burrows is in the news at once" {
  var world = World.under_way(1)
  var report = Report.of(world)
  while world.colony.count_of(:joined) == 0 {
    expect report.news != "Two burrows have met, and are now one."
    world.step(0.05)
    report = report.updated(world)
  }

  expect report.news == "Two burrows have met, and are now one."
  expect report.meetings == world.colony.count_of(:met) + 1
}

test "a meeting of two burrows isn't crowded out by a find in the same frame" {
  var world = World.new(1)
  report = Report.of(world)
  stage(edit world, :joined, 10.0)
  stage(edit world, :found, 0.0)
  expect report.updated(world).news == "Two burrows have met, and are now one."
}

// Something happens, so many eighths of a second after the last thing, and then a frame may end.
data Happening { what: What, eighths: u8, ends_frame: Bool }

test "whatever else happens, a frame in which two burrows meet says so" (
  happenings: List<Happening>,
) {
  var world = World.new(1), has_met = false
  var report = Report.of(world)
  for happening in happenings {
    stage(edit world, happening.what, F64(happening.eighths) / 8.0)
    if happening.what == :joined { has_met = true }
    if not happening.ends_frame { continue }
    report = report.updated(world)
    if has_met {
      expect report.news == "Two burrows have met, and are now one."
    }

    has_met = false
  }
}

test "the calendar counts each season down" {
  (time, year, now, left) = each(
    (40.0, 1, Season.green, 140),
    (179.5, 1, Season.green, 1),
    (180.0, 1, Season.drought, 120),
    (300.0, 2, Season.green, 180),
  )

  expect Calendar.at(time) == Calendar { year, season: now, seconds_left: left }
}

test "only a family with nothing at all in store is hungry" {
  var world = World.new(1)
  for family, bites in [0.0, 0.2, 18.0] { stock(edit world, family, bites) }
  households = Report.of(world).households
  expect households.map(it => (it.bites, it.is_hungry)) == [(0, true), (1, false), (18, false)]
}
