import random
import shading { vec2 }
import ../desert/land
import ../desert/rain { Shower }
import ./fixtures { bare_soil, one_family }
import ../rules/earth { carve }
import ../rules/hex

fn new_crew(edit colony: Colony) -> Crew {
  Crew.new(0, edit colony) else panic("the family is idle")
}

fn work(edit crew: Crew, edit colony: Colony, seconds: Int, soil: Soil = bare_soil) {
  for _ in 0..seconds * 20 {
    crew.step(edit colony, soil, 0.05)
    colony.step(0.05)
  }
}

test "a crew drives a straight tunnel through empty sand" {
  var colony = one_family()
  var crew = new_crew(edit colony)
  start = hex.cell_at(23, 6)
  east =
    Course.from(start, vec2(1, -0.1).normalize_or_zero(), :prospect, 30, colony.burrow, bare_soil)
  crew.follow(east else panic("the way is clear"), edit colony)
  work(edit crew, edit colony, 70)

  tip = crew.course?.tip else panic("it's still digging")
  dug = colony.burrow.point(tip) - land.center_of(start)
  expect dug.x > 12 and (dug.y + dug.x * 0.1).abs() < 0.05
  expect colony.families[0].diggings.has(tip)
}

test "a crew that's far from any hole digs a new one" {
  var colony = one_family()
  fixtures.open_row(edit colony, 6, 20, 60)
  var crew = new_crew(edit colony)
  last_cells = Course.from(hex.cell_at(60, 6), vec2(1, 0), :prospect, 2, colony.burrow, bare_soil)
  crew.follow(last_cells else panic("the way is clear"), edit colony)
  work(edit crew, edit colony, 110)
  expect colony.burrow.earth.fills[45..70].count(fill => fill.native == 0) == 1
}

test "a find sets off three short branches around it, and then the crew moves on" {
  var colony = one_family()
  fixtures.open_row(edit colony, 6, 20, 34)
  var crew = new_crew(edit colony)
  find = land.center_of(hex.cell_at(35, 6))
  crew.strike(find, edit colony, bare_soil)

  var branches = 0, left = 0
  while crew.course is some(course) and course.motive == :search {
    expect land.distance(colony.burrow.point(course.tip), find) < 10
    if course.cells_left > left { branches += 1 }
    left = course.cells_left
    work(edit crew, edit colony, 1)
  }

  expect branches == 3 and colony.families[0].finds == [find]
}

test "a digger that's beaten to its face finds another close by" {
  var colony = one_family(each(1..=8))
  fixtures.open_row(edit colony, 6, 20, 75)
  for row in 0..6 { fixtures.open_row(edit colony, row, 60, 60) }
  var crew = new_crew(edit colony)
  (tip, face) = (hex.cell_at(75, 6), hex.cell_at(76, 6))
  east = Course.from(tip, vec2(1, 0), :prospect, 30, colony.burrow, bare_soil)
  crew.follow(east else panic("the way is clear"), edit colony)
  while not colony.rats[crew.digger].is_at(tip, colony.burrow) { work(edit crew, edit colony, 1) }

  carve(edit colony.burrow.earth, face, 70)
  crew.step(edit colony, bare_soil, 0.05)
  next = crew.course?.tip else panic("there's room all around")
  expect paths.survey(colony.burrow.earth, tip).steps_to(next) is some(0..=20)
}

test "a tap, or a thump whose maker has gone, draws a digger to an empty place" {
  var colony = one_family()
  var crew = new_crew(edit colony)
  work(edit crew, edit colony, 1)
  tap = vec2(33, 6)
  colony.note(each(:tapped, :thumped), tap)
  work(edit crew, edit colony, 60)

  expect colony.count_of(:fooled) == 1
  expect land.cells_near(tap, 2).any(cell => colony.burrow.earth.is_open(cell))
}

fn is_answering(crew: Crew, sound: Vec2) -> Bool {
  crew.course?.motive is some(:answer(target)) and land.distance(target, sound) < 1
}

test "a digger that has just turned to one sound takes a scoop, and then answers the loudest other" {
  var colony = one_family()
  var crew = new_crew(edit colony)
  work(edit crew, edit colony, 1)
  (first, loud, faint) = (vec2(33, 6), vec2(20, 14), vec2(4, 6))
  colony.note(:tapped, first)
  work(edit crew, edit colony, 1)
  expect is_answering(crew, first)

  colony.note(:tapped, loud)
  colony.note(:tapped, faint)
  while not colony.has_scoop(crew.digger) {
    expect is_answering(crew, first) and colony.burrow.time < 15.0
    crew.step(edit colony, bare_soil, 0.05)
    colony.step(0.05)
  }

  work(edit crew, edit colony, 1)
  expect is_answering(crew, loud)
}

test "two diggers in separate burrows hear each other, and their tunnels meet" {
  var colony = Colony.new(random.new(each(1..=5)), [vec2(30, 6), vec2(44, 6)])
  var crews = List<Crew>()

  // Both begin by digging straight down, so they'd never meet by chance.
  for k, family in copy colony.families {
    floor = land.cell_near(family.center + vec2(0.5, 0.9)) else panic("it's in the nest")
    down = Course.from(floor, vec2(0, 1), :prospect, 30, colony.burrow, bare_soil)
    var crew = Crew.new(k, edit colony) else panic("the family is idle")
    crew.follow(down else panic("the way is clear"), edit colony)
    crews.push(crew)
  }

  while colony.count_of(:joined) == 0 and colony.burrow.time < 70.0 {
    for edit crew in crews { crew.step(edit colony, bare_soil, 0.05) }
    colony.step(0.05)
  }

  (west, east) = (colony.families[0].nest[0], colony.families[1].nest[0])
  expect colony.count_of(:joined) == 1
    and paths.between(colony.burrow.earth, west, east) is not none
}

// A level tunnel of twelve cells that somebody else has dug, and may have filled in again.
data Strange { column: u8, row: u8, is_packed: Bool } where column <= 40 and row <= 20

fn add_strange(edit colony: Colony, column: Int, row: Int, is_packed: Bool) -> List<Cell> {
  cells = List.filled_by(12, k => hex.cell_at(column + k, row))
  for cell in cells { carve(edit colony.burrow.earth, cell, 70) }
  if is_packed {
    for cell in cells {
      for _ in 0..2 { _ = colony.burrow.earth.wash(70, cell) }
    }
  }

  cells
}

// The twin has the same tunnel in a far corner, so that there's as much spoil on the surface.
test "until it comes up against a stranger's tunnel, a crew digs as it would without it" (
  seed: u16,
  strange: Strange,
  has_find: Bool,
) {
  set_time_limit(120s)
  var colony = one_family(seed), twin = one_family(seed)
  cells = add_strange(edit colony, strange.column, strange.row, strange.is_packed)
  _ = add_strange(edit twin, 72, 37, strange.is_packed)
  walls = cells.flat_map(cell => hex.neighbors(cell))
  if walls.any(cell => twin.burrow.earth.is_open(cell)) { return }

  var crew = new_crew(edit colony), twin_crew = new_crew(edit twin)
  if has_find {
    crew.strike(vec2(24, 6), edit colony, bare_soil)
    twin_crew.strike(vec2(24, 6), edit twin, bare_soil)
  }

  while twin.burrow.time < 120.0 and not walls.any(cell => twin.burrow.earth.is_open(cell)) {
    expect crew.course == twin_crew.course
    work(edit crew, edit colony, 1)
    work(edit twin_crew, edit twin, 1)
  }
}

fn scoops_dug_with(larder: F64) -> (Int, F64) {
  var colony = one_family()
  var crew = new_crew(edit colony)
  colony.families[0].larder = larder
  before = colony.burrow.earth.ledger().dug
  work(edit crew, edit colony, 60)
  (colony.burrow.earth.ledger().dug - before, colony.families[0].larder)
}

test "digging eats into the larder, and a hungry digger is slow" {
  ((fed, left), (hungry, _)) = (scoops_dug_with(10.0), scoops_dug_with(0.0))

  // The family eats three bites in that minute, whether it digs or not.
  expect 5.0 < left + 3.0 < 8.0 and 0 < hungry < fed * 4 / 5
}

// How long a fed digger gnaws at one scoop, in a wall of its nest.
fn seconds_to_gnaw(soil: Soil, time: F64 = 0.0) -> F64 {
  var colony = one_family()
  colony.burrow.time = time
  var crew = new_crew(edit colony), seconds = 0.0
  east = Course.from(hex.cell_at(23, 6), vec2(1, 0), :prospect, 9, colony.burrow, bare_soil)
  crew.follow(east else panic("the way is clear"), edit colony)
  while not colony.has_scoop(crew.digger) {
    crew.step(edit colony, soil, 0.05)
    if colony.rats[crew.digger].act == :gnawing { seconds += 0.05 }
    colony.step(0.05)
  }

  seconds
}

test "soaked ground takes less than half as long to gnaw" {
  soaked = Soil { ..bare_soil, showers: [Shower { x: 24, age: 25 }] }
  expect seconds_to_gnaw(soaked) < seconds_to_gnaw(bare_soil) / 2.0
}

test "in a drought, dry soil takes twice as long to gnaw, and soaked soil no longer" {
  (green, drought) =
    (seconds_to_gnaw(bare_soil, time: 100.0), seconds_to_gnaw(bare_soil, time: 200.0))

  // It's loose sand, and the step that ends the scoop isn't counted.
  expect 1.049 < green < 1.101 and 2.149 < drought < 2.201

  soaked = Soil { ..bare_soil, showers: [Shower { x: 24, age: 25 }] }
  expect seconds_to_gnaw(soaked, time: 200.0) == seconds_to_gnaw(soaked, time: 100.0)
}

// Level tunnels in every `gap`th row, which fill the desert but for a strip to the east and one
// below. They're all in use, as they are when there's food left in their walls.
data Warren { gap: Int, spare_columns: Int, spare_rows: Int }
  where 2 <= gap <= 4 and 0 <= spare_columns <= 8 and 0 <= spare_rows <= 8

fn expect_scoop_each_minute_in(warren: Warren, start: F64) {
  var colony = one_family()
  colony.burrow.time = start
  east = hex.columns - 1 - warren.spare_columns
  for row in 2..hex.rows - warren.spare_rows {
    (from, to) = if (row - 2) % warren.gap == 0 { (0, east) } else { (20, 20) }
    fixtures.open_row(edit colony, row, from, to)
  }

  for edit site in colony.burrow.sites { site.last_used = 1000.0 }
  var crew = new_crew(edit colony), last_scoop = start
  while colony.burrow.time < start + 90.0 {
    had_scoop = colony.has_scoop(crew.digger)
    crew.step(edit colony, bare_soil, 0.05)
    colony.step(0.05)
    if colony.has_scoop(crew.digger) and not had_scoop { last_scoop = colony.burrow.time }
    expect colony.burrow.time - last_scoop < 60.0
  }
}

test "a digger finds something to dig in a desert that's riddled with tunnels" {
  set_time_limit(120s)
  expect_scoop_each_minute_in(Warren { gap: 3, spare_columns: 0, spare_rows: 2 }, each(0.0, 200.0))
}

test "however much has been dug already, a digger takes a scoop each minute" (warren: Warren) {
  set_time_limit(120s)
  expect_scoop_each_minute_in(warren, each(0.0, 200.0))
}
