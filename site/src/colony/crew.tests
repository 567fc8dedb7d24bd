import shading
import ../desert/land
import ./fixtures { bare_soil, one_family }

fn new_crew(edit colony: Colony) -> Crew {
  Crew.new(colony.families[0].nest[8], edit colony) else panic("the family is idle")
}

fn work(edit crew: Crew, edit colony: Colony, seconds: Int, soil: Soil = bare_soil) {
  for _ in 0..seconds * 20 {
    crew.step(edit colony, soil, 0.05)
    colony.step(0.05)
  }
}

test "a crew drives a straight tunnel through empty sand" {
  var colony = one_family()
  var crew = new_crew(edit colony)
  start = hex.cell_at(23, 6)
  east = Course.from(
    start,
    shading.vec2(1, -0.1).normalize_or_zero(),
    :prospect,
    30,
    colony.burrow,
    bare_soil,
  )
  crew.follow(east else panic("the way is clear"), edit colony)
  work(edit crew, edit colony, 70)

  tip = crew.course?.tip else panic("it's still digging")
  dug = colony.burrow.point(tip) - land.center_of(start)
  expect dug.x > 12 and (dug.y + dug.x * 0.1).abs() < 0.05
}

test "a crew that's far from any hole digs a new one" {
  var colony = one_family()
  var crew = new_crew(edit colony)
  work(edit crew, edit colony, 400)
  expect colony.burrow.earth.fills[..hex.columns].count(fill => fill.native == 0) >= 2
}

test "a find sets off three short branches around it, and then the crew moves on" {
  var colony = one_family()
  fixtures.open_row(edit colony, 6, 20, 34)
  var crew = new_crew(edit colony)
  find = land.center_of(hex.cell_at(35, 6))
  crew.strike(find, edit colony, bare_soil)

  var branches = 0, left = 0
  while crew.course is some(course) and course.motive == :search {
    expect land.distance(colony.burrow.point(course.tip), find) < 10
    if course.cells_left > left { branches += 1 }
    left = course.cells_left
    work(edit crew, edit colony, 1)
  }

  expect branches == 3 and colony.families[0].finds == [find]
}
