import random
import ../desert/rain { Shower }
import ../rules/earth { carve }
import ../rules/hex { cell_at }
import ./colony { Colony }
import ./fixtures { bare_soil, one_family }
import ./paths

// Of forty tunnels that a digger might choose to drive from the nest, how many head east.
fn eastward(colony: Colony, soil: Soil = bare_soil) -> Int {
  family = colony.families[0]
  survey = paths.survey(colony.burrow.earth, family.pantry())
  chart = Chart.new(survey, colony.families)
  var rng = random.new(1), count = 0
  for _ in 0..40 {
    course =
      prospect(survey, chart, colony.burrow, soil, family, edit rng) else panic("there's room")
    if course.line.heading.x > 0 { count += 1 }
  }

  count
}

test "a prospector heads for the side where its family has found food" {
  var east = one_family(), west = one_family()
  east.families[0].remember(vec2(31, 6))
  west.families[0].remember(vec2(9, 6))
  expect eastward(east) >= 35 and eastward(west) <= 5
}

fn soaked_at(x: F32) -> Soil { Soil { ..bare_soil, showers: [Shower { x, age: 25 }] } }

test "a prospector heads for the side where the ground is soft" {
  expect eastward(one_family(), soaked_at(27)) >= 35
  expect eastward(one_family(), soaked_at(13)) <= 5
}

// A family with a dozen columns beside its nest that it has dug out and filled in again.
fn worked_out(from: Int) -> Colony {
  var colony = one_family()
  cells = List.filled_by(12 * 12, k => cell_at(from + k % 12, 2 + k / 12))
  colony.families[0].diggings = Set.of(cells)
  for cell in cells { carve(edit colony.burrow.earth, cell, 70) }
  for cell in cells {
    expect colony.burrow.earth.wash(70, cell) and colony.burrow.earth.wash(70, cell)
  }

  colony
}

test "a prospector keeps away from ground that has been dug already" {
  expect eastward(worked_out(3)) >= 35 and eastward(worked_out(27)) <= 5
}

test "a course bends toward wet ground" {
  (burrow, tip) = (Burrow.new(), cell_at(34, 18))
  dry = Course.from(tip, vec2(0, 1), :prospect, 9, burrow, bare_soil)
  wet = Course.from(tip, vec2(0, 1), :prospect, 9, burrow, soaked_at(40))
  expect dry?.line.heading == vec2(0, 1) and (wet?.line.heading.x else 0) > 0.3
}

test "a prospector can't feel a stranger's tunnels through solid earth" {
  var colony = one_family()
  for row in 2..14 { fixtures.open_row(edit colony, row, 27, 38) }
  expect eastward(colony) == eastward(one_family())
}
