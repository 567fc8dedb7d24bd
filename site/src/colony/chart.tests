import random
import shading { vec2 }
import ../rules/hex { cell_at }
import ./colony { Colony }
import ./fixtures { open_row }

fn chart_of(family: Size, colony: Colony) -> Chart {
  Chart.new(paths.survey(colony.burrow.earth, colony.families[family].pantry()), colony.families)
}

test "a family learns of another's nest and old diggings when their burrows join" {
  var colony = Colony.new(random.new(1), [vec2(20.25, 5.7), vec2(50.25, 5.7)])
  (nest, old_tunnel) = (colony.families[1].center, land.center_of(cell_at(50, 20)))
  colony.families[1].diggings.add(cell_at(50, 20))
  expect chart_of(1, colony).dug_cells_near(old_tunnel, 3) == 1
  expect chart_of(0, colony).dug_cells_near(old_tunnel, 3) == 0
  expect chart_of(0, colony).open_cells_near(nest, 1.2) == 0

  open_row(edit colony, 6, 20, 50)
  expect chart_of(0, colony).dug_cells_near(old_tunnel, 3) == 1
  expect chart_of(0, colony).open_cells_near(old_tunnel, 3) == 0
  expect chart_of(0, colony).open_cells_near(nest, 1.2) == 7
}
