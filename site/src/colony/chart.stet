// What a digger knows of the ground: the tunnels that it can walk to, and the old diggings of the
// families whose nests it can walk to. A stranger's tunnels aren't on it, however close they are.
import shading { Vec2 }
import ../desert/land
import ../rules/hex { Cell }
import ../rules/tunnels { Region }
import ./family { Family }
import ./paths { Survey }

// `dug` has the open cells too.
pub type Chart { open: Region, dug: Region }

pub fn Chart.new(survey: Survey, families: [Family]) -> Chart {
  var open: Region = List.filled(hex.cell_count, false)
  for cell in survey.cells { open[cell] = true }

  var dug = copy open
  for family in families {
    if not open[family.pantry()] { continue }
    for cell in family.diggings { dug[cell] = true }
  }

  Chart { open, dug }
}

pub fn Chart.is_beside_tunnel(self, cell: Cell) -> Bool {
  hex.neighbors(cell).any(next => @open[next])
}

pub fn Chart.open_cells_near(self, at: Vec2, radius: F32) -> Int {
  land.cells_near(at, radius).count(cell => @open[cell])
}

// The cells near a place that have been dug, even if they've been packed since.
pub fn Chart.dug_cells_near(self, at: Vec2, radius: F32) -> Int {
  land.cells_near(at, radius).count(cell => @dug[cell])
}
