// Where a chain gets rid of its spoil.
import ../rules/hex { Cell }
import ./burrow { Burrow }
import ./paths { Survey }

// The last animal in a chain stands in a hole at the surface.
pub type Dump = hole(Cell)

pub fn Dump.stand(self) -> Cell {
  match self {
    :hole(cell) => cell
  }
}

// It's hard to kick a scoop over a rim that's more than this many scoops high.
const easy_rim = 18

// What a dump costs, in steps of hauling.
fn Dump.cost(self, survey: Survey, burrow: Burrow) -> Int {
  steps = survey.steps_to(@stand()) else panic("dumps are found by the survey")
  match self {
    :hole(cell) => steps + max(burrow.earth.piles[hex.column_of(cell)] - easy_rim, 0) * 2
  }
}

// A chain has to re-form to change its dump, so the one in use gets this many steps' grace.
const loyalty = 8

// The cheapest dump for the survey's first cell. A home shaft is always open, so there is one.
pub fn choose(survey: Survey, burrow: Burrow, in_use: Dump?) -> Dump {
  dumps = survey.cells.filter(cell => hex.row_of(cell) == 0).map(cell => Dump.hole(cell))
  best = dumps.min_by(it => it.cost(survey, burrow) - (if it == in_use { loyalty } else { 0 }))
  best else panic("every burrow has a way out")
}
