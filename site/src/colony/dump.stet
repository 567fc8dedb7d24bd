// Where a chain gets rid of its spoil.
import ../rules/earth { scoops_per_cell }
import ../rules/hex { Cell }
import ./burrow { Burrow }
import ./paths { Survey }

// The last animal in a chain either stands in a hole at the surface, or packs the cell behind it.
pub type Dump = hole(Cell) | backfill(cell: Cell, stand: Cell)

pub fn Dump.stand(self) -> Cell {
  match self {
    :hole(cell) => cell
    :backfill(_, stand) => stand
  }
}

// The dumps within walking distance. Only the survey's far ends may be packed, so that nothing is
// ever cut off behind a plug. One may have a hand in it, which backs out before it packs.
pub fn on_offer(survey: Survey, burrow: Burrow) -> List<Dump> {
  claim every cell in survey.cells {
    if hex.row_of(cell) == 0 { result.has(:hole(cell)) }
  }

  claim every dump in result { survey.cells.has(dump.stand()) }
  claim every dump in result {
    if dump is :backfill(cell, _) { burrow.is_disused(cell) }
  }

  var dumps = List<Dump>()
  for cell in survey.cells {
    if hex.row_of(cell) == 0 { dumps.push(:hole(cell)) }
    if half_filled_beside(cell, burrow) is some(nook) {
      if burrow.is_disused(nook) { dumps.push(:backfill(nook, cell)) }
    } else if survey.way_into_end(cell) is some(stand) and burrow.is_disused(cell) {
      dumps.push(:backfill(cell, stand))
    }
  }

  dumps
}

fn half_filled_beside(cell: Cell, burrow: Burrow) -> Cell? {
  for side in 0..6 {
    next = hex.neighbor(cell, side) else continue
    if 0 < burrow.earth.scoops_in(next) < scoops_per_cell { return next }
  }

  none
}

fn Dump.haul(self, survey: Survey) -> Int {
  survey.steps_to(@stand()) else panic("dumps are found by the survey")
}

// When every hand is full, the digger waits while a scoop goes all the way to the dump and an empty
// hand comes all the way back. At this many steps, that takes about twenty seconds.
const longest_haul = 45

// It's hard to kick a scoop over a rim that's more than this many scoops high.
const easy_rim = 18

// What a dump costs, in steps of hauling. A young colony keeps its tunnels, and an old one with
// more than it can use goes out of its way to fill them.
fn Dump.cost(self, survey: Survey, burrow: Burrow) -> Int {
  steps = @haul(survey)
  match self {
    :hole(cell) => steps + max(burrow.earth.piles[hex.column_of(cell)] - easy_rim, 0) * 2
    :backfill(_, _) => steps * 3 / 2 + 24 - burrow.earth.piles.sum() / 32
  }
}

// A chain has to re-form to change its dump, so carrying on gets this many steps' grace.
const loyalty = 16

fn Dump.carries_on_from(self, earlier: Dump?) -> Bool {
  self == earlier or (self is :backfill(cell, _) and cell == earlier?.stand())
}

pub fn Dump.is_claimed(self, burrow: Burrow) -> Bool {
  self is :backfill(cell, _) and burrow.sites[cell].claimed_until > burrow.time
}

// The cheapest dump within the longest haul of the survey's first cell, or else the nearest. A home
// shaft is always open, so there is one.
pub fn choose(survey: Survey, burrow: Burrow, in_use: Dump?) -> Dump {
  proved require survey.has_hole()
  claim never panics
  claim on_offer(survey, burrow).has(result)
  claim survey.steps_to(result.stand()) is some(steps) and every other in on_offer(survey, burrow) {
    other.is_claimed(burrow) or steps <= max(survey.steps_to(other.stand()) else 0, 45)
  }

  free =
    on_offer(survey, burrow).filter(it => it.carries_on_from(in_use) or not it.is_claimed(burrow))

  prove every it in free { survey.steps_to(it.stand()) is not none }
  prove every cell in survey.cells {
    if hex.row_of(cell) == 0 { free.has(:hole(cell)) }
  }

  best = free.min_by(it => {
    grace = if it.carries_on_from(in_use) { loyalty } else { 0 }
    (max(it.haul(survey), longest_haul), it.cost(survey, burrow) - grace)
  })

  best else panic("every burrow has a way out")
}
