// Finding the way through the tunnels, which the animals know by heart.
import ../rules/earth { Earth }
import ../rules/hex { Cell }
import ../rules/tunnels { Region }

// `leads_on` says whether some other cell was first reached from this one.
data Mark { came_from: Cell, steps: Size, leads_on: Bool = false }

// The open cells that can be walked to from one cell, nearest first.
pub type Survey { pub readonly cells: List<Cell>, marks: Map<Cell, Mark> }
  claim are_marked(@cells, @marks)

// Just these cells have marks, and each was reached from another of them.
spec fn are_marked(cells: [Cell], marks: Map<Cell, Mark>) -> Bool {
  (every cell: Cell { cells.has(cell) == marks.has(cell) }) and every _, mark in marks {
    marks.get(mark.came_from) is some(it) and it.steps <= mark.steps
  }
}

pub spec fn Survey.has_hole(self) -> Bool {
  any cell in @cells { hex.row_of(cell) == 0 }
}

// It has every open cell that's beside this one, apart from any that it was told to avoid.
spec fn goes_past(cells: [Cell], cell: Cell, earth: Earth, avoiding: Cell?) -> Bool {
  every next: Cell {
    if hex.share_wall(cell, next) and earth.is_open(next) and next != avoiding { cells.has(next) }
  }
}

// Spreads out from `start` until `should_stop` says so of a cell, which is then
// the survey's last. It never goes through the cell `avoiding`.
fn spread(earth: Earth, start: Cell, avoiding: Cell?, should_stop: fn(Cell) -> Bool) -> Survey {
  claim result.cells.first() == start
  claim (any cell in result.cells { should_stop(cell) })
    or every cell in result.cells { goes_past(result.cells, cell, earth, avoiding) }

  var cells: List<Cell> = [start], marks = Map<Cell, Mark>()
  marks[start] = Mark { came_from: start, steps: 0 }

  var done = 0
  while done < cells.size {
    invariant 0 <= done and cells.first() == start and are_marked(cells, marks)
    invariant every k in 0..min(done, cells.size) { goes_past(cells, cells[k], earth, avoiding) }

    cell = cells[done]
    steps = marks[cell].steps + 1
    spec before = cells
    for side in 0..6 {
      invariant cells.starts_with(before) and are_marked(cells, marks)
      invariant marks.get(cell) is some(it) and it.steps + 1 == steps
      invariant every k in 0..side {
        if hex.neighbor(cell, k) is some(next) and earth.is_open(next) and next != avoiding {
          cells.has(next)
        }
      }

      next = hex.neighbor(cell, side) else continue
      if not earth.is_open(next) or next == avoiding or marks.has(next) { continue }
      marks[next] = Mark { came_from: cell, steps }
      cells.push(next)
      if edit marks.get(cell) is some(mark) { mark.leads_on = true }
      if should_stop(next) { return Survey { cells, marks } }
    }

    prove every next: Cell {
      if hex.share_wall(cell, next) and earth.is_open(next) and next != avoiding { cells.has(next) }
    } by {
      hex.every_wall_is_a_side(cell, next)
    }

    done += 1
  }

  Survey { cells, marks }
}

pub fn survey(earth: Earth, start: Cell) -> Survey {
  claim if earth.is_open(start) { result.has_hole() }

  found = spread(earth, start, none, _ => false)
  spec region: Region = range_list(0, hex.cell_count).map(cell => found.cells.has(cell))
  prove tunnels.is_sealed(region, earth.fills)
  found
}

fn Survey.mark_at(self, cell: Cell) -> Mark {
  @marks.get(cell) else panic("the survey didn't reach this cell")
}

pub fn Survey.steps_to(self, cell: Cell) -> Int? { @marks.get(cell)?.steps }

// The part of a survey that's no more than so many steps from its start.
pub fn Survey.within(self, steps: Size) -> Survey {
  Survey {
    cells: @cells.filter(cell => @mark_at(cell).steps <= steps),
    marks: @marks.filter((_, mark) => mark.steps <= steps),
  }
}

// If no shortest way goes on past this cell, it could be filled without cutting anything off. This
// is then the cell before it.
pub fn Survey.way_into_end(self, cell: Cell) -> Cell? {
  mark = @mark_at(cell)
  if mark.leads_on or mark.steps == 0 { none } else { mark.came_from }
}

// The cells from the survey's start to one of its cells, including both.
pub fn Survey.path_to(self, goal: Cell) -> List<Cell> {
  var path: List<Cell> = [goal], cell = goal
  while cell != @cells[0] {
    cell = @mark_at(cell).came_from
    path.push(cell)
  }

  path.reversed()
}

// A shortest way between two cells, including both.
pub fn between(earth: Earth, start: Cell, goal: Cell, avoiding: Cell? = none) -> List<Cell>? {
  if start == goal { return [start] }
  found = spread(earth, start, avoiding, cell => cell == goal)
  if found.steps_to(goal) is none { none } else { found.path_to(goal) }
}
