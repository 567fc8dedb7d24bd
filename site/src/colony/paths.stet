// Finding the way through the tunnels, which the animals know by heart.
import ../rules/earth { Earth }
import ../rules/hex { Cell }

// `leads_on` says whether some other cell was first reached from this one.
data Mark { came_from: Cell, steps: Int, leads_on: Bool = false }

// The open cells that can be walked to from one cell, nearest first.
pub type Survey { pub readonly cells: List<Cell>, marks: Map<Cell, Mark> }

// Spreads out from `start` until `should_stop` says so of a cell, which is then
// the survey's last. It never goes through the cell `avoiding`.
fn spread(earth: Earth, start: Cell, avoiding: Cell?, should_stop: fn(Cell) -> Bool) -> Survey {
  var survey = Survey { cells: [start], marks: Map() }
  survey.marks[start] = Mark { came_from: start, steps: 0 }

  var done = 0
  while done < survey.cells.size {
    cell = survey.cells[done]
    steps = survey.mark_at(cell).steps + 1
    for side in 0..6 {
      next = hex.neighbor(cell, side) else continue
      if not earth.is_open(next) or next == avoiding or survey.marks.has(next) { continue }
      survey.marks[next] = Mark { came_from: cell, steps }
      survey.cells.push(next)
      if edit survey.marks.get(cell) is some(mark) { mark.leads_on = true }
      if should_stop(next) { return survey }
    }

    done += 1
  }

  survey
}

pub fn survey(earth: Earth, start: Cell) -> Survey { spread(earth, start, none, _ => false) }

fn Survey.mark_at(self, cell: Cell) -> Mark {
  @marks.get(cell) else panic("the survey didn't reach this cell")
}

pub fn Survey.steps_to(self, cell: Cell) -> Int? { @marks.get(cell)?.steps }

// The part of a survey that's no more than so many steps from its start.
pub fn Survey.within(self, steps: Size) -> Survey {
  Survey {
    cells: @cells.filter(cell => @mark_at(cell).steps <= steps),
    marks: @marks.filter((_, mark) => mark.steps <= steps),
  }
}

// If no shortest way goes on past this cell, it could be filled without cutting anything off. This
// is then the cell before it.
pub fn Survey.way_into_end(self, cell: Cell) -> Cell? {
  mark = @mark_at(cell)
  if mark.leads_on or mark.steps == 0 { none } else { mark.came_from }
}

// The cells from the survey's start to one of its cells, including both.
pub fn Survey.path_to(self, goal: Cell) -> List<Cell> {
  var path: List<Cell> = [goal], cell = goal
  while cell != @cells[0] {
    cell = @mark_at(cell).came_from
    path.push(cell)
  }

  path.reversed()
}

// A shortest way between two cells, including both.
pub fn between(earth: Earth, start: Cell, goal: Cell, avoiding: Cell? = none) -> List<Cell>? {
  if start == goal { return [start] }
  found = spread(earth, start, avoiding, cell => cell == goal)
  if found.steps_to(goal) is none { none } else { found.path_to(goal) }
}
