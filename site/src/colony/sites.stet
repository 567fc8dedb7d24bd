// Where to begin the next tunnel. A digger thinks of a few dozen places, and takes the best.
import random { Rng }
import shading { Vec2, direction, vec2 }
import ../desert/dice
import ../desert/land
import ../desert/soil { Soil }
import ../rules/hex { Cell }
import ./burrow { Burrow }
import ./chart { Chart }
import ./course { Course }
import ./family { Family }
import ./guess
import ./line { Line }
import ./paths { Survey }

const ideas = 48
const longest_drive = 34

// A family would rather not dig more than this far to either side of its nest.
const home_range: F32 = 14

// A long straight tunnel into ground that the digger doesn't know.
pub fn prospect(
  survey: Survey,
  chart: Chart,
  burrow: Burrow,
  soil: Soil,
  family: Family,
  edit rng: Rng,
) -> Course? {
  var options = List<(Course, F32)>()
  for _ in 0..ideas {
    tip = survey.cells[rng.below(survey.cells.size)]

    // Most tunnels are nearly level, as the layers are.
    heading = (dice.any_direction(edit rng) * vec2(1, 0.6)).normalize_or_zero()
    course = Course.from(tip, heading, :prospect, longest_drive, burrow, soil) else continue
    promise = guess.promise(course.line, soil, family.finds) else continue
    room = room_along(course.line, chart, soil)
    if room < 3 { continue }

    walk = F32(survey.steps_to(tip) else 0)
    ahead = course.line.at(7)
    known = F32(chart.open_cells_near(ahead, 4) + chart.dug_cells_near(ahead, 5))
    astray = max((ahead.x - family.center.x).abs() - home_range, 0)
    options.push((course, promise + F32(room) * 0.2 - known * 0.08 - walk * 0.02 - astray * 0.2))
  }

  (try options.max_by(option => option.1)).0
}

// The nearest earth that can be dug at all, for when there's no room left for a proper tunnel.
pub fn nearest_wall(survey: Survey, burrow: Burrow, soil: Soil) -> Course? {
  for tip in survey.cells {
    for wall in hex.neighbors(tip) {
      if burrow.earth.is_open(wall) { continue }
      heading = Line.toward(land.center_of(tip), land.center_of(wall)).heading
      return Course.from(tip, heading, :prospect, longest_drive, burrow, soil) else continue
    }
  }

  none
}

const branch_cells = 6

// A short branch from the tunnels around a find, in case it was one of a patch.
pub fn search(
  find: Vec2,
  survey: Survey,
  chart: Chart,
  burrow: Burrow,
  soil: Soil,
  edit rng: Rng,
) -> Course? {
  nearby = survey.cells.filter(cell => land.distance(burrow.point(cell), find) < 3.5)
  var options = List<(Course, F32)>()
  for _ in 0..ideas / 2 {
    (tip, heading) = (try rng.choice(nearby), dice.any_direction(edit rng))
    course = Course.from(tip, heading, :search, branch_cells, burrow, soil) else continue
    promise = guess.promise(course.line, soil, [find]) else continue
    if room_along(course.line, chart, soil) < 3 { continue }
    options.push((course, promise - F32(chart.open_cells_near(course.line.at(3.5), 3)) * 0.4))
  }

  (try options.max_by(option => option.1)).0
}

// The way toward a sound, from whichever of the tunnels close by comes nearest to it.
pub fn answer(target: Vec2, survey: Survey, burrow: Burrow, soil: Soil) -> Course? {
  nearby = survey.cells.filter(cell => (survey.steps_to(cell) else 0) <= 20)
  best_first = nearby.sorted_by(
    cell => land.distance(burrow.point(cell), target) + F32(survey.steps_to(cell) else 0) * 0.2
  )

  for tip in best_first[..min(best_first.size, 6)] {
    aim = Line.toward(burrow.point(tip), target).heading
    cells = (land.distance(burrow.point(tip), target) * 1.5).to_int_clamped(0, 99) + 4
    course = Course.from(tip, aim, :answer(target), cells, burrow, soil) else continue
    if course.line.heading.dot(aim) > 0.6 { return course }
  }

  none
}

// A slanting shaft up from the tunnels close by, well away from the other holes.
pub fn vent(survey: Survey, chart: Chart, burrow: Burrow, soil: Soil, edit rng: Rng) -> Course? {
  nearby = survey.cells.filter(cell => (survey.steps_to(cell) else 0) <= 12)
  for tip in nearby.sorted_by(cell => hex.row_of(cell)) {
    heading = direction(dice.between(edit rng, -2.05, -1.1))
    course = Course.from(tip, heading, :vent, 24, burrow, soil) else continue
    length = course.line.origin.y / max(-course.line.heading.y, 0.1)
    if length < 16 and is_clear_for_hole(course.line.at(length).x, chart) { return course }
  }

  none
}

fn is_clear_for_hole(x: F32, chart: Chart) -> Bool {
  3 < x < land.width - 3 and chart.open_cells_near(vec2(x, -9), 11.5) == 0
}

// How many cells could be dug along a line before it met something known, up to a dozen or so.
fn room_along(line: Line, chart: Chart, soil: Soil) -> Int {
  for distance in 2..14 {
    at = line.at(F32(distance) + 0.4)
    cell = land.cell_near(at) else return distance - 2
    if guess.is_barred(soil, at) or chart.is_beside_tunnel(cell) { return distance - 2 }
  }

  12
}
