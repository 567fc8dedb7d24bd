// A tunnel that a crew has set out to dig.
import shading { Vec2 }
import ../desert/land
import ../desert/soil { Soil }
import ../rules/hex { Cell }
import ./burrow { Burrow }
import ./guess
import ./line { Line }

// A search is a short branch near a find. A vent is a new hole to the surface, which shortens the
// haul. An answer heads for the place that a thump seemed to come from.
pub type Motive = prospect | search | vent | answer(Vec2)

// The digger stands in `tip`, and gnaws at `face`. It gives up after `cells_left` more.
pub data Course { motive: Motive, line: Line, tip: Cell, face: Cell, cells_left: Int }

// A course from the wall of a tunnel. It's none if there's nothing to dig that way.
pub fn Course.from(
  tip: Cell,
  heading: Vec2,
  motive: Motive,
  cells: Int,
  burrow: Burrow,
  soil: Soil,
) -> Course? {
  wanted = Line { origin: burrow.point(tip), heading }
  line = try guess.steer(wanted, soil, may_surface: motive == :vent)
  face = try line.cell_after(tip)
  if burrow.earth.is_open(face) or soil.is_rock(line.point_in(face)) { return none }
  if hex.row_of(face) == 0 and motive != :vent { return none }
  Course { motive, line, tip, face, cells_left: cells }
}

// What comes after the face has been opened, or none if the course has run out.
pub fn Course.continued(self, burrow: Burrow, soil: Soil) -> Course? {
  if @cells_left <= 1 or hex.row_of(@face) == 0 or @has_arrived(burrow) { return none }
  next = try Course.from(@face, @wanted_heading(burrow), @motive, @cells_left - 1, burrow, soil)

  // A prospector that's turned right aside does better to start afresh somewhere else.
  if @motive == :prospect and next.line.heading.dot(@line.heading) < 0.7 { none } else { next }
}

// A digger that's following a sound corrects its aim, once it's clearly off.
fn Course.wanted_heading(self, burrow: Burrow) -> Vec2 {
  :answer(target) = @motive else return @line.heading
  aim = Line.toward(burrow.point(@face), target).heading
  if aim.dot(@line.heading) < 0.985 { aim } else { @line.heading }
}

pub fn Course.has_arrived(self, burrow: Burrow) -> Bool {
  @motive is :answer(target) and land.distance(burrow.point(@face), target) < 1.2
}
