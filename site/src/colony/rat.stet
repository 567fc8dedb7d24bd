// One mole rat. The Earth knows which cells it's in, and this adds how it's getting on between
// them.
import shading { Vec2, vec2 }
import ../desert/land
import ../rules/earth { Body }
import ../rules/hex { Cell }
import ./burrow { Burrow }
import ./paths

// Its place in the colony's list of rats, and in the Earth's list of bodies.
pub type RatId = Size

// A worker is `moving` from when it's sent to another nest until it gets there. It's `leaving` from
// when it sets out for good, and `gone` from when it climbs out.
pub type Role =
  | queen
  | pup
  | resting
  | digging
  | hauling
  | foraging(Errand)
  | moving
  | leaving
  | gone(since: F64)

// A forager is `visiting` another family to fetch a bite, and then `returning` with it.
pub type Errand = waiting | fetching(Cell) | bringing | visiting(family: Size) | returning

// Something brief that it does on the spot.
pub type Act = nothing | gnawing | kicking | gathering | thumping | listening | nibbling

// Units a second. A mole rat runs backward as fast as it does forward.
const pace: F32 = 4.5

// A pup is fit to work after this many seconds.
const childhood: F32 = 60

// `progress` goes from 0 to 1 in each stride. `path` has the cells still to enter, with the next
// one last.
pub type Rat {
  pub readonly id: RatId,
  pub readonly family: Size,
  pub role: Role,
  pub facing: Vec2,
  pub readonly distance_run: F32 = 0,
  pub readonly progress: F32 = 0,
  pub readonly act: Act = :nothing,
  pub readonly act_left: F32 = 0,
  age: F32 = 0,
  path: List<Cell> = [],
  is_backing: Bool = false,
}

pub fn Rat.new(edit burrow: Burrow, cell: Cell, family: Size, role: Role) -> Rat {
  proved require burrow.earth.is_open(cell)
  claim never panics

  id = burrow.earth.bodies.size
  if not burrow.earth.add_animal(cell) { panic("an animal begins in a nest, which is open") }
  Rat { id, family, role, facing: vec2(if id % 2 == 0 { 1 } else { -1 }, 0) }
}

pub fn Rat.size(self) -> F32 {
  match @role {
    :queen => 1.3
    :pup => 0.45 + 0.55 * @age / childhood
    else => 1
  }
}

pub fn Rat.is_here(self) -> Bool { @role is not :gone(_) }

pub fn Rat.is_member(self) -> Bool { @role is not :leaving | :gone(_) }

pub fn Rat.has_bite(self) -> Bool { @role is :foraging(:bringing | :returning) }

pub fn Rat.body(self, burrow: Burrow) -> Body { burrow.earth.bodies[@id] }

pub fn Rat.position(self, burrow: Burrow) -> Vec2 {
  body = @body(burrow)
  burrow.point(body.from).mix(burrow.point(body.cell), @progress)
}

pub fn Rat.is_at(self, cell: Cell, burrow: Burrow) -> Bool {
  body = @body(burrow)
  body.cell == cell and body.from == cell
}

pub fn Rat.is_still(self, burrow: Burrow) -> Bool {
  @path.is_empty() and @body(burrow).from == @body(burrow).cell
}

pub fn Rat.is_bound_for(self, goal: Cell, burrow: Burrow) -> Bool {
  (@path.first() else @body(burrow).cell) == goal
}

// Sets off for a cell, or keeps going if that's where it's bound. With no way there, it stays put.
pub fn Rat.go_to(edit self, goal: Cell, burrow: Burrow, is_backing: Bool = false) {
  @is_backing = is_backing
  if @is_bound_for(goal, burrow) { return }
  way = paths.between(burrow.earth, @body(burrow).cell, goal) else return @path.clear()
  @path = way[1..].reversed()
}

// It finishes its stride, and goes no farther.
pub fn Rat.halt(edit self) { @path.clear() }

// It drops what it was doing, and has yet to set off for its new nest.
pub fn Rat.change_family(edit self, family: Size) {
  (@family, @role) = (family, :moving)
  @halt()
}

// It won't set off anywhere until the act is over.
pub fn Rat.begin(edit self, act: Act, seconds: F32) { (@act, @act_left) = (act, seconds) }

pub fn Rat.step(edit self, edit burrow: Burrow, seconds: F32) {
  if not @is_here() { return }
  @tread(edit burrow)
  if @role == :pup {
    @age += seconds
    if @age >= childhood { @role = :resting }
  }

  @act_left = max(@act_left - seconds, 0)
  if @act_left == 0 { @act = :nothing }
  @walk(edit burrow, seconds)
}

// A hauler's marks are left to its chain, which knows what tunnel it's filling in.
fn Rat.tread(self, edit burrow: Burrow) {
  if @role != :hauling { burrow.tread(@body(burrow).cell) }
}

fn Rat.walk(edit self, edit burrow: Burrow, seconds: F32) {
  var to_go = pace * seconds
  while to_go > 0 and @begin_stride(edit burrow) {
    body = @body(burrow)
    length = max(land.distance(burrow.point(body.from), burrow.point(body.cell)), 0.2)
    left = (1 - @progress) * length
    @distance_run += min(to_go, left)
    @progress += to_go / length
    if to_go >= left {
      burrow.earth.arrive(@id)
      @progress = 0
    }

    to_go -= left
  }
}

// Returns whether it's in mid-stride afterward. A tunnel may have been packed since the path was
// planned, and then the path is forgotten.
fn Rat.begin_stride(edit self, edit burrow: Burrow) -> Bool {
  body = @body(burrow)
  if body.from != body.cell { return true }
  if @act != :nothing { return false }
  next = @path.pop() else return false
  if not burrow.earth.stride(@id, next) {
    @path.clear()
    return false
  }

  // It may have left this cell, or been hired to haul, before its next step.
  @tread(edit burrow)
  way = (burrow.point(next) - burrow.point(body.cell)).normalize_or_zero()
  @facing = if @is_backing { -way } else { way }
  true
}
