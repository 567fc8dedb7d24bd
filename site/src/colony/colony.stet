// All the mole rats, and all that they know.
import random { Rng }
import shading { Vec2 }
import ../desert/dice
import ../desert/land
import ../rules/hex { Cell }
import ../rules/tubers { Tuber }
import ./burrow { Burrow }
import ./events { Event, What }
import ./family { Family }
import ./paths { Survey }
import ./rat { Rat, RatId, Role }

const first_workers = 14
const foragers = 3

// A worker was sent from one family to another.
pub data Move { id: RatId, from: Size, to: Size }

// `harvest` has the tubers that have been found, and not yet eaten. `rats` has every animal that
// there has ever been, and `leavers` those that have set out for good, in order. `moves` are in
// order too.
pub type Colony {
  pub burrow: Burrow,
  pub rats: List<Rat> = [],
  pub readonly leavers: List<RatId> = [],
  pub readonly moves: List<Move> = [],
  pub families: List<Family> = [],
  pub harvest: List<Tuber> = [],
  counts: Map<What, Int> = Map(),
  pub rng: Rng,
  pub readonly events: List<Event> = [],
}

// Every cell of every family's nest is a home, which the Earth keeps open.
pub spec fn Colony.is_housed(self) -> Bool {
  every family in @families {
    every cell in family.nest { @burrow.earth.homes[cell] }
  }
}

// An animal that's there from the start.
data Founder { family: Size, cell: Cell, role: Role }

spec fn Colony.has_homes_for(self, founders: [Founder]) -> Bool {
  every founder in founders { @burrow.earth.homes[founder.cell] }
}

// Every nest is dug before any animal is put in one, since after that only animals can dig.
pub fn Colony.new(take rng: Rng, nest_centers: [Vec2]) -> Colony {
  claim result.is_housed()

  var colony = Colony { burrow: Burrow.new(), rng }, founders = List<Founder>()
  for center in nest_centers {
    invariant colony.is_housed() and colony.has_homes_for(founders)

    founders.append(colony.found_family(center))
  }

  for founder in founders { colony.add_rat(founder.family, founder.cell, founder.role) }
  colony
}

fn Colony.found_family(edit self, center: Vec2) -> List<Founder> {
  proved require @is_housed()
  claim @is_housed() and @has_homes_for(result)
  claim every cell: Cell {
    if old @burrow.earth.homes[cell] { @burrow.earth.homes[cell] }
  }

  middle = land.cell_near(center) else panic("a nest is inside the world")
  nest = @burrow.found_nest(middle, dice.between(edit @rng, -6, 6))
  family = @families.size
  @families.push(Family { nest, center: land.center_of(middle) })

  var founders: List<Founder> = [Founder { family, cell: middle, role: :queen }]
  for k in 0..first_workers {
    role: Role = if k < foragers { :foraging(:waiting) } else { :resting }
    founders.push(Founder { family, cell: @families[family].bed(edit @rng), role })
  }

  founders
}

fn Colony.add_rat(edit self, family: Size, cell: Cell, role: Role) {
  proved require @burrow.earth.homes[cell]

  @rats.push(Rat.new(edit @burrow, cell, family, role))
  @families[family].members += 1
}

pub fn Colony.step(edit self, seconds: F32) {
  proved require @is_housed()
  claim @is_housed()

  @burrow.time += seconds
  @events.retain(event => @burrow.time - event.time < events.memory)
  @burrow.earth.slump()
  for edit family in @families { family.feed_members(@burrow.time, seconds) }
  for family in 0..@families.size { @breed(family) }
  for tuber in @harvest { keep_way_to(tuber, edit @burrow) }
  for id in 0..@rats.size {
    if @rats[id].role is :resting | :pup { @huddle(id, seconds) }
    @rats[id].step(edit @burrow, seconds)
  }
}

fn Colony.breed(edit self, family: Size) {
  proved require @is_housed()

  if not @families[family].afford_pup(@burrow.time) { return }
  bed = @families[family].bed(edit @rng)
  @add_rat(family, bed, :pup)
  @note(:born, @burrow.point(bed))
}

// A worker sets out for good, and is a member of its family no longer.
pub fn Colony.part_with(edit self, id: RatId) {
  proved require @rats.get(id) is some(rat)
    and rat.role is :digging | :resting | :hauling
    and @families.get(rat.family) is some(family)
    and family.members > 10
    and family.larder <= 0.0

  @families[@rats[id].family].lose_leaver()
  @rats[id].role = :leaving
  @rats[id].halt()
  @leavers.push(id)
}

// A worker is a member of another family from now on, and has yet to walk to its nest.
pub fn Colony.begin_move(edit self, id: RatId, to: Size) {
  proved require @rats.get(id) is some(rat)
    and rat.role is :resting | :hauling
    and rat.family != to
    and @families.get(rat.family) is some(old_family)
    and old_family.members > 10
    and @families.get(to) is some(new_family)
    and new_family.members < 24

  // This isn't `lose_leaver`, which would restart the old family's twenty seconds of hunger.
  from = @rats[id].family
  @families[from].members -= 1
  @families[to].members += 1
  @rats[id].change_family(to)
  @moves.push(Move { id, from, to })
}

// An animal with nothing to do goes home, and now and then shifts to another place in the heap.
pub fn Colony.huddle(edit self, id: RatId, seconds: F32) {
  if not @rats[id].is_still(@burrow) { return }
  family = @families[@rats[id].family]
  if family.nest.has(@burrow.earth.bodies[id].cell) and not @rng.chance(seconds / 15) { return }
  @rats[id].go_to(family.bed(edit @rng), @burrow)
}

pub fn Colony.note(edit self, what: What, at: Vec2) {
  @events.push(Event { what, at, time: @burrow.time })
  @counts.get_or_insert(what, 0) += 1
}

// How many times something has ever happened.
pub fn Colony.count_of(self, what: What) -> Int { @counts.get(what) else 0 }

pub fn Colony.discover(edit self, tuber: Tuber) {
  @harvest.push(tuber)
  keep_way_to(tuber, edit @burrow)
  @note(:found, land.center_of(tuber.cell))
}

// The way to a tuber isn't disused while there's any of it left.
fn keep_way_to(tuber: Tuber, edit burrow: Burrow) {
  for cell in hex.neighbors(tuber.cell) + [tuber.cell] { burrow.tread(cell) }
}

// The nearest animal to a place, if any is close.
pub fn Colony.rat_near(self, at: Vec2) -> RatId? {
  nearest =
    try @rats.filter(rat => rat.is_here()).min_by(rat => land.distance(rat.position(@burrow), at))
  if land.distance(nearest.position(@burrow), at) < 4 { nearest.id } else { none }
}

pub fn Colony.has_scoop(self, id: RatId) -> Bool { @burrow.earth.bodies[id].has_scoop }

// Whether an animal is standing still with nothing to finish.
pub fn Colony.is_ready(self, id: RatId) -> Bool {
  @rats[id].act == :nothing and @rats[id].is_still(@burrow)
}

// Gives a job to the idle animal that's nearest to where a survey began. Once two burrows have met,
// that may be a cousin, unless it has to be of one family.
pub fn Colony.hire(edit self, survey: Survey, role: Role, of_family: Size? = none) -> RatId? {
  idle = @rats.filter_map(rat => {
    if rat.role != :resting or rat.family != (of_family else rat.family) { return none }
    (rat.id, try survey.steps_to(rat.body(@burrow).cell))
  })

  (id, _) = try idle.min_by(it => it.1)
  @rats[id].role = role
  id
}
