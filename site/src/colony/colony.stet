// All the mole rats, and all that they know.
import random { Rng }
import shading { Vec2 }
import ../desert/dice
import ../desert/land
import ../rules/tubers { Tuber }
import ./burrow { Burrow }
import ./events { Event, What }
import ./family { Family }
import ./paths { Survey }
import ./rat { Rat, RatId, Role }

const first_workers = 14

// `harvest` has the tubers that have been found, and not yet eaten.
pub type Colony {
  pub burrow: Burrow,
  pub rats: List<Rat> = [],
  pub families: List<Family> = [],
  pub harvest: List<Tuber> = [],
  counts: Map<What, Int> = Map(),
  pub rng: Rng,
  pub readonly events: List<Event> = [],
}

pub fn Colony.new(take rng: Rng, homes: [Vec2]) -> Colony {
  var colony = Colony { burrow: Burrow.new(), rng }
  for home in homes { colony.found_family(home) }
  colony
}

fn Colony.found_family(edit self, home: Vec2) {
  middle = land.cell_near(home) else panic("a home is inside the world")
  nest = @burrow.found_nest(middle, dice.between(edit @rng, -6, 6))
  family = @families.size
  @families.push(Family { nest, center: land.center_of(middle) })
  @rats.push(Rat.new(edit @burrow, middle, family, :queen))
  for _ in 0..first_workers {
    @rats.push(Rat.new(edit @burrow, @families[family].bed(edit @rng), family, :resting))
  }
}

pub fn Colony.step(edit self, seconds: F32) {
  @burrow.time += seconds
  @events.retain(event => @burrow.time - event.time < events.memory)
  @burrow.earth.slump()
  for edit rat in @rats {
    if rat.role == :resting {
      @families[rat.family].huddle(edit rat, @burrow, edit @rng, seconds)
    }

    rat.step(edit @burrow, seconds)
  }
}

pub fn Colony.note(edit self, what: What, at: Vec2) {
  @events.push(Event { what, at, time: @burrow.time })
  @counts.get_or_insert(what, 0) += 1
}

// How many times something has ever happened.
pub fn Colony.count_of(self, what: What) -> Int { @counts.get(what) else 0 }

pub fn Colony.discover(edit self, tuber: Tuber) {
  @harvest.push(tuber)
  @note(:found, land.center_of(tuber.cell))
}

pub fn Colony.has_scoop(self, id: RatId) -> Bool { @burrow.earth.bodies[id].has_scoop }

// Whether an animal is standing still with nothing to finish.
pub fn Colony.is_ready(self, id: RatId) -> Bool {
  @rats[id].act == :nothing and @rats[id].is_still(@burrow)
}

// Gives a job to the idle animal that's nearest to where a survey began. Once two burrows have met,
// that may be a cousin.
pub fn Colony.hire(edit self, survey: Survey, role: Role) -> RatId? {
  idle = @rats.filter_map(rat => {
    if rat.role != :resting { return none }
    (rat.id, try survey.steps_to(rat.body(@burrow).cell))
  })

  (id, _) = try idle.min_by(it => it.1)
  @rats[id].role = role
  id
}
