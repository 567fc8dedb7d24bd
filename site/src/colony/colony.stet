// All the mole rats, and all that they know.
import random { Rng }
import shading { Vec2 }
import ../desert/dice
import ../desert/land
import ./burrow { Burrow }
import ./family { Family }
import ./rat { Rat }

const first_workers = 11

pub type Colony {
  pub burrow: Burrow,
  pub rats: List<Rat> = [],
  pub families: List<Family> = [],
  pub rng: Rng,
}

pub fn Colony.new(take rng: Rng, homes: [Vec2]) -> Colony {
  var colony = Colony { burrow: Burrow.new(), rng }
  for home in homes { colony.found_family(home) }
  colony
}

fn Colony.found_family(edit self, home: Vec2) {
  middle = land.cell_near(home) else panic("a home is inside the world")
  nest = @burrow.found_nest(middle, dice.between(edit @rng, -6, 6))
  family = @families.size
  @families.push(Family { nest, center: land.center_of(middle) })
  @rats.push(Rat.new(edit @burrow, middle, family, :queen))
  for _ in 0..first_workers {
    @rats.push(Rat.new(edit @burrow, @families[family].bed(edit @rng), family, :resting))
  }
}

pub fn Colony.step(edit self, seconds: F32) {
  @burrow.time += seconds
  @burrow.earth.slump()
  for edit rat in @rats {
    if rat.role == :resting {
      @families[rat.family].huddle(edit rat, @burrow, edit @rng, seconds)
    }

    rat.walk(edit @burrow, seconds)
  }
}
