// A queen and her workers. The families are kin, but each begins in a burrow of its own.
import random { Rng }
import shading { Vec2 }
import ../rules/hex { Cell }
import ./burrow { Burrow }
import ./rat { Rat }

// How many of its latest finds a family remembers.
const finds_remembered = 6

pub data Family { nest: List<Cell>, center: Vec2, finds: List<Vec2> = [] }

pub fn Family.remember(edit self, find: Vec2) {
  if @finds.size == finds_remembered { _ = @finds.remove(0) }
  @finds.push(find)
}

// An animal with nothing to do goes home, and now and then shifts to another place in the heap.
pub fn Family.huddle(self, edit rat: Rat, burrow: Burrow, edit rng: Rng, seconds: F32) {
  if not rat.is_still(burrow) { return }
  if @nest.has(rat.body(burrow).cell) and not rng.chance(seconds / 15) { return }
  rat.go_to(@bed(edit rng), burrow)
}

// The nest's cells are listed from the top, and nobody sleeps against the roof.
pub fn Family.bed(self, edit rng: Rng) -> Cell {
  @nest[rng.between(@nest.size * 3 / 10, @nest.size - 1)]
}
