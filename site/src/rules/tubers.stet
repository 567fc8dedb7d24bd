// The food that's still hidden. The colony is never given this list. All it gets is what `uncover`
// hands over, so it can only learn of a tuber by opening a tunnel against it.
import ./earth { Earth }
import ./hex { Cell }

pub const most_buried = 120

pub type Bites = Int where 0 <= it <= 12

pub data Tuber { cell: Cell, bites: Bites }

pub type Buried { pub readonly tubers: List<Tuber> = [] } where tubers.size <= most_buried

pub fn Buried.new() -> Buried { Buried {} }

pub fn Buried.is_full(self) -> Bool { @tubers.size == most_buried }

// Whether there's a tunnel in a cell, or on the other side of one of its walls.
fn is_exposed(cell: Cell, earth: Earth) -> Bool {
  claim result == any open in 0..hex.cell_count { earth.is_open(open) and hex.touches(cell, open) }

  earth.is_open(cell) or hex.neighbors(cell).any(next => earth.is_open(next))
}

// Returns false if the ground has all the tubers it can hold, or has one too close to this one.
pub fn Buried.add(edit self, tuber: Tuber) -> Bool {
  spec is_crowded = any other in old @tubers { hex.touches(other.cell, tuber.cell) }
  claim result == (old @tubers.size < most_buried and not is_crowded)
  claim @tubers == if result { old @tubers + [tuber] } else { old @tubers }

  if @is_full() { return false }
  if @tubers.any(other => hex.touches(other.cell, tuber.cell)) { return false }
  @tubers.push(tuber)
  true
}

// Gives up the tubers that a tunnel has reached, and keeps the rest hidden.
pub fn Buried.uncover(edit self, earth: Earth) -> List<Tuber> {
  claim result == (old @tubers).filter(tuber => is_exposed(tuber.cell, earth))
  claim @tubers == (old @tubers).filter(tuber => not is_exposed(tuber.cell, earth))
  claim every tuber in result {
    any open in 0..hex.cell_count { earth.is_open(open) and hex.touches(tuber.cell, open) }
  }

  found = @tubers.filter(tuber => is_exposed(tuber.cell, earth))
  @tubers.retain(tuber => not is_exposed(tuber.cell, earth))
  found
}
