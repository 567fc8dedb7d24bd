// Small burrows that the colony's tests share.
import random
import shading { vec2 }
import ../desert/soil { Layers, Soil }
import ../rules/earth { carve }
import ../rules/hex { Column, Row, cell_at }
import ./colony { Colony }

pub const bare_soil = Soil { layers: Layers { shift: 3 }, boulders: [] }

// One family, whose nest is in row 6 around column 20.
pub fn one_family(seed: Int = 1) -> Colony { Colony.new(random.new(seed), [vec2(20.25, 5.7)]) }

pub fn open_row(edit colony: Colony, row: Row, from: Column, to: Column) {
  for column in from..=to { carve(edit colony.burrow.earth, cell_at(column, row), 70) }
}
