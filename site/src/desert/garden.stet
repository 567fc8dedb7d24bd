// Where wild tubers grow: in patches, with barren ground between.
import random { Rng }
import shading { Vec2, vec2 }
import ../rules/earth { Earth }
import ../rules/hex { Cell }
import ../rules/season
import ../rules/tubers { Bites, Buried, Tuber }
import ./dice
import ./land
import ./soil { Soil }

// A desert begins with `wild_tubers`, and more come up until `most_wild` are hidden. That's well
// above, so that food builds up around a colony that has shrunk, and it can recover.
const wild_tubers = 36
const most_wild = 60
const seconds_between_patches = 9.0

// It has random numbers of its own, so that what grows can't sway the colony's choices.
pub type Garden { pub buried: Buried = Buried.new(), rng: Rng }

pub fn Garden.new(take rng: Rng, soil: Soil, earth: Earth) -> Garden {
  var garden = Garden { rng }
  while garden.buried.tubers.size < wild_tubers { garden.sow_patch(soil, earth) }
  garden
}

// New patches come up, but not in a drought.
pub fn Garden.step(edit self, soil: Soil, earth: Earth, now: F64, seconds: F32) {
  claim if season.at(now) == :drought { identical(self, old self) }

  if season.at(now) == :drought { return }
  if @rng.chance(seconds / seconds_between_patches) and @buried.tubers.size < most_wild {
    @sow_patch(soil, earth)
  }
}

fn Garden.sow_patch(edit self, soil: Soil, earth: Earth) {
  shallowness = dice.between(edit @rng, 0, 1)
  center = vec2(dice.between(edit @rng, 4, land.width - 4), 5 + shallowness.pow(1.6) * 23)
  for _ in 0..@rng.between(4, 8) {
    @sow(
      center + dice.any_direction(edit @rng) * vec2(5, 3) * dice.between(edit @rng, 0.2, 1),
      soil,
      earth,
    )
  }
}

// A wild tuber needs room, away from the tunnels and from other tubers.
fn Garden.sow(edit self, at: Vec2, soil: Soil, earth: Earth) {
  if not (2 < at.x < land.width - 2) { return }
  if land.cells_near(at, 1.7).any(cell => earth.is_open(cell)) { return }
  if @buried.tubers.any(tuber => land.distance(land.center_of(tuber.cell), at) < 2.4) { return }
  _ = @plant(at, @rng.between(6, 10), soil, earth)
}

// Returns false unless there's soil there, deep enough for a tunnel to reach.
pub fn Garden.plant(edit self, at: Vec2, bites: Bites, soil: Soil, earth: Earth) -> Bool {
  cell = land.cell_near(at) else return false
  if hex.row_of(cell) < 2 or earth.is_open(cell) or soil.is_rock(land.center_of(cell)) {
    return false
  }

  @buried.add(Tuber { cell, bites })
}
