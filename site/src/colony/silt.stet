// Rain wears the volcanoes down, and washes their spoil into the disused tunnels below. Without it,
// an old colony would have nowhere left to kick its earth.
import shading { vec2 }
import ../desert/land
import ../desert/rain { Shower }
import ../rules/hex
import ./colony { Colony }
import ./dump
import ./paths

const scoops_a_second: F32 = 9

// How far to either side of a shower its mud can run.
const seep: F32 = 16

pub fn step(shower: Shower, edit colony: Colony, seconds: F32) {
  if not shower.is_falling() or not colony.rng.chance(scoops_a_second * seconds) { return }
  column = land.column_near(shower.x + (F32(colony.rng.float()) * 2 - 1) * rain.half_width)
  surface = vec2(F32(column), 0)
  family = colony.families.min_by(it => (it.center.x - shower.x).abs()) else return

  // Mud goes only where a chain might have packed it, so it can't cut anything off either.
  disused = dump.on_offer(paths.survey(colony.burrow.earth, family.pantry()), colony.burrow)
    .filter(it => not it.is_claimed(colony.burrow))
    .filter(it => it is :backfill(cell, _) and (land.center_of(cell).x - shower.x).abs() < seep)
  nearest = disused.min_by(it => land.distance(land.center_of(it.stand()), surface)) else return
  :backfill(cell, mouth) = nearest else return
  if not colony.burrow.wash(column, cell, mouth) { return }
  colony.note(:silted, colony.burrow.point(cell))
}
