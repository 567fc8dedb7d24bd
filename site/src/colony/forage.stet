// Foragers carry the tubers that have been found to their family's larder, a bite at a time. When
// there are none and it's empty, they fetch from their relatives' larders.
import ../desert/land
import ../rules/hex { Cell }
import ./colony { Colony }
import ./paths { Survey }
import ./rat { RatId }

pub fn step(id: RatId, edit colony: Colony, seconds: F32) {
  if not colony.is_ready(id) { return }
  match colony.rats[id].role {
    :foraging(:waiting) => if colony.rng.chance(seconds) { set_out(id, edit colony) }
    :foraging(:fetching(tuber)) => take_bite(id, tuber, edit colony)
    :foraging(:visiting(family)) => visit(id, family, edit colony)
    :foraging(:bringing | :returning) => bring_home(id, edit colony)
    else => {}
  }
}

// It goes to the nearest tuber that it can walk to, or else to relatives, or else home.
fn set_out(id: RatId, edit colony: Colony) {
  survey = paths.survey(colony.burrow.earth, colony.burrow.earth.bodies[id].cell)
  for cell in survey.cells {
    tuber = colony.harvest.first_where(tuber => hex.touches(tuber.cell, cell))?.cell else continue
    colony.rats[id].role = :foraging(:fetching(tuber))
    return colony.rats[id].go_to(cell, colony.burrow)
  }

  if colony.families[colony.rats[id].family].is_hungry()
      and nearest_sharer(survey, colony) is some(family) {
    colony.rats[id].role = :foraging(:visiting(family))
    return
  }

  colony.huddle(id, 1)
}

fn nearest_sharer(survey: Survey, colony: Colony) -> Size? {
  var walks = List<(Size, Int)>()
  for k, family in colony.families {
    if family.can_share() {
      walks.push((k, survey.steps_to(family.pantry()) else continue))
    }
  }

  (try walks.min_by(walk => walk.1)).0
}

// Nests that have been joined stay joined, so it gets there in the end. By then the relatives may
// have nothing to spare.
fn visit(id: RatId, relatives: Size, edit colony: Colony) {
  edit rat = colony.rats[id]
  edit family = colony.families[relatives]
  if not rat.is_at(family.pantry(), colony.burrow) {
    return rat.go_to(family.pantry(), colony.burrow)
  }

  rat.role = :foraging(:waiting)
  if not family.share() { return }
  rat.begin(:nibbling, 1.2)
  rat.role = :foraging(:returning)
}

// Someone else may have had the last bite, or the way may have been packed.
fn take_bite(id: RatId, tuber: Cell, edit colony: Colony) {
  colony.rats[id].role = :foraging(:waiting)
  if not hex.touches(tuber, colony.burrow.earth.bodies[id].cell) { return }
  k = colony.harvest.find_where(it => it.cell == tuber) else return
  if colony.harvest[k].bites > 1 {
    colony.harvest[k].bites -= 1
  } else {
    _ = colony.harvest.remove(k)
  }

  edit rat = colony.rats[id]
  rat.facing = (land.center_of(tuber) - rat.position(colony.burrow)).normalize() else rat.facing
  rat.begin(:nibbling, 1.2)
  rat.role = :foraging(:bringing)
}

fn bring_home(id: RatId, edit colony: Colony) {
  edit rat = colony.rats[id]
  edit family = colony.families[rat.family]
  if not rat.is_at(family.pantry(), colony.burrow) {
    return rat.go_to(family.pantry(), colony.burrow)
  }

  family.larder += 1.0
  rat.begin(:nibbling, 0.5)
  rat.role = :foraging(:waiting)
}
