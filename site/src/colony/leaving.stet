// Hunger drives workers away in a drought, one at a time and for good.
import ../rules/hex
import ./colony { Colony }
import ./crew { Crew }
import ./family { crews_for }
import ./paths
import ./rat { RatId }

// If no worker can be spared when one is due to go, the family waits until one can.
pub fn drive_away(family: Size, edit colony: Colony, crews: [Crew]) {
  if not colony.families[family].is_leaver_due(colony.burrow.time) { return }
  colony.part_with(worker_to_spare(family, colony, crews) else return)
}

// A digger goes if the family will be too small for its crew, and otherwise an idle worker, or else
// a hand. The foragers stay, since nobody would take their place.
fn worker_to_spare(family: Size, colony: Colony, crews: [Crew]) -> RatId? {
  claim if result is some(id) {
    colony.rats.get(id) is some(rat)
      and rat.family == family
      and rat.role is :digging | :resting | :hauling
  }

  diggers = colony.rats.count(rat => rat.family == family and rat.role == :digging)
  if diggers > crews_for(colony.families[family].members - 1) {
    return colony.rats.find_last_where(rat => rat.family == family and rat.role == :digging)
  }

  if colony.rats.find_where(rat => rat.family == family and rat.role == :resting) is some(id) {
    return id
  }

  colony.rats.find_where(rat => {
    rat.family == family
      and rat.role == :hauling
      and not crews.any(crew => crew.chain.depends_on(rat.id, colony))
  })
}

// A leaver stays with its chain until it's rid of its scoop, and then makes for the nearest hole.
pub fn step(id: RatId, edit colony: Colony) {
  if colony.rats[id].role != :leaving or colony.has_scoop(id) or not colony.is_ready(id) { return }
  if colony.burrow.earth.climb_out(id) {
    colony.rats[id].role = :gone(colony.burrow.time)
    return
  }

  survey = paths.survey(colony.burrow.earth, colony.burrow.earth.bodies[id].cell)
  hole =
    survey.cells.first_where(cell => hex.row_of(cell) == 0) else panic("every burrow has a way out")
  colony.rats[id].go_to(hole, colony.burrow)
}
